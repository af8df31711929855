// A teacher's learners: those who are waiting for an answer, and those who are learning.
import ../../src/pairings { Pairing }
import ./layout { Empty, Named }
import ./pairing_parts { PairingRow, PastPairings, StepButtons }

pub view Requests(pairings: List<Pairing>) {
  live waiting = pairings.filter(pairing => pairing.stage is :waiting).reversed()

  if not @waiting.is_empty() {
    <section class="stack">
      <h2>"Waiting for your answer"</h2>
      for pairing in @waiting {
        <article class="card stack request">
          <Named name={pairing.learner.name}>
            "Would like to learn " <bdi>{pairing.subject}</bdi> " in {pairing.language}"
          </Named>
          if not pairing.learner.about.is_blank() {
            <q class="prose" dir="auto">{pairing.learner.about}</q>
          }
          <StepButtons pairing={pairing}/>
        </article>
      }
    </section>
  }
}

pub view Learners(pairings: List<Pairing>) {
  live current = pairings.filter(pairing => pairing.stage is :learning)

  <section class="stack">
    <h2>"Your learners"</h2>
    if @current.is_empty() {
      <Empty title="Nobody is learning from you just now">
        "Offer a subject below, and a coordinator will introduce someone for you to accept."
      </Empty>
    } else {
      <ul class="list" aria-label="Your learners">
        for pairing in @current { <PairingRow pairing={pairing}/> }
      </ul>
    }
    <PastPairings pairings={pairings}/>
  </section>
}
