// A teacher's own screen.
import widgets/toasts
import ../../src/languages { Language }
import ../../src/speakers { OwnLanguage }
import ./layout { Empty, Heading }
import ./learners { Learners, Requests }
import ./limit_form { LimitForm }
import ./offers { OfferList }
import ./shell { Shell }
import ./subject_forms { AddSubjectButton }
import ../../src/teaching
import ../../src/pairings

view TeachScreen() at "/teach" in Shell {
  live languages = await Server.speakers.own_languages()
  live own = await Server.teaching.own()
  live taught = await Server.pairings.as_speaker()
  live spoken = @languages
    .filter(it => it.fluency == :confirmed)
    .map(it => Language { id: it.id, name: it.name })

  <Heading
    title="Teach"
    about="You choose your subjects, your learners, and when each of them is ready."
  />
  if not @own.subjects.is_empty() or not @spoken.is_empty() {
    <Requests pairings={@taught}/>
    <Learners pairings={@taught}/>
    <LimitForm
      id="capacity"
      question="How many learners can you take at once?"
      limit={@own.capacity}
      on.save={
        _ = await Server.teaching.set_capacity(value)
        toasts.show("Your places are saved.", kind: :success)
      }
    >
      "You have {@own.places_taken.with_noun("learner", "learners")}, counting any who are waiting for your answer. Choose 0 for a rest."
    </LimitForm>
    <section class="stack">
      <header>
        <h2>"Your subjects"</h2>
        <AddSubjectButton languages={@spoken} on.add={await Server.teaching.set_open(value, true)}/>
      </header>
      <OfferList subjects={@own.subjects}/>
    </section>
  }
  <section class="stack">
    <hgroup>
      <h2>"Your languages"</h2>
      <p>
        "Say which you speak fluently. Once a coordinator confirms one, you can list its subjects."
      </p>
    </hgroup>
    if @languages.is_empty() {
      <Empty title="No languages yet">"A coordinator has to add yours first."</Empty>
    }
    <ul class="list" aria-label="Your languages">
      for language in @languages { <LanguageRow language={language}/> }
    </ul>
  </section>
}

view LanguageRow(language: OwnLanguage) {
  <li tabindex="-1">
    <div>{language.name}</div>
    match language.fluency {
      some(:confirmed) => <span class="status success">"Fluent speaker"</span>
      some(:claimed) => <span class="status warning">"Waiting for a coordinator"</span>
      none => <button
        aria-label="I'm fluent in {language.name}"
        on.click={await Server.speakers.claim_fluency(language.id)}
      >
        "I'm fluent"
      </button>
    }
  </li>
}
