// One pairing, for the two people in it and for coordinators.
import ../../src/pairings { Pairing }
import ./layout { Heading, Named }
import ./pairing_parts { Day, StepButtons, stage_label }
import ./shell { Shell }

view PairingScreen(id: Text) at "/pairings/{id}" in Shell {
  live pairing = await Server.pairings.one(id)

  <Heading
    title={@pairing.subject}
    about="{@pairing.speaker} and {@pairing.learner}, in {@pairing.language}"
  >
    <StepButtons pairing={@pairing}/>
  </Heading>
  <Journey pairing={@pairing}/>
  <div class="columns">
    <div class="card stack"><Named name={@pairing.speaker}>"Speaker"</Named></div>
    <div class="card stack"><Named name={@pairing.learner}>"Learner"</Named></div>
  </div>
}

// What has happened so far, and what's still to come if the pairing is open.
view Journey(pairing: Pairing) {
  live is_open = pairing.stage.is_open()

  <ol class="journey">
    <Milestone name="Introduced" at={pairing.introduced_at}/>
    if @is_open or pairing.accepted_at is not none {
      <Milestone name="Accepted" at={pairing.accepted_at}/>
    }
    <Milestone
      name={stage_label(if @is_open { :ready } else { pairing.stage })}
      at={pairing.ended_at}
    />
  </ol>
}

view Milestone(name: Str, at: Moment?) {
  <li class.reached={at is not none}>
    <strong>{name}</strong>
    <small>
      if at is some(moment) { <Day at={moment}/> } else { "When the speaker says so" }
    </small>
  </li>
}
