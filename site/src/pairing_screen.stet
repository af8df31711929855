// One pairing, for the two people in it and for coordinators.
import locale
import time { Date }
import ../../share/periods { days_until_quiet }
import ../../share/stages { Status }
import ../../src/account
import ../../src/pairings { Addresses, Pairing }
import ./layout { Heading }
import ./lessons { LessonsSection }
import ./notebook { NotebookSection }
import ./pairing_parts { PersonCard, StatusBadge, StepButtons }
import ./shell { Shell }

view PairingScreen(id: Text) at "/pairings/{id}" in Shell {
  live pairing = await Server.pairings.one(id)
  live is_coordinator = await Server.account.is_coordinator()

  <Heading
    title={@pairing.subject}
    about="{@pairing.speaker.name} and {@pairing.learner.name}, in {@pairing.language}"
  >
    <StepButtons pairing={@pairing}/>
  </Heading>
  <Journey pairing={@pairing}/>
  if @pairing.status is :quiet { <QuietHint/> }
  if @is_coordinator { <AddressedCards pairing={@pairing}/> } else { <Cards pairing={@pairing}/> }
  <TiesHint pairing={@pairing}/>
  if @pairing.side != :coordinator { <ContactHint pairing={@pairing}/> }
  if @pairing.accepted_on is not none { <LessonsSection pairing_id={id}/> }
  if @pairing.side != :coordinator { <NotebookSection pairing_id={id}/> }
}

view QuietHint() {
  <p class="alert quiet">
    <StatusBadge status={:quiet}/>
    <span>
      "No lesson is recorded for the last {days_until_quiet} days, so this pairing doesn't count the learner as learning the subject. It hasn't ended, and still holds its place. If either of the two records a recent lesson, that undoes it."
    </span>
  </p>
}

// The two can't arrange a lesson unless one of them says how to be reached.
view ContactHint(pairing: Pairing) {
  live own = if pairing.side == :speaker {
    pairing.speaker.contact
  } else {
    pairing.learner.contact
  }

  if pairing.stage.is_open() and @own.is_blank() {
    <p class="alert">
      <span>
        "You haven't said how to reach you. " <a href="/account">"Add that to your profile."</a>
      </span>
    </p>
  }
  if pairing.stage is :waiting {
    <p class="muted">"You'll see each other's contact details once the speaker accepts."</p>
  }
}

view TiesHint(pairing: Pairing) {
  if pairing.has_cut_ties {
    <p class="muted">"One of the two has stopped keeping in touch."</p>
  } else if pairing.stage is :ready and pairing.side != :coordinator and not pairing.may_cut_ties {
    <p class="muted">
      "You can't stop keeping in touch while the two of you have an open pairing."
    </p>
  }
}

view AddressedCards(pairing: Pairing) {
  live addresses = Server.pairings.addresses(pairing.id)

  <Cards pairing={pairing} addresses={@addresses}/>
}

view Cards(pairing: Pairing, addresses: Addresses? = none) {
  <div class="columns">
    <PersonCard
      class="card"
      person={pairing.speaker}
      email={addresses?.speaker else ""}
      part="Speaker"
    />
    <PersonCard
      class="card"
      person={pairing.learner}
      email={addresses?.learner else ""}
      part="Learner"
    />
  </div>
}

// What has happened so far, and what's still to come if the pairing is open.
view Journey(pairing: Pairing) {
  live is_open = pairing.stage.is_open()

  <ol class="journey">
    <Milestone name="Introduced" day={pairing.introduced_on}/>
    if @is_open or pairing.accepted_on is not none {
      <Milestone name="Accepted" day={pairing.accepted_on}/>
    }
    <Milestone
      name={if @is_open { Status.ready.label } else { pairing.status.label }}
      day={pairing.ended_on}
    />
  </ol>
}

view Milestone(name: Str, day: Date?) {
  <li class.reached={day is not none}>
    <strong>{name}</strong>
    <small>
      if day is some(reached) { {locale.date(reached)} } else { "When the speaker says so" }
    </small>
  </li>
}
