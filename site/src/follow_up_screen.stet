// The pairings whose people a coordinator should get in touch with, with the rarest subject first.
import calls
import locale
import ../../share/periods { days_to_answer, days_until_quiet }
import ../../src/follow_up { Entry, News, Person, Reason }
import ../../src/pairings { Partner }
import ../../src/records { Departure }
import ./layout { Empty, Heading }
import ./pairing_parts { PersonCard }
import ./shell { Shell }

view FollowUpScreen() at "/follow-up" in Shell {
  live entries = await Server.follow_up.list()

  <Heading title="Follow up" about="People to get in touch with. The rarest subjects come first."/>
  if @entries.is_empty() {
    <Empty title="Nobody to follow up just now">
      "A pairing appears here if it goes quiet, has no answer for {days_to_answer} days, or is ended by a death or a leaving."
    </Empty>
  }
  for entry in @entries { <EntryCard entry={entry}/> }
}

table reason_label(reason: Reason) -> Str {
  :quiet           => "Quiet"
  :unanswered      => "Unanswered"
  :someone_to_tell => "Someone to tell"
}

fn explanation(entry: Entry) -> Text {
  match entry.reason {
    :quiet => "No lesson is recorded for the last {days_until_quiet} days."
    :unanswered =>
      "The speaker hasn't answered an introduction made on {locale.date(entry.introduced_on)}."
    :someone_to_tell => "A death or a leaving ended this pairing, and nobody was emailed."
  }
}

view EntryCard(entry: Entry) {
  live who = "{entry.subject}, {entry.speaker.identity.name} and {entry.learner.identity.name}"
  live decision = calls.deciding_on(News {
    pairing_id: entry.pairing_id,
    speaker: entry.speaker.departure,
    learner: entry.learner.departure,
  })

  <article class="card stack follow-up" tabindex="-1">
    <header class="row">
      <div>
        <h2 dir="auto">{entry.subject}</h2>
        <small class="muted">{entry.language}</small>
      </div>
      <span
        class="badge"
        class.danger={entry.reason is :quiet}
        class.warning={entry.reason is :unanswered}
      >
        {reason_label(entry.reason)}
      </span>
    </header>
    <p class="why">"{explanation(entry)} Listed since {locale.date(entry.since)}."</p>
    <div class="columns">
      <Reachable person={entry.speaker} part="Speaker"/>
      <Reachable person={entry.learner} part="Learner"/>
    </div>
    <div class="row">
      <a class="button" href="/pairings/{entry.pairing_id}" aria-label="Open the pairing: {@who}">
        "Open the pairing"
      </a>
      if entry.reason is :someone_to_tell {
        <button
          class="primary"
          aria-label="Told them: {@who}"
          on.click={await Server.follow_up.mark_told(@decision.seen)}
        >
          "Told them"
        </button>
      }
    </div>
  </article>
}

view Reachable(person: Person, part: Str) {
  <PersonCard
    person={Partner { name: person.identity.name, about: "", contact: person.contact }}
    email={person.identity.email}
    part="{part}{departure_clause(person.departure)}"
  />
}

table departure_clause(departure: Departure?) -> Str {
  some(:died) => ", who has died"
  some(:left) => ", who has left"
  none        => ""
}
