// What the screens that show pairings share.
import icons { Icon }
import locale
import widgets/dialog
import widgets/toasts
import ../../share/direction { isolated }
import ../../share/stages { Status, Step }
import ../../src/pairings { Pairing, Partner }
import ./layout { Named }
import ../../src/progress

pub view StatusBadge(status: Status) {
  <span
    class="badge"
    class.warning={status is :waiting}
    class.success={status is :learning}
    class.danger={status is :quiet}
    class.passed-on={status is :ready}
  >
    {status.label}
  </span>
}

// One of a pair. Whatever is blank is left out.
pub view PersonCard(person: Partner, email: Str, part: Str, ...div) {
  <div class="stack person" ...>
    <Named name={person.name} email={email}>{part}</Named>
    if not person.about.is_blank() { <p class="prose" dir="auto">{person.about}</p> }
    if not person.contact.is_blank() {
      <p class="prose contact"><Icon name={icons.phone}/>{person.contact}</p>
    }
  </div>
}

pub view Day(at: Moment) {
  if locale.local_date(at) is some(day) { {locale.date(day)} }
}

pub fn time_in_words(total_minutes: Int) -> Text {
  hours = (total_minutes / 60).with_noun("hour", "hours")
  minutes = (total_minutes % 60).with_noun("minute", "minutes")
  if total_minutes < 60 { return minutes }
  if total_minutes % 60 == 0 { hours } else { "{hours} {minutes}" }
}

fn partner_of(pairing: Pairing) -> Text {
  if pairing.side == :speaker { pairing.learner.name } else { pairing.speaker.name }
}

// One of the user's own pairings, under the name of the other person in it.
pub view PairingRow(pairing: Pairing) {
  live partner = partner_of(pairing)

  <li tabindex="-1">
    <Named name={@partner}><bdi>{pairing.subject}</bdi> " · {pairing.language}"</Named>
    <StatusBadge status={pairing.status}/>
    <a
      class="button"
      href="/pairings/{pairing.id}"
      aria-label="Open {pairing.subject} with {@partner}"
    >
      "Open"
    </a>
  </li>
}

// Folded away, since they only grow.
pub view PastPairings(pairings: List<Pairing>) {
  live past = pairings.filter(pairing => not pairing.stage.is_open())

  if not @past.is_empty() {
    <details>
      <summary>"Past pairings ({@past.size})"</summary>
      <ul class="list" aria-label="Past pairings">
        for pairing in @past { <PairingRow pairing={pairing}/> }
      </ul>
    </details>
  }
}

// A button for each step that the server would allow.
pub view StepButtons(pairing: Pairing) {
  <div class="row">
    for step in pairing.steps key step {
      <button
        class.primary={step is :accept | :declare_ready}
        aria-label="{step_label(step)}: {pairing.learner.name}, {pairing.subject}"
        on.click={await take_step(pairing, step)}
      >
        {step_label(step)}
      </button>
    }
    if pairing.may_cut_ties {
      <button on.click={await cut_ties(pairing)}>"Stop keeping in touch"</button>
    }
  </div>
}

fn cut_ties(pairing: Pairing) {
  is_sure = await dialog.confirm(
    "Stop keeping in touch with {partner_of(pairing)}?",
    detail: "This is final. Every ready pairing between you will stop sharing contact details and “About you”, and take no new notes, and you won't be suggested to each other again. Nobody is emailed.",
    accept: "Yes",
    decline: "Not now",
    is_destructive: true,
  )

  if is_sure { await Server.progress.stop_keeping_in_touch(pairing.id) }
}

table step_label(step: Step) -> Str {
  :accept        => "Accept"
  :decline       => "Decline"
  :declare_ready => "Declare ready to teach"
  :stop          => "End the lessons"
  :leave         => "Leave"
  :cancel        => "Take back"
}

fn take_step(pairing: Pairing, step: Step) {
  if question(pairing, step) is some((title, detail)) {
    is_sure = await dialog.confirm(title, detail: detail, accept: "Yes", decline: "Not now")
    if not is_sure { return }
  }

  await Server.progress.take_step(pairing.id, step)
  if step is :accept {
    toasts.show("{pairing.learner.name} is now your learner.", kind: :success)
  }

  if step is :declare_ready {
    toasts.show("One more person can teach {isolated(pairing.subject)}.", kind: :success)
  }
}

// Every step but accepting ends the pairing, so the person is asked first.
fn question(pairing: Pairing, step: Step) -> (Text, Text)? {
  (learner, speaker, subject) =
    (pairing.learner.name[..], pairing.speaker.name[..], isolated(pairing.subject))
  not_again = "The two of you won't be suggested for {subject} again."
  match step {
    :accept => none
    :decline => ("Decline {learner}?", not_again)
    :declare_ready => (
      "Is {learner} ready to teach {subject}?",
      "They'll count as one of its teachers, and can take learners of their own. You can't undo this.",
    )
    :stop => ("End your lessons with {learner}?", not_again)
    :leave => ("Leave your pairing with {speaker}?", not_again)
    :cancel =>
      ("Take back this introduction?", "That frees the place that it holds with {speaker}.")
  }
}
