// On a subject's screen, coordinators see who its people are, and can introduce a pair by hand.
import widgets/toasts
import ../../share/direction { isolated }
import ../../src/account { Identity }
import ../../src/introductions
import ../../src/keepers { Keepers, Learner, Standing, Teacher }
import ../../src/records { Pair }
import ./layout { Empty, Named, Names }

pub view KeeperLists(subject_id: Text) {
  live found = Server.keepers.of_subject(subject_id)

  if @found is some(found) {
    <div class="columns">
      <section class="stack">
        <h2>"Teachers"</h2>
        if found.teachers.is_empty() {
          <Empty title="Nobody has offered this">"Ask the speakers whether they know it."</Empty>
        }
        <ul class="list" aria-label="Teachers">
          for teacher in found.teachers { <TeacherRow teacher={teacher}/> }
        </ul>
      </section>
      <section class="stack">
        <h2>"Learners"</h2>
        if all_learners(found).is_empty() {
          <Empty title="Nobody has ticked this">"Those who do will be listed here."</Empty>
        }
        <LearnerList title="Current" learners={found.current}/>
        <LearnerList title="Quiet" learners={found.quiet}/>
        <LearnerList title="Waiting" learners={found.waiting}/>
        <LearnerList title="Hoping" learners={found.hoping}/>
      </section>
    </div>
    <ByHandForm subject_id={subject_id} found={found}/>
  }
}

table standing_label(standing: Standing) -> Str {
  :open      => "Taking learners"
  :paused    => "Paused"
  :withdrawn => "Withdrawn"
  :left      => "Left"
  :died      => "Remembered"
}

view TeacherRow(teacher: Teacher) {
  <li>
    <Named name={teacher.person.name} email={teacher.person.email}>
      if teacher.taught_by.is_empty() {
        "Fluent speaker"
      } else {
        "Taught by " <Names people={teacher.taught_by}/>
      }
    </Named>
    <span
      class="status"
      class.success={teacher.standing is :open}
      class.warning={teacher.standing is :paused}
    >
      {standing_label(teacher.standing)}
    </span>
  </li>
}

fn all_learners(found: Keepers) -> List<Learner> {
  found.hoping + found.waiting + found.quiet + found.current
}

view LearnerList(title: Str, learners: List<Learner>) {
  if not learners.is_empty() {
    <div class="learners">
      <h3>{title}</h3>
      <ul class="list" aria-label="{title} learners">
        for learner in learners { <LearnerRow learner={learner}/> }
      </ul>
    </div>
  }
}

view LearnerRow(learner: Learner) {
  <li>
    <Named name={learner.person.name} email={learner.person.email}>
      <Speakers lead="Learning from" people={learner.learning_from}/>
      <Speakers lead="Quiet with" people={learner.quiet_with}/>
      <Speakers lead="Waiting for" people={learner.waiting_for}/>
      if learner.learning_from.is_empty()
          and learner.quiet_with.is_empty()
          and learner.waiting_for.is_empty() {
        "Hoping for a teacher"
      }
    </Named>
  </li>
}

view Speakers(lead: Str, people: List<Identity>) {
  if not people.is_empty() {
    <span class="line">"{lead} " <Names people={people}/></span>
  }
}

view ByHandForm(subject_id: Text, found: Keepers) {
  live teachers = found.teachers.filter(teacher => teacher.standing is :open)
  live learners = all_learners(found)

  fn introduce(speaker_id: Text, learner_id: Text) {
    _ = await Server.introductions.introduce(Pair { subject_id, speaker_id, learner_id })
    toasts.show("It's now for the speaker to answer.", kind: :success)
  }

  if not @teachers.is_empty() and not @learners.is_empty() {
    <section class="stack">
      <hgroup>
        <h2>"Introduce a pair by hand"</h2>
        <p>"For two people who you know would suit, or to give a learner a second teacher."</p>
      </hgroup>
      <form
        class="row by-hand"
        on.submit={
          await introduce(form)
          form.reset()
        }
      >
        <select name="speaker_id" aria-label="Speaker" required>
          <option value="">"Choose a speaker"</option>
          for teacher in @teachers {
            <option value={teacher.id}>
              "{in_words(teacher.person)}, {teacher.free_places} free"
            </option>
          }
        </select>
        <select name="learner_id" aria-label="Learner" required>
          <option value="">"Choose a learner"</option>
          for learner in @learners {
            <option value={learner.id}>{in_words(learner.person)}</option>
          }
        </select>
        <button>"Introduce"</button>
      </form>
    </section>
  }
}

// The address comes first, since a long name could push it out of sight in an option. One that ends
// in right-to-left letters has to be isolated, or a name that runs the same way is drawn before it.
fn in_words(person: Identity) -> Text { "{isolated(person.email)} ({person.name})" }

expect in_words(Identity { name: "דן", email: "a@שם.קום" }) == "\u{2068}a@שם.קום\u{2069} (דן)"
