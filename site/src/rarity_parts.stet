// How a subject's rarity is drawn and worded.
import ../../src/subjects { Subject }

pub table Level | label: Str     | tone: Literal {
  untaught      | "No teacher"   | "danger"
  last_voice    | "Last voice"   | "danger"
  few           | "Few voices"   | "warning"
  several       | "Still shared" | "success"
}

const most_for_few = 4

pub fn level_of(subject: Subject) -> Level {
  if subject.teachers == 0 { return :untaught }
  if subject.people == 1 { return :last_voice }
  if subject.people <= most_for_few { :few } else { :several }
}

pub view LevelBadge(subject: Subject) {
  live level = level_of(subject)

  <span class="badge {@level.tone}">{@level.label}</span>
}

pub fn in_words(subject: Subject) -> Text {
  "{subject.teachers.with_noun("teacher", "teachers")}, {subject.learners.with_noun("learner", "learners")}"
}

// A dot for each teacher and a ring for each learner, and the same in words.
pub view Voices(subject: Subject) {
  <span class="voices">
    if subject.people > 0 {
      <span class="dots" aria-hidden="true">
        for i in 0..subject.teachers key i { <i class="teacher"></i> }
        for i in 0..subject.learners key i { <i class="learner"></i> }
      </span>
    }
    <small>{in_words(subject)}</small>
  </span>
}
