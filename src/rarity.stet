// How rare a subject is: how few people can still talk about it.
import ./count_proof
import ./days { Calendar }
import ./state { State }
import ./subject_people { Counted }
import ./terms { is_learner, is_teacher }

pub data Rarity { teachers: Size, learners: Size }

pub fn Rarity.people(self) -> Int { @teachers + @learners }

pub fn of(db: State, calendar: Calendar, subject_id: Str) -> Rarity {
  claim result.teachers == terms.teacher_count(db, subject_id)
  claim result.learners == terms.learner_count(db, calendar, subject_id)

  Counted { teachers, learners } = subject_people.counted(db, calendar, subject_id)
  proof {
    count_proof.size_is_count(teachers, terms.everyone(db), id => is_teacher(db, subject_id, id))
    count_proof.size_is_count(
      learners,
      terms.everyone(db),
      id => is_learner(db, calendar, subject_id, id) and not is_teacher(db, subject_id, id),
    )
  }

  Rarity { teachers: teachers.size, learners: learners.size }
}

// The subject's number for sharing places, before anyone is suggested: its people and those who are
// waiting for an answer in it, each once. No screen shows it.
pub fn number(db: State, calendar: Calendar, subject_id: Str) -> Size {
  claim result == terms.everyone(db).count(id => terms.is_in_subject(db, calendar, subject_id, id))

  Counted { teachers, learners } = subject_people.counted(db, calendar, subject_id)
  introduced = subject_people.learners_at(db, subject_id, :waiting)
  people = Set.of(teachers.keys() + learners.keys() + introduced)
  proof count_proof.size_is_count(
    people,
    terms.everyone(db),
    id => terms.is_in_subject(db, calendar, subject_id, id),
  )
  people.size
}
