// Who is in a subject: its teachers, and its learners who are current, quiet, waiting or hoping.
// Nobody is in two of those. The counts, the matcher and a coordinator's lists all go by them.
import ../share/stages { Stage }
import ./days { Calendar }
import ./quiet
import ./state { State }
import ./terms { is_learner, is_teacher }

// Those who count toward its rarity. These are sets, so that nobody can be counted twice.
pub data Counted { teachers: Set<Text>, learners: Set<Text> }

// Someone who both teaches the subject and learns it from another speaker is only a teacher here.
pub fn counted(db: State, calendar: Calendar, subject_id: Str) -> Counted {
  claim every id: Text { result.teachers.has(id) == is_teacher(db, subject_id, id) }
  claim every id: Text {
    result.learners.has(id)
      == (is_learner(db, calendar, subject_id, id) and not is_teacher(db, subject_id, id))
  }

  teachers = Set.of(teachers_of(db, subject_id))
  learners = Set.of(current_learners(db, calendar, subject_id).filter(id => not teachers.has(id)))
  Counted { teachers, learners }
}

pub fn teachers_of(db: State, subject_id: Str) -> List<Text> {
  claim every id: Text { result.has(id) == is_teacher(db, subject_id, id) }

  keys = db.offers.all().under(subject_id).keys()

  // The walk gives this subject's offers, and misses none.
  prove every key in keys { key.0 == subject_id and db.offers.row(key) is not none }
  prove every id: Text {
    if db.offers.row((subject_id, id)) is not none { keys.has((subject_id, id)) }
  }

  keys
    .filter(key => db.offers.get(key) is some(:open | :paused) and db.is_present(key.1))
    .map(key => copy key.1)
}

// One who has two pairings that aren't quiet is listed twice.
fn current_learners(db: State, calendar: Calendar, subject_id: Str) -> List<Text> {
  claim every id: Text { result.has(id) == is_learner(db, calendar, subject_id, id) }

  db.pairings
    .all_with_key(it => it.subject, subject_id)
    .to_list()
    .filter(((id, it)) => {
      it.pair.subject_id == subject_id
        and it.stage is :learning
        and db.is_present(it.pair.learner_id)
        and quiet.since(db, calendar, id, it) is none
    })
    .map(((_, it)) => copy it.pair.learner_id)
}

// Those who have been accepted, but aren't counted.
pub fn quiet_learners(db: State, subject_id: Str, current: Counted) -> List<Text> {
  Set.of(learners_at(db, subject_id, :learning))
    .keys()
    .filter(id => not current.teachers.has(id) and not current.learners.has(id))
}

// Those who have only been introduced, in the order that they ticked the subject. This misses
// someone who has withdrawn it, which is one of the known limits in README.md.
pub fn waiting_learners(db: State, subject_id: Str) -> List<Text> {
  introduced = Set.of(learners_at(db, subject_id, :waiting))
  if introduced.is_empty() { return [] }
  not_yet_accepted(db, subject_id).filter(id => introduced.has(id))
}

// Those who have ticked the subject and have no open pairing in it, in the order that they ticked
// it.
pub fn hopefuls(db: State, subject_id: Str) -> List<Text> {
  claim are_in_tick_order(db, subject_id, result)
  claim every id: Text {
    result.has(id)
      == (db.interests.row((subject_id, id)) is not none
        and db.offers.row((subject_id, id)) is none
        and terms.is_here(db, id)
        and not terms.studies(db, subject_id, id))
  }

  introduced = Set.of(learners_at(db, subject_id, :waiting))
  not_yet_accepted(db, subject_id).filter(id => not introduced.has(id))
}

// Those who have ticked the subject and neither teach it nor have been accepted for it, in the
// order that they ticked it. A quiet pairing's learner has a teacher, so isn't one of these.
fn not_yet_accepted(db: State, subject_id: Str) -> List<Text> {
  claim are_in_tick_order(db, subject_id, result)
  claim every id: Text {
    result.has(id)
      == (db.interests.row((subject_id, id)) is not none
        and db.offers.row((subject_id, id)) is none
        and terms.is_here(db, id)
        and not terms.is_at(db, subject_id, id, :learning))
  }

  learners = Set.of(learners_at(db, subject_id, :learning))
  ticked_by(db, subject_id).filter(
    id => not db.offers.has((subject_id, id)) and not learners.has(id) and db.is_present(id)
  )
}

// The learners whose pairing in this subject is at this stage. One who has two is listed twice.
pub fn learners_at(db: State, subject_id: Str, stage: Stage) -> List<Text> {
  claim every id: Text { result.has(id) == terms.is_at(db, subject_id, id, stage) }

  pairings = db.pairings.all_with_key(it => it.subject, subject_id).values()

  // The index misses none of this subject's pairings. The filter below tests the subject again,
  // since the prover can't tell that the index has no others.
  prove every key, pairing in db.pairings.contents() {
    if pairing.pair.subject_id == subject_id {
      db.pairings.rows_with(it => it.subject, subject_id).has(key)
    }
  }

  prove every _, pairing in db.pairings.rows_with(it => it.subject, subject_id) {
    pairings.has(pairing)
  }

  pairings
    .filter(it => it.pair.subject_id == subject_id and it.stage == stage)
    .map(it => copy it.pair.learner_id)
}

// Each is listed once, and whoever ticked the subject first comes first.
pub spec fn are_in_tick_order(db: State, subject_id: Str, ids: [Text]) -> Bool {
  every j in 0..ids.size {
    every i in 0..j {
      ids[i] != ids[j]
        and db.interests.row((subject_id, ids[i])) is some(earlier)
        and db.interests.row((subject_id, ids[j])) is some(later)
        and earlier <= later
    }
  }
}

fn ticked_by(db: State, subject_id: Str) -> List<Text> {
  claim are_in_tick_order(db, subject_id, result)
  claim every id: Text {
    result.has(id) == (db.interests.row((subject_id, id)) is not none)
  }

  ticks = db.interests.all().under(subject_id).to_list()
  prove every (key, _) in ticks { key.0 == subject_id and db.interests.row(key) is not none }
  prove every id: Text {
    if db.interests.row((subject_id, id)) is not none {
      any (key, _) in ticks { key.1 == id }
    }
  }

  ticks.sorted_by(((_, ticked_at)) => ticked_at).map(((key, _)) => copy key.1)
}
