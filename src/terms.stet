// What the words in NOTES.md mean, for claims to use. Each reads the rows in the plainest way, with
// no index and none of the server's own functions, so that a slip in those can't change a claim.
import ./state { State }

pub spec fn is_here(db: State, id: Str) -> Bool { db.departures.row(id) is none }

pub spec fn is_teacher(db: State, subject_id: Str, id: Str) -> Bool {
  is_here(db, id) and db.offers.row((subject_id, id)) is some(:open | :paused)
}

pub spec fn is_learner(db: State, subject_id: Str, id: Str) -> Bool {
  is_here(db, id) and has_lessons(db, subject_id, id)
}

pub spec fn has_lessons(db: State, subject_id: Str, id: Str) -> Bool {
  any _, pairing in db.pairings.contents() {
    pairing.pair.subject_id == subject_id
      and pairing.pair.learner_id == id
      and pairing.stage is :learning
  }
}

// ## Counting people

// Whoever has an offer or has been introduced to a speaker, each listed once.
pub spec fn everyone(db: State) -> [Text] {
  opaque

  claim result.all_distinct(id => id)
  claim every subject_id: Text {
    every id: Text {
      if db.offers.row((subject_id, id)) is not none { result.has(id) }
    }
  }

  claim every _, pairing in db.pairings.contents() { result.has(pairing.pair.learner_id) }

  offering = db.offers.entries().map(((key, _)) => key.1)
  introduced = db.pairings.entries().map(((_, pairing)) => pairing.pair.learner_id)
  SpecSet.of(offering + introduced).keys()
}

pub spec fn teacher_count(db: State, subject_id: Str) -> Int {
  everyone(db).count(id => is_teacher(db, subject_id, id))
}

// Someone who both teaches the subject and learns it counts as a teacher.
pub spec fn learner_count(db: State, subject_id: Str) -> Int {
  everyone(db).count(id => is_learner(db, subject_id, id) and not is_teacher(db, subject_id, id))
}

// A subject's rarity. This counts people and not pairings, so nobody can be in it twice.
pub spec fn people_count(db: State, subject_id: Str) -> Int {
  claim result == teacher_count(db, subject_id) + learner_count(db, subject_id)

  everyone(db).count(id => is_teacher(db, subject_id, id) or is_learner(db, subject_id, id))
}

// Whether the first is at least as rare. Of two with as many people, fewer teachers is rarer.
pub spec fn is_as_rare(db: State, first_id: Str, second_id: Str) -> Bool {
  (first, second) = (people_count(db, first_id), people_count(db, second_id))
  first < second
    or (first == second and teacher_count(db, first_id) <= teacher_count(db, second_id))
}

// A Set of just the people who fit is as large as the count of them.
pub proof fn size_is_count(found: Set<Text>, people: [Text], fits: fn(Text) -> Bool) {
  require people.all_distinct(id => id)
  require every id: Text { found.has(id) == (people.has(id) and fits(id)) }
  claim found.size == people.count(fits)

  pigeonhole(found.keys(), id => id, people.filter(fits))
  pigeonhole(people.filter(fits), id => id, found.keys())
}
