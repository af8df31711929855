// What the words in NOTES.md mean, for claims to use. Each reads the rows in the plainest way, with
// no index and none of the server's own functions, so that a slip in those can't change a claim.
import time { Date }
import ../share/stages { Stage }
import ./days { Calendar }
import ./records { Pair, Pairing }
import ./state { State }

pub spec fn is_here(db: State, id: Str) -> Bool { db.departures.row(id) is none }

pub spec fn is_teacher(db: State, subject_id: Str, id: Str) -> Bool {
  is_here(db, id) and db.offers.row((subject_id, id)) is some(:open | :paused)
}

pub spec fn is_learner(db: State, calendar: Calendar, subject_id: Str, id: Str) -> Bool {
  is_here(db, id) and any pairing_id, pairing in db.pairings.contents() {
    pairing.pair.subject_id == subject_id
      and pairing.pair.learner_id == id
      and pairing.stage is :learning
      and not is_quiet(db, calendar, pairing_id, pairing)
  }
}

// All of its lessons were at least 60 days ago, or its acceptance was, if it has none. And lessons
// could be recorded for all of that time.
pub spec fn is_quiet(db: State, calendar: Calendar, id: Str, pairing: Pairing) -> Bool {
  opaque

  has_lessons = any day: Date { db.lessons.row((id, day)) is not none }
  pairing.stage is :learning
    and pairing.accepted_at is some(accepted_at)
    and (has_lessons or is_long_ago(calendar, calendar.zone.to_local(accepted_at).date))
    and (if db.lessons_began_at is some(began_at) {
      is_long_ago(calendar, calendar.zone.to_local(began_at).date)
    })
    and every day: Date {
      if db.lessons.row((id, day)) is not none { is_long_ago(calendar, day) }
    }
}

spec fn is_long_ago(calendar: Calendar, day: Date) -> Bool {
  time.days_between(day, calendar.today) >= 60
}

// Whether they count toward the subject's rarity, or are waiting for an answer in it.
pub spec fn is_in_subject(db: State, calendar: Calendar, subject_id: Str, id: Str) -> Bool {
  is_teacher(db, subject_id, id)
    or is_learner(db, calendar, subject_id, id)
    or is_at(db, subject_id, id, :waiting)
}

// Whether they have a pairing at this stage, as a learner of this subject.
pub spec fn is_at(db: State, subject_id: Str, id: Str, stage: Stage) -> Bool {
  any _, pairing in db.pairings.contents() {
    pairing.pair.subject_id == subject_id
      and pairing.pair.learner_id == id
      and pairing.stage == stage
  }
}

// All that an introduction needs, apart from a place.
pub spec fn may_be_introduced(db: State, pair: Pair) -> Bool {
  is_here(db, pair.speaker_id)
    and is_here(db, pair.learner_id)
    and db.offers.row((pair.subject_id, pair.speaker_id)) == :open
    and db.interests.row((pair.subject_id, pair.learner_id)) is not none
    and db.offers.row((pair.subject_id, pair.learner_id)) is none
    and not any _, pairing in db.pairings.contents() {
      pairing.pair == pair and pairing.stage is :waiting | :learning
    }
}

// All that a suggestion needs, apart from a place.
pub spec fn may_be_suggested(db: State, pair: Pair) -> Bool {
  db.subjects.row(pair.subject_id) is not none
    and may_be_introduced(db, pair)
    and db.set_aside.row((pair.subject_id, pair.speaker_id, pair.learner_id)) is none
    and not have_parted(db, pair)
    and not have_cut_ties(db, pair)
    and not is_at(db, pair.subject_id, pair.learner_id, :learning)
    and not is_at(db, pair.subject_id, pair.learner_id, :waiting)
}

pub spec fn have_parted(db: State, pair: Pair) -> Bool {
  any _, pairing in db.pairings.contents() {
    pairing.pair == pair and pairing.stage is :declined | :stopped | :left
  }
}

// In any subject, and whichever of the two taught.
pub spec fn have_cut_ties(db: State, pair: Pair) -> Bool {
  any _, pairing in db.pairings.contents() {
    is_between(pairing.pair, pair.speaker_id, pair.learner_id) and pairing.has_cut_ties
  }
}

// They have a pairing that's learning, or ready and still in touch, whichever of the two taught.
pub spec fn are_in_touch(db: State, first_id: Str, second_id: Str) -> Bool {
  any _, pairing in db.pairings.contents() {
    is_between(pairing.pair, first_id, second_id)
      and pairing.stage is :learning | :ready
      and not pairing.has_cut_ties
  }
}

pub spec fn have_unanswered_introduction(db: State, first_id: Str, second_id: Str) -> Bool {
  any _, pairing in db.pairings.contents() {
    is_between(pairing.pair, first_id, second_id) and pairing.stage is :waiting
  }
}

pub spec fn may_cut_ties(db: State, id: Str, pairing_id: Str) -> Bool {
  db.pairings.row(pairing_id) is some(saved)
    and (id == saved.pair.speaker_id or id == saved.pair.learner_id)
    and saved.stage is :ready
    and not saved.has_cut_ties
    and not holds_place(db, saved.pair.speaker_id, saved.pair.learner_id)
    and not holds_place(db, saved.pair.learner_id, saved.pair.speaker_id)
}

pub spec fn may_record_lesson(
  db: State,
  calendar: Calendar,
  id: Str,
  pairing_id: Str,
  day: Date,
) -> Bool {
  db.pairings.row(pairing_id) is some(saved)
    and (id == saved.pair.speaker_id or id == saved.pair.learner_id)
    and saved.stage is :learning
    and saved.accepted_at is some(accepted_at)
    and calendar.zone.to_local(accepted_at).date <= day <= calendar.today
    and db.lessons.row((pairing_id, day)) is none
}

// Nobody who is here has withdrawn one and teaches the other, and no pair have an open pairing in
// each.
pub spec fn may_merge(db: State, duplicate_id: Str, kept_id: Str) -> Bool {
  duplicate_id != kept_id
    and db.subjects.row(duplicate_id) is some(duplicate)
    and db.subjects.row(kept_id) is some(kept)
    and duplicate.language_id == kept.language_id
    and withdrawals_agree(db, duplicate_id, kept_id)
    and not is_paired_twice(db, duplicate_id, kept_id)
}

pub spec fn withdrawals_agree(db: State, first_id: Str, second_id: Str) -> Bool {
  every id: Text {
    not (db.offers.row((first_id, id)) == :withdrawn and is_teacher(db, second_id, id))
      and not (db.offers.row((second_id, id)) == :withdrawn and is_teacher(db, first_id, id))
  }
}

pub spec fn is_paired_twice(db: State, first_id: Str, second_id: Str) -> Bool {
  any _, first in db.pairings.contents() {
    first.pair.subject_id == first_id
      and first.stage is :waiting | :learning
      and any _, second in db.pairings.contents() {
        second.pair.subject_id == second_id
          and second.stage is :waiting | :learning
          and second.pair.speaker_id == first.pair.speaker_id
          and second.pair.learner_id == first.pair.learner_id
      }
  }
}

pub spec fn needs_follow_up(db: State, calendar: Calendar, id: Str, pairing: Pairing) -> Bool {
  introduced_on = calendar.zone.to_local(pairing.introduced_at).date
  is_quiet(db, calendar, id, pairing)
    or (pairing.stage is :waiting and time.days_between(introduced_on, calendar.today) >= 14)
    or (pairing.stage is :departed
      and db.told.row(id) is none
      and (is_here(db, pairing.pair.speaker_id) or is_here(db, pairing.pair.learner_id)))
}

pub spec fn is_between(pair: Pair, first_id: Str, second_id: Str) -> Bool {
  (pair.speaker_id == first_id and pair.learner_id == second_id)
    or (pair.speaker_id == second_id and pair.learner_id == first_id)
}

// An unanswered introduction holds a place too.
pub spec fn holds_place(db: State, speaker_id: Str, id: Str) -> Bool {
  any _, pairing in db.pairings.contents() {
    pairing.pair.speaker_id == speaker_id
      and pairing.pair.learner_id == id
      and pairing.stage is :waiting | :learning
  }
}

pub spec fn capacity(db: State, speaker_id: Str) -> Int { db.capacities.row(speaker_id) else 1 }

// Whether they have an open pairing as a learner of this subject, be it waiting, learning or quiet.
pub spec fn studies(db: State, subject_id: Str, id: Str) -> Bool {
  is_at(db, subject_id, id, :waiting) or is_at(db, subject_id, id, :learning)
}

pub spec fn study_limit(db: State, id: Str) -> Int { db.study_limits.row(id) else 3 }

// ## Counting subjects

// Those that anyone has ticked or been introduced for, each listed once.
pub spec fn every_subject(db: State) -> [Text] {
  opaque

  claim result.all_distinct(id => id)
  claim every key, _ in db.interests.contents() { result.has(key.0) }
  claim every _, pairing in db.pairings.contents() { result.has(pairing.pair.subject_id) }

  ticked = db.interests.entries().map(((key, _)) => key.0)
  paired = db.pairings.entries().map(((_, pairing)) => pairing.pair.subject_id)
  SpecSet.of(ticked + paired).keys()
}

pub spec fn subjects_studied(db: State, id: Str) -> Int {
  every_subject(db).count(subject_id => studies(db, subject_id, id))
}

pub spec fn has_time_for(db: State, subject_id: Str, id: Str) -> Bool {
  studies(db, subject_id, id) or subjects_studied(db, id) < study_limit(db, id)
}

// ## Counting people

// Whoever has an offer, an interest or a teacher, each listed once.
pub spec fn everyone(db: State) -> [Text] {
  opaque

  claim result.all_distinct(id => id)
  claim every subject_id: Text {
    every id: Text {
      if db.offers.row((subject_id, id)) is not none { result.has(id) }
    }
  }

  claim every key, _ in db.interests.contents() { result.has(key.1) }
  claim every _, pairing in db.pairings.contents() { result.has(pairing.pair.learner_id) }

  offering = db.offers.entries().map(((key, _)) => key.1)
  hoping = db.interests.entries().map(((key, _)) => key.1)
  introduced = db.pairings.entries().map(((_, pairing)) => pairing.pair.learner_id)
  SpecSet.of(offering + hoping + introduced).keys()
}

pub spec fn teacher_count(db: State, subject_id: Str) -> Int {
  everyone(db).count(id => is_teacher(db, subject_id, id))
}

// Someone who both teaches the subject and learns it counts as a teacher.
pub spec fn learner_count(db: State, calendar: Calendar, subject_id: Str) -> Int {
  everyone(db)
    .count(id => is_learner(db, calendar, subject_id, id) and not is_teacher(db, subject_id, id))
}

// A subject's rarity. This counts people and not pairings, so nobody can be in it twice.
pub spec fn people_count(db: State, calendar: Calendar, subject_id: Str) -> Int {
  claim result == teacher_count(db, subject_id) + learner_count(db, calendar, subject_id)

  everyone(db)
    .count(id => is_teacher(db, subject_id, id) or is_learner(db, calendar, subject_id, id))
}

// Whether the first is at least as rare. Of two with as many people, fewer teachers is rarer.
pub spec fn is_as_rare(db: State, calendar: Calendar, first_id: Str, second_id: Str) -> Bool {
  (first, second) = (people_count(db, calendar, first_id), people_count(db, calendar, second_id))
  first < second
    or (first == second and teacher_count(db, first_id) <= teacher_count(db, second_id))
}

pub spec fn places_taken(db: State, speaker_id: Str) -> Int {
  everyone(db).count(id => holds_place(db, speaker_id, id))
}

pub spec fn has_place_for(db: State, speaker_id: Str, id: Str) -> Bool {
  needed = if holds_place(db, speaker_id, id) { 0 } else { 1 }
  places_taken(db, speaker_id) + needed <= capacity(db, speaker_id)
}
