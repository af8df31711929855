// What a coordinator can rely on in a list of suggested pairs. `suggestions.board_of` claims each.
import ./days { Calendar }
import ./records { Pair }
import ./state { State }
import ./terms

// A subject's number for sharing places, once these pairs have been suggested. This counts people,
// so nobody can be in it twice.
pub spec fn number(db: State, calendar: Calendar, earlier: [Pair], subject_id: Text) -> Int {
  terms.everyone(db).count(id => {
    terms.is_in_subject(db, calendar, subject_id, id) or is_suggested(earlier, subject_id, id)
  })
}

pub spec fn is_suggested(pairs: [Pair], subject_id: Text, id: Text) -> Bool {
  any pair in pairs { pair.subject_id == subject_id and pair.learner_id == id }
}

// Once these pairs have been suggested, the wish with the lowest rank is served next.
pub spec fn rank(
  db: State,
  calendar: Calendar,
  earlier: [Pair],
  subject_id: Text,
  id: Text,
) -> (Int, Int, Moment) {
  (
    number(db, calendar, earlier, subject_id),
    terms.teacher_count(db, subject_id),
    db.interests.row((subject_id, id)) else Moment.epoch(),
  )
}

// Counting those before it, the pair at `at` had as good a right to be served as this other.
pub spec fn comes_first(
  db: State,
  calendar: Calendar,
  pairs: [Pair],
  at: Int,
  other: Pair,
) -> Bool {
  rank(db, calendar, pairs[..at], pairs[at].subject_id, pairs[at].learner_id)
    <= rank(db, calendar, pairs[..at], other.subject_id, other.learner_id)
}

pub spec fn are_rarest_first(db: State, calendar: Calendar, pairs: [Pair]) -> Bool {
  every j in 0..pairs.size {
    every i in 0..j { comes_first(db, calendar, pairs, i, pairs[j]) }
  }
}

// Introducing all of them would give no speaker more learners than they asked for.
pub spec fn fit_the_places(db: State, pairs: [Pair]) -> Bool {
  every pair in pairs {
    places_taken(db, pairs, pair.speaker_id) <= terms.capacity(db, pair.speaker_id)
  }
}

// Nor would it take any learner past their limit.
pub spec fn fit_the_limits(db: State, pairs: [Pair]) -> Bool {
  every pair in pairs {
    subjects_studied(db, pairs, pair.learner_id) <= terms.study_limit(db, pair.learner_id)
  }
}

// A learner is only left without a suggestion if they'd be at their limit, or each speaker who
// might teach them would be full.
pub spec fn miss_nobody(db: State, pairs: [Pair]) -> Bool {
  every missed: Pair {
    if is_left_out(db, pairs, missed) {
      is_at_limit(db, pairs, missed.learner_id) or would_lack_place(db, pairs, missed)
    }
  }
}

// And none of that speaker's free places went to a subject that was commoner at the time, unless
// the learner had reached their limit by then.
pub spec fn give_places_to_the_rarest(db: State, calendar: Calendar, pairs: [Pair]) -> Bool {
  every missed: Pair {
    every i in 0..pairs.size {
      if is_left_out(db, pairs, missed)
          and pairs[i].speaker_id == missed.speaker_id
          and takes_free_place(db, pairs, i) {
        comes_first(db, calendar, pairs, i, missed)
          or is_at_limit(db, pairs[..i], missed.learner_id)
      }
    }
  }
}

// If only their limit kept a learner from a subject, none of it went to one that was commoner at
// the time.
pub spec fn give_limits_to_the_rarest(db: State, calendar: Calendar, pairs: [Pair]) -> Bool {
  every missed: Pair {
    every i in 0..pairs.size {
      if is_left_out(db, pairs, missed)
          and not would_lack_place(db, pairs, missed)
          and pairs[i].learner_id == missed.learner_id {
        comes_first(db, calendar, pairs, i, missed)
      }
    }
  }
}

// A learner only takes a free place if none of their own speakers could teach them that subject. A
// speaker who has more learners than they now want can't.
pub spec fn waste_no_place(db: State, pairs: [Pair]) -> Bool {
  every i in 0..pairs.size {
    every speaker_id: Text {
      if terms.may_be_suggested(db, Pair { ..pairs[i], speaker_id })
          and would_hold_place(db, pairs[..i], speaker_id, pairs[i].learner_id)
          and terms.places_taken(db, speaker_id) <= terms.capacity(db, speaker_id) {
        not takes_free_place(db, pairs, i)
      }
    }
  }
}

// These two may be suggested, but the learner is suggested no teacher for the subject.
pub spec fn is_left_out(db: State, pairs: [Pair], missed: Pair) -> Bool {
  terms.may_be_suggested(db, missed)
    and not is_suggested(pairs, missed.subject_id, missed.learner_id)
}

pub spec fn takes_free_place(db: State, pairs: [Pair], at: Int) -> Bool {
  not would_hold_place(db, pairs[..at], pairs[at].speaker_id, pairs[at].learner_id)
}

pub spec fn would_hold_place(db: State, pairs: [Pair], speaker_id: Text, id: Text) -> Bool {
  terms.holds_place(db, speaker_id, id)
    or any pair in pairs { pair.speaker_id == speaker_id and pair.learner_id == id }
}

// How many of the speaker's places would be taken, if all these pairs were introduced.
pub spec fn places_taken(db: State, pairs: [Pair], speaker_id: Text) -> Int {
  terms.everyone(db).count(id => would_hold_place(db, pairs, speaker_id, id))
}

pub spec fn would_lack_place(db: State, pairs: [Pair], other: Pair) -> Bool {
  needed = if would_hold_place(db, pairs, other.speaker_id, other.learner_id) { 0 } else { 1 }
  places_taken(db, pairs, other.speaker_id) + needed > terms.capacity(db, other.speaker_id)
}

// How many subjects the learner would have, if all these pairs were introduced.
pub spec fn subjects_studied(db: State, pairs: [Pair], id: Text) -> Int {
  terms.every_subject(db).count(subject_id => {
    terms.studies(db, subject_id, id) or is_suggested(pairs, subject_id, id)
  })
}

pub spec fn is_at_limit(db: State, pairs: [Pair], id: Text) -> Bool {
  subjects_studied(db, pairs, id) >= terms.study_limit(db, id)
}
