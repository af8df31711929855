// What a coordinator can rely on in a list of suggested pairs. `suggestions.board` claims each.
import ./records { Pair }
import ./state { State }
import ./terms

pub spec fn are_rarest_first(db: State, pairs: [Pair]) -> Bool {
  every j in 0..pairs.size {
    every i in 0..j {
      terms.is_as_rare(db, pairs[i].subject_id, pairs[j].subject_id)
    }
  }
}

// Introducing all of them would give no speaker more learners than they asked for.
pub spec fn fit_the_places(db: State, pairs: [Pair]) -> Bool {
  every pair in pairs {
    places_taken(db, pairs, pair.speaker_id) <= terms.capacity(db, pair.speaker_id)
  }
}

// A learner is only left without a suggestion if each speaker who might teach them would be full.
pub spec fn miss_nobody(db: State, pairs: [Pair]) -> Bool {
  every missed: Pair {
    if is_left_out(db, pairs, missed) {
      needed = if would_hold_place(db, pairs, missed.speaker_id, missed.learner_id) { 0 } else { 1 }
      places_taken(db, pairs, missed.speaker_id) + needed > terms.capacity(db, missed.speaker_id)
    }
  }
}

// And none of that speaker's free places went to a commoner subject.
pub spec fn give_places_to_the_rarest(db: State, pairs: [Pair]) -> Bool {
  every missed: Pair {
    every id: Text {
      if is_left_out(db, pairs, missed)
          and would_hold_place(db, pairs, missed.speaker_id, id)
          and not terms.holds_place(db, missed.speaker_id, id) {
        any pair in pairs {
          pair.speaker_id == missed.speaker_id
            and pair.learner_id == id
            and terms.is_as_rare(db, pair.subject_id, missed.subject_id)
        }
      }
    }
  }
}

// These two may be suggested, but the learner is suggested no teacher for the subject.
pub spec fn is_left_out(db: State, pairs: [Pair], missed: Pair) -> Bool {
  terms.may_be_suggested(db, missed) and not any pair in pairs {
    pair.subject_id == missed.subject_id and pair.learner_id == missed.learner_id
  }
}

pub spec fn would_hold_place(db: State, pairs: [Pair], speaker_id: Text, id: Text) -> Bool {
  terms.holds_place(db, speaker_id, id)
    or any pair in pairs { pair.speaker_id == speaker_id and pair.learner_id == id }
}

// How many of the speaker's places would be taken, if all these pairs were introduced.
pub spec fn places_taken(db: State, pairs: [Pair], speaker_id: Text) -> Int {
  terms.everyone(db).count(id => would_hold_place(db, pairs, speaker_id, id))
}
