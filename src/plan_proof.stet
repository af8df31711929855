// Carries what `matching.assign` claims of plain values over to the State that they came from.
// None of this runs.
import ./fairness
import ./matching { Match, Wish }
import ./places { Places }
import ./records { Pair }
import ./state { State }
import ./terms

// It has its subject's true counts, and just the speakers who may be suggested for it.
pub spec fn is_true(db: State, wish: Wish) -> Bool {
  opaque
  wish.rarity.teachers == terms.teacher_count(db, wish.subject_id)
    and wish.rarity.learners == terms.learner_count(db, wish.subject_id)
    and every speaker_id: Text {
      wish.speaker_ids.has(speaker_id) == terms.may_be_suggested(db, Pair {
        subject_id: wish.subject_id,
        speaker_id,
        learner_id: wish.learner_id,
      })
    }
}

// Each is true, and nobody who may be suggested lacks one.
pub spec fn are_all_wishes(db: State, wishes: [Wish]) -> Bool {
  (every wish in wishes { is_true(db, wish) }) and every pair: Pair {
    if terms.may_be_suggested(db, pair) {
      any wish in wishes {
        wish.subject_id == pair.subject_id and wish.learner_id == pair.learner_id
      }
    }
  }
}

// It has the true places of everyone who has an offer.
pub spec fn are_all_places(db: State, free: Map<Text, Places>) -> Bool {
  (every key, _ in db.offers.contents() { free.has(key.1) }) and every speaker_id, theirs in free {
    theirs.capacity == terms.capacity(db, speaker_id) and every id: Text {
      theirs.learners.has(id) == terms.holds_place(db, speaker_id, id)
    }
  }
}

spec fn pair_of(found: Match, speaker_id: Text) -> Pair {
  Pair { subject_id: found.wish.subject_id, speaker_id, learner_id: found.wish.learner_id }
}

// The pairs that these matches suggest.
pub spec fn pairs_of(matches: [Match]) -> [Pair] {
  matches
    .filter(found => found.speaker_id is not none)
    .map(found => pair_of(found, found.speaker_id else ""))
}

pub proof fn keeps_order(db: State, matches: [Match]) {
  require every found in matches { is_true(db, found.wish) }
  require matching.are_in_order(matches)
  claim fairness.are_rarest_first(db, pairs_of(matches))
}

pub proof fn shares_fairly(
  db: State,
  matches: [Match],
  before: Map<Text, Places>,
  after: Map<Text, Places>,
) {
  require are_all_places(db, before)
  require are_all_wishes(db, matches.map(found => found.wish))
  require every found in matches {
    if found.speaker_id is some(id) { found.wish.speaker_ids.has(id) }
  }

  require matching.are_filled_by(matches, before, after)
  require matching.none_is_overfilled(matches, after)
  require matching.none_is_passed_over(matches, before, after)
  claim every pair in pairs_of(matches) { terms.may_be_suggested(db, pair) }
  claim fairness.fit_the_places(db, pairs_of(matches))
  claim fairness.miss_nobody(db, pairs_of(matches))
  claim fairness.give_places_to_the_rarest(db, pairs_of(matches))

  pairs = pairs_of(matches)
  prove every found in matches { is_true(db, found.wish) }
  prove every pair in pairs { terms.may_be_suggested(db, pair) }

  // The matcher ends with the places as they'd be if all the pairs were introduced.
  prove every speaker_id, theirs in after {
    every id: Text {
      theirs.learners.has(id) == fairness.would_hold_place(db, pairs, speaker_id, id)
    }
  }

  prove every speaker_id, theirs in after {
    theirs.learners.size == fairness.places_taken(db, pairs, speaker_id)
  } by {
    terms.size_is_count(
      theirs.learners,
      terms.everyone(db),
      id => fairness.would_hold_place(db, pairs, speaker_id, id),
    )
  }

  // Whoever is left out had a wish that went unmet, so `none_is_passed_over` applies to them.
  prove every missed: Pair {
    if fairness.is_left_out(db, pairs, missed) {
      any unmet in matches {
        unmet.speaker_id is none
          and pair_of(unmet, missed.speaker_id) == missed
          and unmet.wish.speaker_ids.has(missed.speaker_id)
      }
    }
  }

  prove every missed: Pair {
    if fairness.is_left_out(db, pairs, missed) {
      after.get(missed.speaker_id) is some(theirs)
        and theirs.capacity == terms.capacity(db, missed.speaker_id)
        and not theirs.has_room_for(missed.learner_id)
    }
  }
}
