// Carries what `matching.assign` claims of plain values over to the State that they came from.
// None of this runs.
import ./count_proof
import ./days { Calendar }
import ./fairness
import ./matching { Match, Wish }
import ./matching_terms
import ./places { Places }
import ./records { Pair }
import ./state { State }
import ./terms

// It has its subject's true counts, its own date and its learner's allowance, and just the speakers
// who may be suggested for it.
pub spec fn agrees_with_state(db: State, calendar: Calendar, wish: Wish) -> Bool {
  opaque
  wish.rarity.teachers == terms.teacher_count(db, wish.subject_id)
    and wish.rarity.learners == terms.learner_count(db, calendar, wish.subject_id)
    and wish.number
      == terms.everyone(db).count(id => terms.is_in_subject(db, calendar, wish.subject_id, id))
    and db.interests.row((wish.subject_id, wish.learner_id)) == wish.ticked_at
    and wish.allowance == allowance(db, wish.learner_id)
    and every speaker_id: Text {
      wish.speaker_ids.has(speaker_id) == terms.may_be_suggested(db, Pair {
        subject_id: wish.subject_id,
        speaker_id,
        learner_id: wish.learner_id,
      })
    }
}

// Each agrees with the State, and nobody who may be suggested lacks one.
pub spec fn are_all_wishes(db: State, calendar: Calendar, wishes: [Wish]) -> Bool {
  (every wish in wishes { agrees_with_state(db, calendar, wish) }) and every pair: Pair {
    if terms.may_be_suggested(db, pair) {
      any wish in wishes {
        wish.subject_id == pair.subject_id and wish.learner_id == pair.learner_id
      }
    }
  }
}

pub spec fn are_all_lines(db: State, calendar: Calendar, lines: [List<Wish>]) -> Bool {
  (every line in lines {
    every wish in line { agrees_with_state(db, calendar, wish) }
  })
    and every pair: Pair {
      if terms.may_be_suggested(db, pair) {
        any line in lines {
          any wish in line {
            wish.subject_id == pair.subject_id and wish.learner_id == pair.learner_id
          }
        }
      }
    }
}

// It has the true places of everyone who has an offer.
pub spec fn are_all_places(db: State, free: Map<Text, Places>) -> Bool {
  (every key, _ in db.offers.contents() { free.has(key.1) }) and every speaker_id, theirs in free {
    theirs.capacity == terms.capacity(db, speaker_id)
      and theirs.learners.size == terms.places_taken(db, speaker_id)
      and every id: Text {
        theirs.learners.has(id) == terms.holds_place(db, speaker_id, id)
      }
  }
}

spec fn allowance(db: State, id: Text) -> Int {
  terms.study_limit(db, id) - terms.subjects_studied(db, id)
}

// It has the true allowance of everyone who has ticked a subject.
pub spec fn are_all_allowances(db: State, allowances: Map<Text, Int>) -> Bool {
  (every key, _ in db.interests.contents() { allowances.has(key.1) })
    and every id, theirs in allowances { theirs == allowance(db, id) }
}

spec fn pair_of(found: Match, speaker_id: Text) -> Pair {
  Pair { subject_id: found.wish.subject_id, speaker_id, learner_id: found.wish.learner_id }
}

// The pairs that these matches suggest.
pub spec fn pairs_of(matches: [Match]) -> [Pair] {
  matches
    .filter(found => found.speaker_id is not none)
    .map(found => pair_of(found, found.speaker_id else ""))
}

// No wish is served twice, each agrees with the State, and each speaker is one whom it allows.
pub spec fn are_distinct_and_eligible(db: State, calendar: Calendar, matches: [Match]) -> Bool {
  matching_terms.are_distinct(matches) and every found in matches {
    agrees_with_state(db, calendar, found.wish)
      and if found.speaker_id is some(id) { found.wish.speaker_ids.has(id) }
  }
}

// Where the pair at `at` comes in the matches.
spec fn source(matches: [Match], at: Int) -> Int {
  require 0 <= at < pairs_of(matches).size
  decreases matches.size
  claim 0 <= result < matches.size
  claim matches[result].speaker_id is some(id)
    and pairs_of(matches)[at] == pair_of(matches[result], id)
  claim identical(pairs_of(matches[..result]), pairs_of(matches)[..at])

  earlier = matches[..matches.size - 1]
  if at < pairs_of(earlier).size { source(earlier, at) } else { earlier.size }
}

// The matcher adds one for each suggestion, which is right since each is someone new to the
// subject.
proof fn counts_each_once(db: State, calendar: Calendar, earlier: [Match], wish: Wish) {
  require are_distinct_and_eligible(db, calendar, earlier), agrees_with_state(db, calendar, wish)
  claim matching_terms.rank_after(earlier, wish)
    == fairness.rank(db, calendar, pairs_of(earlier), wish.subject_id, wish.learner_id)

  (people, pairs) = (terms.everyone(db), pairs_of(earlier))
  met = earlier.filter(
    found => found.speaker_id is not none and found.wish.subject_id == wish.subject_id
  )
  learners = met.map(found => found.wish.learner_id)
  prove every pair in pairs { terms.may_be_suggested(db, pair) }
  prove every id: Text {
    learners.has(id) == fairness.is_suggested(pairs, wish.subject_id, id)
  }

  prove every id in learners {
    people.has(id) and not terms.is_in_subject(db, calendar, wish.subject_id, id)
  }

  prove learners.all_distinct(id => id)
  suggested = people.filter(id => fairness.is_suggested(pairs, wish.subject_id, id))
  pigeonhole(learners, id => id, suggested)
  pigeonhole(suggested, id => id, learners)
  prove fairness.number(db, calendar, pairs, wish.subject_id) == wish.number + suggested.size
}

// It adds one for the learner too, which is right since each is a new subject for them.
proof fn counts_each_subject_once(db: State, calendar: Calendar, earlier: [Match], id: Text) {
  require are_distinct_and_eligible(db, calendar, earlier)
  claim fairness.subjects_studied(db, pairs_of(earlier), id)
    == terms.subjects_studied(db, id) + matching_terms.suggested_to(earlier, id)

  (all, pairs) = (terms.every_subject(db), pairs_of(earlier))
  met = earlier.filter(found => found.speaker_id is not none and found.wish.learner_id == id)
  subjects = met.map(found => found.wish.subject_id)
  prove every pair in pairs { terms.may_be_suggested(db, pair) }
  prove every subject_id: Text {
    subjects.has(subject_id) == fairness.is_suggested(pairs, subject_id, id)
  }

  prove every subject_id in subjects {
    all.has(subject_id) and not terms.studies(db, subject_id, id)
  }

  prove subjects.all_distinct(it => it)
  suggested = all.filter(subject_id => fairness.is_suggested(pairs, subject_id, id))
  pigeonhole(subjects, it => it, suggested)
  pigeonhole(suggested, it => it, subjects)
}

pub spec fn are_within_limits(matches: [Match]) -> Bool {
  every i, found in matches { matching_terms.keeps_limit(matches[..i], found) }
}

// A learner who has reached their limit stays there.
proof fn stays_at_limit(db: State, calendar: Calendar, matches: [Match], at: Int, end: Int) {
  require are_distinct_and_eligible(db, calendar, matches), are_within_limits(matches)
  require 0 <= at < end <= matches.size, matches[at].is_at_limit
  claim fairness.is_at_limit(db, pairs_of(matches[..end]), matches[at].wish.learner_id)
  claim matching_terms.suggested_to(matches[..end], matches[at].wish.learner_id)
    >= matches[at].wish.allowance

  counts_each_subject_once(db, calendar, matches[..end], matches[at].wish.learner_id)
}

// So nobody is suggested more subjects than their allowance.
proof fn stays_within(db: State, calendar: Calendar, matches: [Match], id: Text) {
  require are_distinct_and_eligible(db, calendar, matches), are_within_limits(matches)
  decreases matches.size
  claim matching_terms.suggested_to(matches, id) <= max(0, allowance(db, id))

  if matches.size > 0 { stays_within(db, calendar, matches[..matches.size - 1], id) }
}

pub proof fn keeps_limits(db: State, calendar: Calendar, matches: [Match]) {
  require are_distinct_and_eligible(db, calendar, matches), are_within_limits(matches)
  claim fairness.fit_the_limits(db, pairs_of(matches))

  pairs = pairs_of(matches)
  prove every pair in pairs {
    fairness.subjects_studied(db, pairs, pair.learner_id) <= terms.study_limit(db, pair.learner_id)
  } by {
    counts_each_subject_once(db, calendar, matches, pair.learner_id)
    stays_within(db, calendar, matches, pair.learner_id)
  }
}

// The pair at `at` comes ahead of the wish of any later match.
proof fn outranks_later_wish(
  db: State,
  calendar: Calendar,
  matches: [Match],
  at: Int,
  later: Int,
  other: Pair,
) {
  require are_distinct_and_eligible(db, calendar, matches), matching_terms.are_in_order(matches)
  require 0 <= at < pairs_of(matches).size, source(matches, at) < later < matches.size
  require other == pair_of(matches[later], other.speaker_id)
  claim fairness.comes_first(db, calendar, pairs_of(matches), at, other)

  i = source(matches, at)
  counts_each_once(db, calendar, matches[..i], matches[i].wish)
  counts_each_once(db, calendar, matches[..i], matches[later].wish)
}

pub proof fn keeps_order(db: State, calendar: Calendar, matches: [Match]) {
  require are_distinct_and_eligible(db, calendar, matches), matching_terms.are_in_order(matches)
  claim fairness.are_rarest_first(db, calendar, pairs_of(matches))

  pairs = pairs_of(matches)
  prove every j in 0..pairs.size {
    every i in 0..j { fairness.comes_first(db, calendar, pairs, i, pairs[j]) }
  } by {
    prove source(matches, i) < source(matches, j)
    outranks_later_wish(db, calendar, matches, i, source(matches, j), pairs[j])
  }
}

// What `matching_terms.spares_places` says of one match, in the State's terms.
proof fn spares_at(
  db: State,
  calendar: Calendar,
  matches: [Match],
  before: Map<Text, Places>,
  at: Int,
) {
  require are_all_places(db, before), are_distinct_and_eligible(db, calendar, matches)
  require 0 <= at < pairs_of(matches).size, fairness.takes_free_place(db, pairs_of(matches), at)
  require matching_terms.spares_places(
    before,
    matches[..source(matches, at)],
    matches[source(matches, at)],
  )

  spec pairs = pairs_of(matches)
  claim every unmet in matches[..source(matches, at)] {
    unmet.speaker_id is not none
      or unmet.is_at_limit
      or not unmet.wish.speaker_ids.has(pairs[at].speaker_id)
  }

  claim every speaker_id: Text {
    if terms.may_be_suggested(db, Pair { ..pairs[at], speaker_id })
        and fairness.would_hold_place(db, pairs[..at], speaker_id, pairs[at].learner_id) {
      terms.places_taken(db, speaker_id) > terms.capacity(db, speaker_id)
    }
  }

  earlier = matches[..source(matches, at)]
  prove every speaker_id, _ in before {
    every id: Text {
      matching_terms.would_hold(before, earlier, speaker_id, id)
        == fairness.would_hold_place(db, pairs_of(earlier), speaker_id, id)
    }
  }

  found = matches[source(matches, at)]
  prove agrees_with_state(db, calendar, found.wish) and before.has(pairs[at].speaker_id)
  prove not matching_terms.would_hold(before, earlier, pairs[at].speaker_id, found.wish.learner_id)
  prove every speaker_id: Text {
    if terms.may_be_suggested(db, Pair { ..pairs[at], speaker_id }) {
      found.wish.speaker_ids.has(speaker_id) and before.has(speaker_id)
    }
  }

  prove every speaker_id in found.wish.speaker_ids {
    if matching_terms.would_hold(before, earlier, speaker_id, found.wish.learner_id) {
      terms.places_taken(db, speaker_id) > terms.capacity(db, speaker_id)
    }
  }
}

// A free place goes to the rarest subject that wants it, and only to a learner who needs one.
pub proof fn gives_free_places_rightly(
  db: State,
  calendar: Calendar,
  matches: [Match],
  before: Map<Text, Places>,
) {
  require are_all_places(db, before),
    are_distinct_and_eligible(db, calendar, matches),
    matching_terms.are_in_order(matches)
  require are_all_wishes(db, calendar, matches.map(found => found.wish))
  require are_within_limits(matches)
  require every i, found in matches { matching_terms.spares_places(before, matches[..i], found) }
  claim fairness.give_places_to_the_rarest(db, calendar, pairs_of(matches))
  claim fairness.waste_no_place(db, pairs_of(matches))

  pairs = pairs_of(matches)
  prove every at in 0..pairs.size {
    if fairness.takes_free_place(db, pairs, at) {
      every speaker_id: Text {
        if terms.may_be_suggested(db, Pair { ..pairs[at], speaker_id })
            and fairness.would_hold_place(db, pairs[..at], speaker_id, pairs[at].learner_id) {
          terms.places_taken(db, speaker_id) > terms.capacity(db, speaker_id)
        }
      }
    }
  } by {
    spares_at(db, calendar, matches, before, at)
  }

  prove every missed: Pair {
    every at in 0..pairs.size {
      if fairness.is_left_out(db, pairs, missed)
          and pairs[at].speaker_id == missed.speaker_id
          and fairness.takes_free_place(db, pairs, at) {
        fairness.comes_first(db, calendar, pairs, at, missed)
          or fairness.is_at_limit(db, pairs[..at], missed.learner_id)
      }
    }
  } by {
    spares_at(db, calendar, matches, before, at)
    unmet = unmet_at(db, calendar, matches, missed)
    if unmet < source(matches, at) {
      stays_at_limit(db, calendar, matches, unmet, source(matches, at))
    } else {
      outranks_later_wish(db, calendar, matches, at, unmet, missed)
    }
  }
}

// Whoever is left out had a wish that went unmet.
spec fn unmet_at(db: State, calendar: Calendar, matches: [Match], missed: Pair) -> Int {
  opaque

  require are_all_wishes(db, calendar, matches.map(found => found.wish))
  require fairness.is_left_out(db, pairs_of(matches), missed)
  claim 0 <= result < matches.size and matches[result].speaker_id is none
  claim pair_of(matches[result], missed.speaker_id) == missed
  claim matches[result].wish.speaker_ids.has(missed.speaker_id)

  matches.find_where(found => pair_of(found, missed.speaker_id) == missed) else 0
}

pub proof fn shares_fairly(
  db: State,
  calendar: Calendar,
  matches: [Match],
  before: Map<Text, Places>,
  after: Map<Text, Places>,
) {
  require are_all_places(db, before)
  require are_all_wishes(db, calendar, matches.map(found => found.wish))
  require are_distinct_and_eligible(db, calendar, matches),
    matching_terms.are_in_order(matches),
    are_within_limits(matches)
  require matching_terms.are_filled_by(matches, before, after)
  require matching_terms.none_is_overfilled(matches, after)
  require matching_terms.none_is_passed_over(matches, after)
  claim every pair in pairs_of(matches) { terms.may_be_suggested(db, pair) }
  claim fairness.fit_the_places(db, pairs_of(matches))
  claim fairness.miss_nobody(db, pairs_of(matches))
  claim fairness.give_limits_to_the_rarest(db, calendar, pairs_of(matches))

  pairs = pairs_of(matches)
  prove every found in matches { agrees_with_state(db, calendar, found.wish) }
  prove every pair in pairs { terms.may_be_suggested(db, pair) }

  // The matcher ends with the places as they'd be if all the pairs were introduced.
  prove every speaker_id, theirs in after {
    every id: Text {
      theirs.learners.has(id) == fairness.would_hold_place(db, pairs, speaker_id, id)
    }
  }

  prove every speaker_id, theirs in after {
    theirs.learners.size == fairness.places_taken(db, pairs, speaker_id)
  } by {
    count_proof.size_is_count(
      theirs.learners,
      terms.everyone(db),
      id => fairness.would_hold_place(db, pairs, speaker_id, id),
    )
  }

  // Whoever is left out had a wish that went unmet. Unless that was for their limit,
  // `none_is_passed_over` applies to them.
  prove every missed: Pair {
    if fairness.is_left_out(db, pairs, missed)
        and not fairness.would_lack_place(db, pairs, missed) {
      matches[unmet_at(db, calendar, matches, missed)].is_at_limit
    }
  } by {
    prove after.get(missed.speaker_id) is some(theirs)
      and theirs.capacity == terms.capacity(db, missed.speaker_id)
      and theirs.has_room_for(missed.learner_id)
  }

  prove every missed: Pair {
    if fairness.is_left_out(db, pairs, missed)
        and not fairness.would_lack_place(db, pairs, missed) {
      fairness.is_at_limit(db, pairs, missed.learner_id)
    }
  } by {
    stays_at_limit(db, calendar, matches, unmet_at(db, calendar, matches, missed), matches.size)
  }

  prove every missed: Pair {
    every at in 0..pairs.size {
      if fairness.is_left_out(db, pairs, missed)
          and not fairness.would_lack_place(db, pairs, missed)
          and pairs[at].learner_id == missed.learner_id {
        fairness.comes_first(db, calendar, pairs, at, missed)
      }
    }
  } by {
    unmet = unmet_at(db, calendar, matches, missed)
    if unmet < source(matches, at) {
      stays_at_limit(db, calendar, matches, unmet, source(matches, at))
    } else {
      outranks_later_wish(db, calendar, matches, at, unmet, missed)
    }
  }
}
