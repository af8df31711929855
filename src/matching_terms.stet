// What the words in the claims of `matching.assign` mean. None of this runs.
import ./matching { Match, Wish, has_room, holds }
import ./places { Places }
import ./queue_proof { is_served }

pub spec fn serves_each_once(matches: [Match], lines: [List<Wish>]) -> Bool {
  are_distinct(matches)
    and (every found in matches {
      any line in lines { line.has(found.wish) }
    })
    and every line in lines {
      every wish in line { is_served(matches, wish) }
    }
}

pub spec fn are_distinct(matches: [Match]) -> Bool {
  matches.all_distinct(found => (found.wish.subject_id, found.wish.learner_id))
}

// Each was served ahead of the later ones by the ranks that they had at the time.
pub spec fn are_in_order(matches: [Match]) -> Bool {
  every j in 0..matches.size {
    every i in 0..j {
      rank_after(matches[..i], matches[i].wish) <= rank_after(matches[..i], matches[j].wish)
    }
  }
}

pub spec fn rank_after(earlier: [Match], wish: Wish) -> (Int, Int, Moment) {
  (wish.number + suggested_for(earlier, wish.subject_id), wish.rarity.teachers, wish.ticked_at)
}

pub spec fn suggested_for(matches: [Match], subject_id: Text) -> Int {
  matches.count(found => found.speaker_id is not none and found.wish.subject_id == subject_id)
}

pub spec fn suggested_to(matches: [Match], learner_id: Text) -> Int {
  matches.count(found => found.speaker_id is not none and found.wish.learner_id == learner_id)
}

// A wish gets no teacher once the earlier ones have used up its learner's allowance.
pub spec fn keeps_limit(earlier: [Match], found: Match) -> Bool {
  found.is_at_limit == (suggested_to(earlier, found.wish.learner_id) >= found.wish.allowance)
    and (found.speaker_id is none or not found.is_at_limit)
}

spec fn gives(found: Match, speaker_id: Text, learner_id: Text) -> Bool {
  found.speaker_id == some(speaker_id) and found.wish.learner_id == learner_id
}

// Each speaker has the learners that they had, and those who were matched with them.
pub spec fn are_filled_by(
  matches: [Match],
  before: Map<Text, Places>,
  after: Map<Text, Places>,
) -> Bool {
  every speaker_id: Text {
    after.get(speaker_id)?.capacity == before.get(speaker_id)?.capacity and every id: Text {
      holds(after, speaker_id, id) == would_hold(before, matches, speaker_id, id)
    }
  }
}

pub spec fn none_is_overfilled(matches: [Match], places: Map<Text, Places>) -> Bool {
  every found in matches {
    if found.speaker_id is some(id) {
      places.get(id) is some(theirs) and theirs.learners.size <= theirs.capacity
    }
  }
}

// Within its learner's limit, a wish only goes unmet if each of its speakers is full.
pub spec fn none_is_passed_over(matches: [Match], places: Map<Text, Places>) -> Bool {
  every unmet in matches {
    if unmet.speaker_id is none and not unmet.is_at_limit {
      every id in unmet.wish.speaker_ids { not has_room(places, id, unmet.wish.learner_id) }
    }
  }
}

// If this match takes a free place, no earlier wish went without for want of it, and none of the
// learner's own speakers had room instead.
pub spec fn spares_places(before: Map<Text, Places>, earlier: [Match], found: Match) -> Bool {
  opaque

  learner_id = found.wish.learner_id
  if found.speaker_id is some(id) and not would_hold(before, earlier, id, learner_id) {
    (every unmet in earlier {
      unmet.speaker_id is not none or unmet.is_at_limit or not unmet.wish.speaker_ids.has(id)
    })
      and every other in found.wish.speaker_ids {
        not would_hold(before, earlier, other, learner_id) or is_overfull(before, other)
      }
  }
}

pub spec fn would_hold(
  before: Map<Text, Places>,
  matches: [Match],
  speaker_id: Text,
  id: Text,
) -> Bool {
  holds(before, speaker_id, id) or any found in matches { gives(found, speaker_id, id) }
}

pub spec fn is_overfull(places: Map<Text, Places>, speaker_id: Text) -> Bool {
  places.get(speaker_id) is some(theirs) and theirs.learners.size > theirs.capacity
}
