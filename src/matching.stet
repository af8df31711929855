// Shares the speakers' free places among those who hope to learn, starting with the rarest
// subjects. This works on plain values. wishes.stet finds them in the State.
import ./places { Places }
import ./rarity { Rarity }

// One person's wish to learn one subject.
pub data Wish {
  subject_id: Text,
  learner_id: Text,
  rarity: Rarity,
  turn: Int,  // how many people are ahead of them for this subject
  ticked_at: Moment,
  speaker_ids: List<Text>,  // those whom they could be introduced to, given a place
}

// `speaker_id` is none if none of the wish's speakers had a place left.
pub data Match { wish: Wish, speaker_id: Text? }

// Going by turn lets subjects that are equally rare share a speaker, and not one take every place.
fn Wish.priority(self) -> (Int, Int, Int, Moment) {
  (@rarity.people(), @rarity.teachers, @turn, @ticked_at)
}

// Returns a Match for each wish, in the order that they were served, and fills the places it gives.
pub fn assign(wishes: [Wish], edit places: Map<Text, Places>) -> List<Match> {
  claim is_permutation(result.map(found => found.wish), wishes)
  claim every found in result {
    if found.speaker_id is some(id) { found.wish.speaker_ids.has(id) }
  }

  claim are_in_order(result)
  claim are_filled_by(result, old places, places)
  claim none_is_overfilled(result, places)
  claim none_is_passed_over(result, old places, places)

  queue = wishes.sorted_by(wish => wish.priority())
  var matches = List<Match>()
  for done, wish in queue {
    invariant identical(matches.map(found => found.wish), queue[..done])
    invariant are_filled_by(matches, old places, places)
    invariant none_is_overfilled(matches, places)
    invariant none_is_passed_over(matches, old places, places)

    speaker_id = freest_speaker(wish, places)
    if speaker_id is some(id) and edit places.get(id) is some(theirs) {
      theirs.learners.add(wish.learner_id)
    }

    matches.push(Match { wish, speaker_id })
  }

  matches
}

pub spec fn are_in_order(matches: [Match]) -> Bool {
  every j in 0..matches.size {
    every i in 0..j { is_as_rare(matches[i].wish.rarity, matches[j].wish.rarity) }
  }
}

spec fn is_as_rare(first: Rarity, second: Rarity) -> Bool {
  (people, others) = (first.teachers + first.learners, second.teachers + second.learners)
  people < others or (people == others and first.teachers <= second.teachers)
}

pub spec fn Match.gives(self, speaker_id: Text, learner_id: Text) -> Bool {
  @speaker_id == some(speaker_id) and @wish.learner_id == learner_id
}

spec fn holds(places: Map<Text, Places>, speaker_id: Text, learner_id: Text) -> Bool {
  places.get(speaker_id) is some(theirs) and theirs.learners.has(learner_id)
}

// Each speaker has the learners that they had, and those who were matched with them.
pub spec fn are_filled_by(
  matches: [Match],
  before: Map<Text, Places>,
  after: Map<Text, Places>,
) -> Bool {
  every speaker_id: Text {
    after.get(speaker_id)?.capacity == before.get(speaker_id)?.capacity and every id: Text {
      holds(after, speaker_id, id)
        == (holds(before, speaker_id, id) or any found in matches { found.gives(speaker_id, id) })
    }
  }
}

pub spec fn none_is_overfilled(matches: [Match], places: Map<Text, Places>) -> Bool {
  every found in matches {
    if found.speaker_id is some(id) {
      places.get(id) is some(theirs) and theirs.learners.size <= theirs.capacity
    }
  }
}

// A wish only goes unmet if each of its speakers is full, and gave no free place to a commoner
// subject.
pub spec fn none_is_passed_over(
  matches: [Match],
  before: Map<Text, Places>,
  after: Map<Text, Places>,
) -> Bool {
  every unmet in matches {
    if unmet.speaker_id is none {
      every speaker_id in unmet.wish.speaker_ids {
        not has_room(after, speaker_id, unmet.wish.learner_id) and every id: Text {
          if holds(after, speaker_id, id) and not holds(before, speaker_id, id) {
            any found in matches {
              found.gives(speaker_id, id) and is_as_rare(found.wish.rarity, unmet.wish.rarity)
            }
          }
        }
      }
    }
  }
}

// Choosing the one with the most free places spreads the load. It doesn't look ahead, so it can
// take a place that was a later wish's only one (question 6 in NOTES.md).
fn freest_speaker(wish: Wish, places: Map<Text, Places>) -> Text? {
  claim if result is some(id) {
    wish.speaker_ids.has(id) and has_room(places, id, wish.learner_id)
  }

  claim if result is none {
    every id in wish.speaker_ids { not has_room(places, id, wish.learner_id) }
  }

  wish.speaker_ids
    .filter(id => has_room(places, id, wish.learner_id))
    .max_by(id => places.get(id)?.free() else 0)
}

fn has_room(places: Map<Text, Places>, speaker_id: Str, learner_id: Str) -> Bool {
  places.get(speaker_id) is some(theirs) and theirs.has_room_for(learner_id)
}
