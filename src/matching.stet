// Shares the speakers' free places among those who hope to learn, starting with the rarest
// subjects. This works on plain values. wishes.stet finds them in the State.
import ./places { Places }
import ./rarity { Rarity }

// One person's wish to learn one subject.
pub data Wish {
  subject_id: Text,
  learner_id: Text,
  rarity: Rarity,
  number: Size,  // the subject's number for sharing places, before anyone is suggested
  ticked_at: Moment,
  speaker_ids: List<Text>,  // those whom they could be introduced to, given a place
}

// `speaker_id` is none if none of the wish's speakers had a place left.
pub data Match { wish: Wish, speaker_id: Text? }

// The lowest is served first: the subject's number, then its teachers, then when it was ticked.
type Rank = (Int, Int, Moment)

// `suggested` is how many people have been suggested for its subject so far.
fn Wish.rank(self, suggested: Int) -> Rank { (@number + suggested, @rarity.teachers, @ticked_at) }

// The wish at the front of a line, which is `lines[line][at]`.
data Turn { rank: Rank, line: Size, at: Size, suggested: Size }

fn is_before(first: Turn, second: Turn) -> Bool {
  (first.rank, first.line) < (second.rank, second.line)
}

// Each line has one subject's wishes, in the order that they were ticked. Returns a Match for each
// wish, in the order that they were served, and fills the places that it gives.
pub fn assign(lines: [List<Wish>], edit places: Map<Text, Places>) -> List<Match> {
  claim every found in result {
    if found.speaker_id is some(id) { found.wish.speaker_ids.has(id) }
  }

  claim are_in_order(result)
  claim are_filled_by(result, old places, places)
  claim none_is_overfilled(result, places)
  claim none_is_passed_over(result, old places, places)

  // A suggestion only changes its own subject's number, so the other lines keep their turns.
  var turns = Heap<Turn>()
  for line, wishes in lines {
    first = wishes.first() else continue
    turns.push(Turn { rank: first.rank(0), line, at: 0, suggested: 0 }, is_before)
  }

  var matches = List<Match>()
  while turns.pop(is_before) is some(turn) {
    invariant are_filled_by(matches, old places, places)
    invariant none_is_overfilled(matches, places)
    invariant none_is_passed_over(matches, old places, places)

    wish = lines[turn.line][turn.at]
    speaker_id = best_speaker(wish, places)
    if speaker_id is some(id) and edit places.get(id) is some(theirs) {
      theirs.learners.add(wish.learner_id)
    }

    if lines[turn.line].get(turn.at + 1) is some(next) {
      suggested = turn.suggested + if speaker_id is none { 0 } else { 1 }
      turns.push(Turn { ..turn, rank: next.rank(suggested), at: turn.at + 1, suggested }, is_before)
    }

    matches.push(Match { wish, speaker_id })
  }

  matches
}

// Each was served ahead of the later ones by the ranks that they had at the time.
pub spec fn are_in_order(matches: [Match]) -> Bool {
  every j in 0..matches.size {
    every i in 0..j {
      rank_after(matches[..i], matches[i].wish) <= rank_after(matches[..i], matches[j].wish)
    }
  }
}

pub spec fn rank_after(earlier: [Match], wish: Wish) -> (Int, Int, Moment) {
  (wish.number + suggested_for(earlier, wish.subject_id), wish.rarity.teachers, wish.ticked_at)
}

pub spec fn suggested_for(matches: [Match], subject_id: Text) -> Int {
  matches.count(found => found.speaker_id is not none and found.wish.subject_id == subject_id)
}

pub spec fn Match.gives(self, speaker_id: Text, learner_id: Text) -> Bool {
  @speaker_id == some(speaker_id) and @wish.learner_id == learner_id
}

// Each speaker has the learners that they had, and those who were matched with them.
pub spec fn are_filled_by(
  matches: [Match],
  before: Map<Text, Places>,
  after: Map<Text, Places>,
) -> Bool {
  every speaker_id: Text {
    after.get(speaker_id)?.capacity == before.get(speaker_id)?.capacity and every id: Text {
      holds(after, speaker_id, id)
        == (holds(before, speaker_id, id) or any found in matches { found.gives(speaker_id, id) })
    }
  }
}

pub spec fn none_is_overfilled(matches: [Match], places: Map<Text, Places>) -> Bool {
  every found in matches {
    if found.speaker_id is some(id) {
      places.get(id) is some(theirs) and theirs.learners.size <= theirs.capacity
    }
  }
}

// A wish only goes unmet if each of its speakers is full, and gave no free place after that.
pub spec fn none_is_passed_over(
  matches: [Match],
  before: Map<Text, Places>,
  after: Map<Text, Places>,
) -> Bool {
  every at, unmet in matches {
    if unmet.speaker_id is none {
      every speaker_id in unmet.wish.speaker_ids {
        not has_room(after, speaker_id, unmet.wish.learner_id) and every id: Text {
          if holds(after, speaker_id, id) and not holds(before, speaker_id, id) {
            any i in 0..at { matches[i].gives(speaker_id, id) }
          }
        }
      }
    }
  }
}

// A speaker whom the learner already has needs no new place for them. After that, the one with the
// most free places spreads the load. It doesn't look ahead, so it can take a place that was a later
// wish's only one.
fn best_speaker(wish: Wish, places: Map<Text, Places>) -> Text? {
  claim if result is some(id) {
    wish.speaker_ids.has(id) and has_room(places, id, wish.learner_id)
  }

  claim if result is none {
    every id in wish.speaker_ids { not has_room(places, id, wish.learner_id) }
  }

  wish.speaker_ids
    .filter(id => has_room(places, id, wish.learner_id))
    .max_by(id => (holds(places, id, wish.learner_id), places.get(id)?.free() else 0))
}

fn has_room(places: Map<Text, Places>, speaker_id: Str, learner_id: Str) -> Bool {
  places.get(speaker_id) is some(theirs) and theirs.has_room_for(learner_id)
}

fn holds(places: Map<Text, Places>, speaker_id: Str, learner_id: Str) -> Bool {
  places.get(speaker_id) is some(theirs) and theirs.learners.has(learner_id)
}
