// Shares the speakers' free places among those who hope to learn, starting with the rarest
// subjects. This works on plain values. wishes.stet finds them in the State.
import ./matching_terms {
  are_filled_by, are_in_order, is_overfull, keeps_limit, none_is_overfilled, none_is_passed_over,
  rank_after, serves_each_once, spares_places, suggested_to,
}
import ./places { Places }
import ./queue_proof { are_lines, are_turns, is_next }
import ./rarity { Rarity }

// One person's wish to learn one subject.
pub data Wish {
  subject_id: Text,
  learner_id: Text,
  rarity: Rarity,
  number: Size,  // the subject's number for sharing places, before anyone is suggested
  ticked_at: Moment,
  allowance: Int,  // the learner's limit less the subjects that they have, before any is suggested
  speaker_ids: List<Text>,  // those whom they could be introduced to, given a place
}

// `speaker_id` is none if the learner was at their limit by its turn, or else if none of the wish's
// speakers had a place left.
pub data Match { wish: Wish, speaker_id: Text?, is_at_limit: Bool }

// The lowest is served first: the subject's number, then its teachers, then when it was ticked.
pub type Rank = (Int, Int, Moment)

// `suggested` is how many people have been suggested for its subject so far.
pub fn Wish.rank(self, suggested: Int) -> Rank {
  (@number + suggested, @rarity.teachers, @ticked_at)
}

// The wish at the front of a line, which is `lines[line][at]`.
pub data Turn { rank: Rank, line: Size, at: Size, suggested: Size }

pub fn is_before(first: Turn, second: Turn) -> Bool {
  (first.rank, first.line) < (second.rank, second.line)
}

// Each line has one subject's wishes, in the order that they were ticked. Returns a Match for each
// wish, in the order that they were served, and fills the places that it gives.
pub fn assign(lines: [List<Wish>], edit places: Map<Text, Places>) -> List<Match> {
  proved require are_lines(lines)
  claim serves_each_once(result, lines)
  claim every found in result {
    if found.speaker_id is some(id) { found.wish.speaker_ids.has(id) }
  }

  claim are_in_order(result)
  claim are_filled_by(result, old places, places)
  claim none_is_overfilled(result, places)
  claim none_is_passed_over(result, places)
  claim every i, found in result { spares_places(old places, result[..i], found) }
  claim every i, found in result { keeps_limit(result[..i], found) }

  // A suggestion only changes its own subject's number, so the other lines keep their turns.
  var turns = first_turns(lines), matches = List<Match>()
  var suggested = Map<Text, Int>()  // how many subjects, by learner
  while not turns.is_empty() {
    invariant is_heap(turns.items(), is_before) and are_turns(turns.items(), lines, matches)
    invariant every i, found in matches { is_next(lines, matches[..i], found.wish) }
    invariant every i, found in matches { spares_places(old places, matches[..i], found) }
    invariant every i, found in matches { keeps_limit(matches[..i], found) }
    invariant every id: Text { (suggested.get(id) else 0) == suggested_to(matches, id) }
    invariant every found in matches {
      if found.speaker_id is some(id) { found.wish.speaker_ids.has(id) }
    }

    invariant are_filled_by(matches, old places, places)
    invariant none_is_overfilled(matches, places)
    invariant none_is_passed_over(matches, places)
    invariant every id: Text { is_overfull(places, id) == is_overfull(old places, id) }

    spec waiting = turns.items()
    turn = turns.pop(is_before) else never
    spec others = turns.items()
    proof queue_proof.first_is_next(waiting, lines, matches, turn)

    found = serve(lines[turn.line][turn.at], edit places, edit suggested)
    next = next_turn(lines, turn, found)
    if next is some(moved) { turns.push(moved, is_before) }
    proof queue_proof.moves_on(waiting, others, turns.items(), lines, matches, turn, found, next)
    matches.push(found)
  }

  proof queue_proof.ends_in_order(lines, matches)
  matches
}

fn first_turns(lines: [List<Wish>]) -> Heap<Turn> {
  claim is_heap(result.items(), is_before) and are_turns(result.items(), lines, [])

  var turns = List<Turn>()
  for line, wishes in lines {
    invariant every turn in turns { turn.line < line }
    invariant turns.all_distinct(turn => turn.line)
    invariant every i in 0..line {
      lines[i].is_empty() or any turn in turns { turn.line == i }
    }

    invariant every turn in turns {
      turn.at == 0
        and turn.suggested == 0
        and lines[turn.line].first() is some(first)
        and turn.rank == rank_after([], first)
    }

    first = wishes.first() else continue
    turns.push(Turn { rank: first.rank(0), line, at: 0, suggested: 0 })
  }

  Heap.of(turns, is_before)
}

// Returns none at the end of the line. A wish that got no teacher adds nothing to its subject.
fn next_turn(lines: [List<Wish>], turn: Turn, found: Match) -> Turn? {
  next = try lines[turn.line].get(turn.at + 1)
  suggested = turn.suggested + if found.speaker_id is none { 0 } else { 1 }
  Turn { ..turn, rank: next.rank(suggested), at: turn.at + 1, suggested }
}

fn serve(wish: Wish, edit places: Map<Text, Places>, edit suggested: Map<Text, Int>) -> Match {
  so_far = suggested.get(wish.learner_id) else 0
  if so_far >= wish.allowance { return Match { wish, speaker_id: none, is_at_limit: true } }

  speaker_id = best_speaker(wish, places)
  if speaker_id is some(id) and edit places.get(id) is some(theirs) {
    theirs.learners.add(wish.learner_id)
    suggested[wish.learner_id] = so_far + 1
  }

  Match { wish, speaker_id, is_at_limit: false }
}

// A speaker whom the learner already has needs no new place for them. After that, the one with the
// most free places spreads the load. It doesn't look ahead, so it can take a place that was a later
// wish's only one.
fn best_speaker(wish: Wish, places: Map<Text, Places>) -> Text? {
  claim if result is some(id) {
    wish.speaker_ids.has(id) and has_room(places, id, wish.learner_id)
  }

  claim if result is none {
    every id in wish.speaker_ids { not has_room(places, id, wish.learner_id) }
  }

  claim if result is some(id) and not holds(places, id, wish.learner_id) {
    every other in wish.speaker_ids {
      not (holds(places, other, wish.learner_id) and has_room(places, other, wish.learner_id))
    }
  }

  wish.speaker_ids
    .filter(id => has_room(places, id, wish.learner_id))
    .max_by(id => (holds(places, id, wish.learner_id), places.get(id)?.free() else 0))
}

pub fn has_room(places: Map<Text, Places>, speaker_id: Str, learner_id: Str) -> Bool {
  places.get(speaker_id) is some(theirs) and theirs.has_room_for(learner_id)
}

pub fn holds(places: Map<Text, Places>, speaker_id: Str, learner_id: Str) -> Bool {
  places.get(speaker_id) is some(theirs) and theirs.learners.has(learner_id)
}
