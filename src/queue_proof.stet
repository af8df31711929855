// Shows that the heap in `matching.assign` serves each wish once, and always the one with the
// lowest rank. None of this runs.
import ./matching { Match, Turn, Wish, is_before }
import ./matching_terms { rank_after, suggested_for }

// Each line has all of one subject's wishes.
pub spec fn are_lines(lines: [List<Wish>]) -> Bool {
  (every line in lines { is_line(line) }) and every a, first in lines {
    every b, second in lines {
      every wish in first {
        every other in second { (wish.subject_id == other.subject_id) == (a == b) }
      }
    }
  }
}

// They're different people's, oldest first, and agree about their subject.
pub spec fn is_line(wishes: [Wish]) -> Bool {
  every j, later in wishes {
    every i in 0..j {
      wishes[i].learner_id != later.learner_id
        and wishes[i].ticked_at <= later.ticked_at
        and wishes[i].number == later.number
        and wishes[i].rarity == later.rarity
    }
  }
}

pub spec fn is_served(matches: [Match], wish: Wish) -> Bool {
  any found in matches {
    found.wish.subject_id == wish.subject_id and found.wish.learner_id == wish.learner_id
  }
}

// Each line that isn't finished has one turn, at its first wish that hasn't been served.
pub spec fn are_turns(turns: [Turn], lines: [List<Wish>], matches: [Match]) -> Bool {
  opaque

  turns.all_distinct(turn => turn.line)
    and (every turn in turns { is_turn(turn, lines, matches) })
    and every line, wishes in lines {
      every at, wish in wishes {
        is_served(matches, wish) == not any turn in turns { turn.line == line and turn.at <= at }
      }
    }
}

spec fn is_turn(turn: Turn, lines: [List<Wish>], matches: [Match]) -> Bool {
  turn.line < lines.size
    and turn.at < lines[turn.line].size
    and turn.suggested == suggested_for(matches, lines[turn.line][turn.at].subject_id)
    and turn.rank == rank_after(matches, lines[turn.line][turn.at])
}

// It has the lowest rank of the wishes that haven't been served.
pub spec fn is_next(lines: [List<Wish>], earlier: [Match], wish: Wish) -> Bool {
  opaque

  (any line in lines { line.has(wish) }) and not is_served(earlier, wish) and every line in lines {
    every other in line {
      is_served(earlier, other) or rank_after(earlier, wish) <= rank_after(earlier, other)
    }
  }
}

pub proof fn first_is_next(turns: [Turn], lines: [List<Wish>], matches: [Match], first: Turn) {
  require are_lines(lines), are_turns(turns, lines, matches)
  require turns.has(first), every turn in turns { not is_before(turn, first) }
  claim first.line < lines.size and first.at < lines[first.line].size
  claim is_next(lines, matches, lines[first.line][first.at])

  prove every turn in turns {
    every at in turn.at..lines[turn.line].size {
      first.rank <= rank_after(matches, lines[turn.line][at])
    }
  }
}

// `others` are the turns without the one that was served, and `after` adds its line's next.
pub proof fn moves_on(
  before: [Turn],
  others: [Turn],
  after: [Turn],
  lines: [List<Wish>],
  matches: [Match],
  turn: Turn,
  found: Match,
  next: Turn?,
) {
  require are_lines(lines), are_turns(before, lines, matches)
  require is_permutation(before, others + [turn])
  require turn.line < lines.size and lines[turn.line].get(turn.at) == some(found.wish)
  require if turn.at + 1 < lines[turn.line].size {
    next is some(moved)
      and moved.line == turn.line
      and moved.at == turn.at + 1
      and moved.suggested == turn.suggested + (if found.speaker_id is none { 0 } else { 1 })
      and moved.rank == lines[turn.line][moved.at].rank(moved.suggested)
      and is_permutation(after, others + [moved])
  } else {
    identical(after, others)
  }

  claim are_turns(after, lines, matches + [found])

  prove (others + [turn]).all_distinct(it => it.line)
  prove every other in others { other.line != turn.line and is_turn(other, lines, matches) }
  prove every other in others { is_turn(other, lines, matches + [found]) }
  prove every line, wishes in lines {
    every at, wish in wishes {
      is_served(matches + [found], wish)
        == (is_served(matches, wish) or (line == turn.line and at == turn.at))
    }
  }
}

pub proof fn ends_in_order(lines: [List<Wish>], matches: [Match]) {
  require are_turns([], lines, matches)
  require every i, found in matches { is_next(lines, matches[..i], found.wish) }
  claim matching_terms.serves_each_once(matches, lines)
  claim matching_terms.are_in_order(matches)

  prove every j, later in matches {
    every i in 0..j {
      not is_served(matches[..i + 1], later.wish) and not is_served(matches[..i], later.wish)
    }
  }
}
