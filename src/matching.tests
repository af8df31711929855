fn wish(
  subject_id: Str,
  people: Size,
  learner_id: Str,
  speaker_ids: [Text],
  turn: Int = 0,
) -> Wish {
  Wish {
    subject_id,
    learner_id,
    rarity: Rarity { teachers: 1, learners: people - 1 },
    turn,
    ticked_at: Moment.epoch(),
    speaker_ids,
  }
}

// Returns the pairs that are made when the speakers have this many places, and no learners yet.
fn pairs(wishes: [Wish], capacities: [(Text, Int)]) -> List<Text> {
  var free = Map.of(capacities, ((id, capacity)) => (copy id, Places { capacity, learners: Set() }))
  assign(wishes, edit free).filter_map(found => {
    some(Text("{found.wish.subject_id}: {try found.speaker_id} and {found.wish.learner_id}"))
  })
}

test "a speaker's last place goes to the rarest subject, whoever asked first" {
  wishes = [wish("songs", 3, "bo", ["ann"]), wish("boats", 2, "cy", ["ann"], turn: 4)]
  expect pairs(wishes, [("ann", 1)]) == ["boats: ann and cy"]
}

test "of two subjects with as many people, the one with fewer teachers comes first" {
  songs = Wish { ..wish("songs", 2, "bo", ["ann"]), rarity: Rarity { teachers: 2, learners: 0 } }
  expect pairs([songs, wish("boats", 2, "cy", ["ann"])], [("ann", 1)]) == ["boats: ann and cy"]
}

test "subjects that are equally rare take turns" {
  wishes = [
    wish("boats", 1, "bo", ["ann"]),
    wish("boats", 1, "cy", ["ann"], turn: 1),
    wish("songs", 1, "di", ["ann"]),
  ]
  expect pairs(wishes, [("ann", 2)]) == ["boats: ann and bo", "songs: ann and di"]
}

test "a learner goes to the teacher with the most free places" {
  wishes = [wish("boats", 2, "bo", ["ann", "eve"]), wish("songs", 3, "cy", ["ann"])]
  expect pairs(wishes, [("ann", 1), ("eve", 2)]) == ["boats: eve and bo", "songs: ann and cy"]
}

test "one place covers all of a learner's subjects with that speaker" {
  wishes = [wish("boats", 1, "bo", ["ann"]), wish("songs", 2, "bo", ["ann"])]
  expect pairs(wishes, [("ann", 1)]) == ["boats: ann and bo", "songs: ann and bo"]
  expect pairs(wishes, [("ann", 0)]).is_empty() and pairs([], [("ann", 1)]).is_empty()
}

type Few = Int where 0 <= it <= 3
data DrawnWish { people: Few, learner: Few, turn: Few, speakers: List<Few> }

test "no speaker is overfilled, and nobody goes without while a commoner subject takes their place" (
  drawn: List<DrawnWish>,
  capacities: [Few; 4],
) {
  wishes = drawn.map(
    it => wish("any", it.people + 1, "{it.learner}", it.speakers.map(n => Text("{n}")), it.turn)
  )
  var free = Map<Text, Places>()
  for n, capacity in capacities { free["{n}"] = Places { capacity, learners: Set() } }
  matches = assign(wishes, edit free)

  for n, capacity in capacities {
    theirs = matches.filter(found => found.speaker_id == some(Text("{n}")))
    expect Set.of(theirs.map(found => found.wish.learner_id)).size <= capacity
    for unmet in matches {
      if unmet.speaker_id is not none or not unmet.wish.speaker_ids.has("{n}") { continue }
      as_rare = theirs.filter(found => found.wish.rarity.people() <= unmet.wish.rarity.people())
      expect Set.of(as_rare.map(found => found.wish.learner_id)).size == capacity
    }
  }
}
