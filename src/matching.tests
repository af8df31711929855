// Its subject has one teacher, nobody is waiting, and its learner is far from their limit.
fn wish(subject_id: Str, people: Size, learner_id: Str, speaker_ids: [Text], day: u8 = 0) -> Wish {
  Wish {
    subject_id,
    learner_id,
    rarity: Rarity { teachers: 1, learners: people - 1 },
    number: people,
    ticked_at: Moment.epoch() + 24h * Int(day),
    allowance: 99,
    speaker_ids,
  }
}

fn in_lines(wishes: [Wish]) -> List<List<Wish>> {
  Set.of(wishes.map(it => copy it.subject_id))
    .keys()
    .map(id => wishes.filter(it => it.subject_id == id).sorted_by(it => it.ticked_at))
}

// Returns the pairs that are made when the speakers have this many places, and no learners yet.
fn pairs(wishes: [Wish], capacities: [(Text, Int)]) -> List<Text> {
  var free = Map.of(capacities, ((id, capacity)) => (copy id, Places { capacity, learners: Set() }))
  assign(in_lines(wishes), edit free).filter_map(found => {
    some(Text("{found.wish.subject_id}: {try found.speaker_id} and {found.wish.learner_id}"))
  })
}

test "a speaker's last place goes to the rarest subject, whoever asked first" {
  wishes = [wish("songs", 3, "bo", ["ann"]), wish("boats", 2, "cy", ["ann"], day: 4)]
  expect pairs(wishes, [("ann", 1)]) == ["boats: ann and cy"]
}

test "of two subjects with as many people, the one with fewer teachers comes first" {
  songs = Wish { ..wish("songs", 2, "bo", ["ann"]), rarity: Rarity { teachers: 2, learners: 0 } }
  expect pairs([songs, wish("boats", 2, "cy", ["ann"])], [("ann", 1)]) == ["boats: ann and cy"]
}

test "subjects that are equally rare take turns" {
  wishes = [
    wish("boats", 1, "bo", ["ann"]),
    wish("boats", 1, "cy", ["ann"], day: 1),
    wish("songs", 1, "di", ["ann"], day: 2),
  ]
  expect pairs(wishes, [("ann", 2)]) == ["boats: ann and bo", "songs: ann and di"]
}

test "once a subject has caught up with another, the earlier tick comes first" {
  day: u8 = each(1, 3)
  wishes = [
    wish("boats", 1, "bo", ["ann"]),
    wish("boats", 1, "cy", ["ann"], day: 2),
    wish("songs", 2, "di", ["ann"], day: day),
  ]
  second = if day == 1 { "songs: ann and di" } else { "boats: ann and cy" }
  expect pairs(wishes, [("ann", 2)]) == ["boats: ann and bo", second]
}

test "a wish that gets no teacher adds nothing to its subject's number" {
  wishes = [
    wish("boats", 1, "bo", ["eve"]),
    wish("boats", 1, "cy", ["ann"], day: 1),
    wish("songs", 1, "di", ["ann"], day: 2),
  ]
  expect pairs(wishes, [("ann", 1), ("eve", 0)]) == ["boats: ann and cy"]
}

test "a learner goes to the teacher with the most free places" {
  wishes = [wish("boats", 2, "bo", ["ann", "eve"]), wish("songs", 3, "cy", ["ann"])]
  expect pairs(wishes, [("ann", 1), ("eve", 2)]) == ["boats: eve and bo", "songs: ann and cy"]
}

test "one place covers all of a learner's subjects with that speaker" {
  wishes = [wish("boats", 1, "bo", ["ann"]), wish("songs", 2, "bo", ["ann"])]
  expect pairs(wishes, [("ann", 1)]) == ["boats: ann and bo", "songs: ann and bo"]
  expect pairs(wishes, [("ann", 0)]).is_empty() and pairs([], [("ann", 1)]).is_empty()
}

test "a wish at its learner's limit adds nothing to its subject's number, and takes no place" {
  wishes = [
    Wish { ..wish("boats", 1, "bo", ["ann"]), allowance: each(0, -2) },
    wish("boats", 1, "cy", ["ann"], day: 1),
    wish("songs", 1, "di", ["ann"], day: 2),
  ]
  expect pairs(wishes, [("ann", 1)]) == ["boats: ann and cy"]
}

test "a learner's allowance goes to their rarest subjects that get a teacher" {
  wishes = [
    wish("songs", 3, "bo", ["ann"]),
    wish("boats", 2, "bo", ["ann"], day: 1),
    wish("tides", 1, "bo", ["eve"], day: 2),
  ]
  expect pairs(wishes.map(it => Wish { ..it, allowance: 1 }), [("ann", 1), ("eve", 0)])
    == ["boats: ann and bo"]
}

type Few = Int where 0 <= it <= 3
data DrawnWish { subject: Few, learner: Few, day: Few, speakers: List<Few> }

// Nobody can tick a subject twice. `others` is how many learners each subject has.
fn wishes_of(drawn: [DrawnWish], others: [Few; 4]) -> List<Wish> {
  Map.of(drawn, it => ((it.subject, it.learner), copy it)).values().map(it => {
    speaker_ids = it.speakers.map(n => Text("{n}"))
    wish("{it.subject}", others[it.subject] + 1, "{it.learner}", speaker_ids, day: u8(it.day))
  })
}

fn empty_places(capacities: [Few; 4]) -> Map<Text, Places> {
  var free = Map<Text, Places>()
  for n, capacity in capacities { free["{n}"] = Places { capacity, learners: Set() } }
  free
}

test "no speaker is overfilled, and nobody goes without while a commoner subject takes their place" (
  drawn: List<DrawnWish>,
  others: [Few; 4],
  capacities: [Few; 4],
) {
  wishes = wishes_of(drawn, others)
  var free = empty_places(capacities)
  matches = assign(in_lines(wishes), edit free)
  expect matches.size == wishes.size and wishes.all(it => matches.any(found => found.wish == it))

  for n, capacity in capacities {
    var learners = Set<Text>()
    missed = matches.filter(it => it.speaker_id is none and it.wish.speaker_ids.has("{n}"))
    for at, found in matches {
      if found.speaker_id != some(Text("{n}")) or learners.has(found.wish.learner_id) { continue }
      learners.add(found.wish.learner_id)
      for unmet in missed {
        expect number_after(matches[..at], found.wish) <= number_after(matches[..at], unmet.wish)
      }
    }

    expect if missed.is_empty() { learners.size <= capacity } else { learners.size == capacity }
  }
}

fn number_after(earlier: [Match], wanted: Wish) -> Int {
  wanted.number
    + earlier.count(it => it.speaker_id is not none and it.wish.subject_id == wanted.subject_id)
}

test "nobody takes a free place when a speaker whom they already have could teach them" (
  drawn: List<DrawnWish>,
  capacities: [Few; 4],
  held: List<(Few, Few)>,
) {
  var free = empty_places(capacities)
  var holders = Set.of(held.map(((speaker, learner)) => (Text("{speaker}"), Text("{learner}"))))
  for (speaker_id, learner_id) in holders {
    if edit free.get(speaker_id) is some(theirs) { theirs.learners.add(learner_id) }
  }

  overfull = Set.of(free.keys().filter(id => free[id].learners.size > free[id].capacity))
  for found in assign(in_lines(wishes_of(drawn, [0; 4])), edit free) {
    learner_id = found.wish.learner_id
    own = found.wish.speaker_ids.filter(
      id => holders.has((id, learner_id)) and not overfull.has(id)
    )
    expect own.is_empty() or (found.speaker_id is some(id) and own.has(id))
    if found.speaker_id is some(id) { holders.add((id, learner_id)) }
  }
}
