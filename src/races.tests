// Two people act at the same moment. Whichever is first, the outcome has to be one that the rules
// allow, and each has to be told what really happened.
import calls { Seen }
import tasks
import server/scenarios { Reply, checkpoint }
import ../share/stages { Stage }
import ./community {
  Archive, Split, Ticked, add_learner, after_tick, counts, day, mail_to, open_archive, open_split,
  pair_of,
}
import ./main { play }
import ./profiles { Details }
import ./teaching { Commitment }
import ./account
import ./introductions
import ./learning
import ./lessons
import ./notebook
import ./pairings
import ./people
import ./progress
import ./subjects
import ./suggestions

with scenarios

// Returns whether each call succeeded. A refusal mustn't be a broken rule's 500.
fn race(first: concurrent fn() -> Reply, second: concurrent fn() -> Reply) -> (Bool, Bool) {
  replies =
    simulate(only: [], () => tasks.map_index(2, i => if i == 0 { first() } else { second() }))
  expect replies.all(reply => reply.status() < 500)
  (replies[0].status() == 200, replies[1].status() == 200)
}

fn stages(archive: Archive) -> List<Stage> {
  archive.coordinator.send(Server.pairings.all()).map(it => it.stage)
}

type Retreat = withdrawal | unticking

test "if one of a pair backs out just as they're introduced, only one of those happens" {
  play(() => {
    Ticked { archive, boats, ann, bo } = after_tick()
    retreat = each(Retreat.withdrawal, :unticking)
    seen = Seen.of(Commitment { subject_id: boats, open_pairings: 0 })
    (is_introduced, has_backed_out) = race(
      () => archive.coordinator.post_call(Server.introductions.introduce(pair_of(boats, ann, bo))),
      () => match retreat {
        :withdrawal => ann.client.post_call(Server.teaching.withdraw(seen))
        :unticking => bo.client.post_call(Server.learning.set_interest(boats, false))
      },
    )

    expect is_introduced != has_backed_out
    expect stages(archive).size == if is_introduced { 1 } else { 0 }
  })
}

test "if a death is recorded just as a pair is introduced, no pairing is left open" {
  play(() => {
    Ticked { archive, boats, ann, bo } = after_tick()
    office = archive.coordinator
    gone_id = each(copy ann.id, copy bo.id)
    (is_introduced, is_recorded) = race(
      () => office.post_call(Server.introductions.introduce(pair_of(boats, ann, bo))),
      () => office.post_call(Server.people.record_death(gone_id)),
    )

    expect is_recorded
    expect stages(archive) == if is_introduced { [Stage.departed][..] } else { [] }
  })
}

test "if two speakers declare one learner ready at once, that makes one new teacher" {
  play(() => {
    Ticked { archive, boats, ann, bo } = after_tick()
    eve = archive.add_speaker("eve", [boats])
    (first, second) = (archive.begin_lessons(boats, ann, bo), archive.begin_lessons(boats, eve, bo))
    outcome = race(
      () => ann.client.post_call(Server.progress.take_step(first, :declare_ready)),
      () => eve.client.post_call(Server.progress.take_step(second, :declare_ready)),
    )

    expect outcome == (true, true) and counts(archive, boats) == (3, 0)
  })
}

test "if a learner changes their name just as they're introduced, the speaker is mailed the one that stays" {
  play(() => {
    archive = open_archive()
    boats = archive.add_subject("Boats")
    (ann, mal) = (archive.add_speaker("ann", [boats]), add_learner("mal", [boats]))
    renaming = mal.profile_change(Details { name: "Bo", about: "", contact: "" })
    since = checkpoint()
    (is_introduced, is_renamed) = race(
      () => archive.coordinator.post_call(Server.introductions.introduce(pair_of(boats, ann, mal))),
      () => mal.client.post_call(renaming),
    )

    name = if is_renamed { "Bo" } else { "mal" }
    expect is_introduced and mal.client.send(Server.account.my_name()) == name
    expect mail_to("ann", since) is [letter] and letter.starts_with("{name} would like to learn")
  })
}

type Rival = cutting | suggestion | note

test "if someone cuts ties just as the pair is acted on, only what came first gets through" {
  play(() => {
    archive = open_archive()
    (boats, songs) = (archive.add_subject("Boats"), archive.add_subject("Songs"))
    (ann, bo) = (archive.add_speaker("ann", [boats, songs]), add_learner("bo", [boats, songs]))
    id = archive.begin_lessons(boats, ann, bo)
    ann.take_step(id, :declare_ready)
    rival = each(Rival.all)
    cutting = Server.progress.stop_keeping_in_touch(id)
    (has_cut, has_acted) = race(
      () => ann.client.post_call(cutting),
      () => match rival {
        :cutting => bo.client.post_call(cutting)
        :suggestion =>
          archive.coordinator.post_call(Server.suggestions.follow(pair_of(songs, ann, bo)))
        :note => bo.client.post_call(Server.notebook.add(id, "Baatey", "Boat"))
      },
    )

    expect if rival is :note { has_cut } else { has_cut != has_acted }
    book = ann.client.send(Server.notebook.open(id))
    expect book.may_write == (rival is :suggestion and has_acted)
    expect book.notes.size == if rival is :note and has_acted { 1 } else { 0 }
  })
}

test "if a lesson is recorded just as the other records it or ends the pairing, it's saved at most once" {
  play(() => {
    Ticked { archive, boats, ann, bo } = after_tick()
    (id, today) = (archive.begin_lessons(boats, ann, bo), day("2027-03-01"))
    is_ending = each(true, false)
    (is_recorded, has_acted) = race(
      () => bo.client.post_call(Server.lessons.record(id, today, 30)),
      () => if is_ending {
        ann.client.post_call(Server.progress.take_step(id, :declare_ready))
      } else {
        ann.client.post_call(Server.lessons.record(id, today, 45))
      },
    )

    expect has_acted == (is_ending or not is_recorded)
    expected: List<Int> = if is_recorded { [30] } else if is_ending { [] } else { [45] }
    expect bo.client.send(Server.lessons.of_pairing(id)).lessons.map(it => Int(it.minutes))
      == expected
  })
}

test "if a learner is introduced for two subjects at once, they only get as many as their limit" {
  play(() => {
    archive = open_archive()
    (boats, songs) = (archive.add_subject("Boats"), archive.add_subject("Songs"))
    (ann, bo) = (archive.add_speaker("ann", [boats, songs]), add_learner("bo", [boats, songs]))
    bo.set_limit(1)
    (has_boats, has_songs) = race(
      () => archive.coordinator.post_call(Server.introductions.introduce(pair_of(boats, ann, bo))),
      () => archive.coordinator.post_call(Server.suggestions.follow(pair_of(songs, ann, bo))),
    )

    expect has_boats != has_songs and stages(archive) == [Stage.waiting]
  })
}

test "if two coordinators press the same suggestion at once, only the first press counts" {
  play(() => {
    Ticked { archive, boats, ann, bo } = after_tick()
    (office, pair) = (archive.coordinator, pair_of(boats, ann, bo))
    (is_introduced, is_set_aside) = race(
      () => office.post_call(Server.suggestions.follow(pair)),
      () => office.post_call(Server.suggestions.set_aside(pair)),
    )

    expect is_introduced != is_set_aside
    expect stages(archive).is_empty() == is_set_aside
    expect office.send(Server.suggestions.board()).set_aside.is_empty() == is_introduced
  })
}

type Move = opposite_merge | tick | introduction | withdrawal | lesson

test "what's done to a duplicate just as it's merged either moves with it or is refused" {
  play(() => {
    Split { archive, terms, words } = open_split()
    (ann, bo) = (archive.add_speaker("ann", [terms, words], places: 2), add_learner("bo", [words]))
    (cy, di) = (add_learner("cy", [words]), add_learner("di", []))
    (office, id) = (archive.coordinator, archive.begin_lessons(words, ann, bo))
    (merging, opposite) = (archive.merge_call(words, terms), archive.merge_call(terms, words))
    seen = Seen.of(Commitment { subject_id: words, open_pairings: 1 })
    move = each(Move.all)
    (is_merged, has_acted) = race(
      () => office.post_call(merging),
      () => match move {
        :opposite_merge => office.post_call(opposite)
        :tick => di.client.post_call(Server.learning.set_interest(words, true))
        :introduction => office.post_call(Server.introductions.introduce(pair_of(words, ann, cy)))
        :withdrawal => ann.client.post_call(Server.teaching.withdraw(seen))
        :lesson => bo.client.post_call(Server.lessons.record(id, day("2027-03-01"), 30))
      },
    )

    (left, paired) = (office.send(Server.subjects.list()), office.send(Server.pairings.all()))
    expect left.size == if move is :withdrawal and has_acted { 2 } else { 1 }
    expect paired.all(it => it.subject_id == if is_merged { terms } else { words })
    expect match move {
      :opposite_merge | :withdrawal => is_merged != has_acted
      :tick => is_merged and left[0].hopefuls == if has_acted { 2 } else { 1 }
      :introduction => is_merged and paired.size == if has_acted { 2 } else { 1 }
      :lesson => is_merged and has_acted and paired[0].total_minutes == 30
    }
  })
}
