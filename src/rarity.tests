import test_tabs { css }
import server/scenarios
import ./community {
  Archive, Paired, Ticked, add_learner, after_introduction, after_tick, counts, open_archive,
}
import ./main { play }
import ./teaching

with scenarios

test "each person counts once, however many pairings they have" {
  play(() => {
    Ticked { archive, boats, ann, bo } = after_tick(places: 2)
    (eve, cy) = (archive.add_speaker("eve", [boats]), add_learner("cy", [boats]))

    // Ann has two learners, and Bo has two teachers.
    first = archive.begin_lessons(boats, ann, bo)
    _ = (archive.begin_lessons(boats, ann, cy), archive.begin_lessons(boats, eve, bo))
    expect counts(archive, boats) == (2, 2)

    // Bo is now a teacher, and is still learning from Eve.
    ann.take_step(first, :declare_ready)
    expect counts(archive, boats) == (3, 1)
  })
}

test "a learner counts from being accepted until they leave, and a teacher until they withdraw" {
  play(() => {
    Paired { archive, boats, ann, bo, id } = after_introduction()
    expect counts(archive, boats) == (1, 0)
    ann.take_step(id, :accept)
    ann.client.send(Server.teaching.set_open(boats, false))
    expect counts(archive, boats) == (1, 1)
    bo.take_step(id, :leave)
    expect counts(archive, boats) == (1, 0)
    ann.withdraw(boats)
    expect counts(archive, boats) == (0, 0)
  })
}

test "the first screen has the rarest subjects first, with the right figures and dots"
    with test_tabs {
  play(() => {
    archive = open_archive()
    (boats, songs) = (archive.add_subject("Boats"), archive.add_subject("Songs"))
    (tides, _) = (archive.add_subject("Tides"), archive.add_subject("Weaving"))
    ann = archive.add_speaker("ann", [boats, songs, tides])
    _ = archive.add_speaker("eve", [boats])
    bo = add_learner("bo", [songs, tides])
    _ = (archive.begin_lessons(songs, ann, bo), add_learner("cy", [tides]))

    tab = bo.client.open_tab("/")
    expect tab.texts(css("tbody td")) == [
      "Weaving", "Manx", "0", "0 teachers, 0 learners", "No teacher", "0",
      "Tides", "Manx", "1", "1 teacher, 0 learners", "Last voice", "2",
      "Songs", "Manx", "2", "1 teacher, 1 learner", "Few voices", "0",
      "Boats", "Manx", "2", "2 teachers, 0 learners", "Few voices", "0",
    ]
    expect tab.texts(css(".stats dd")) == ["4", "1", "1", "1"]
    expect tab.count(css(".dots .teacher")) == 4 and tab.count(css(".dots .learner")) == 1
    tab.click("Tides")
    expect tab.is_visible("2 more hoping to learn")
  })
}

test "someone who is waiting for an answer isn't counted as hoping, on any screen" with test_tabs {
  play(() => {
    archive = open_archive()
    songs = archive.add_subject("Songs")
    ann = archive.add_speaker("ann", [songs])
    (bo, _) = (add_learner("bo", [songs]), add_learner("cy", [songs]))
    expect_hoping(archive, songs, ["bo", "cy"])
    id = archive.introduce(songs, ann, bo)
    expect_hoping(archive, songs, ["cy"])
    ann.take_step(id, :decline)
    expect_hoping(archive, songs, ["bo", "cy"])
  })
}

// For an archive with one subject.
fn expect_hoping(archive: Archive, subject_id: Str, names: [Text]) {
  tab = archive.coordinator.open_tab("/")
  expect tab.texts(css("tbody td")).last() == "{names.size}"
  tab.visit("/subjects/{subject_id}")
  expect tab.is_visible("{names.size} more hoping to learn")
  expect tab.texts(css("[aria-label='Hoping learners'] strong")) == names
  tab.close()
}

test "a subject has few voices with four people, and is still shared with five" with test_tabs {
  play(() => {
    archive = open_archive()
    boats = archive.add_subject("Boats")
    ann = archive.add_speaker("ann", [boats], places: 4)
    for name in ["bo", "cy", "di"] {
      _ = archive.begin_lessons(boats, ann, add_learner(name, [boats]))
    }

    tab = ann.client.open_tab("/subjects/{boats}")
    expect tab.is_visible("Few voices")
    _ = archive.begin_lessons(boats, ann, add_learner("ed", [boats]))
    tab.reload()
    expect tab.is_visible("Still shared")
  })
}
