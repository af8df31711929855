import test_tabs { css }
import server/scenarios { kill, start }
import ../share/stages { Step }
import ./community {
  Paired, Ticked, add_learner, after_introduction, after_tick, open_archive, pair_of, suggested,
}
import ./main { play }
import ./speakers
import ./teaching
import ./learning
import ./pairings

with scenarios

test "a speaker's only place is suggested for the subject that only they can teach" {
  play(() => {
    archive = open_archive()
    (boats, tides) = (archive.add_subject("Boats"), archive.add_subject("Tides"))
    _ = archive.add_speaker("ann", [boats, tides])
    eve = archive.add_speaker("eve", [boats], places: 0)
    _ = (add_learner("bo", [boats]), add_learner("cy", [tides]))
    expect suggested(archive) == ["Tides: ann and cy"]
    eve.set_places(1)
    expect suggested(archive) == ["Tides: ann and cy", "Boats: eve and bo"]
  })
}

test "a withdrawn subject is never suggested for that speaker again, even after a restart" {
  play(() => {
    Ticked { archive, boats, ann, .. } = after_tick()
    expect suggested(archive) == ["Boats: ann and bo"]
    ann.withdraw(boats)
    kill()
    start([])

    // Being confirmed afresh doesn't bring it back, and nor does asking to learn it.
    archive.coordinator.send(Server.speakers.remove(archive.language_id, ann.id))
    archive.coordinator.send(Server.speakers.confirm(archive.language_id, ann.id))
    expect ann.client.send(Server.teaching.set_open(boats, true)) fails _
    expect ann.client.send(Server.learning.set_interest(boats, true)) fails _
    expect suggested(archive).is_empty()
    _ = archive.add_speaker("eve", [boats], places: 2)
    expect suggested(archive) == ["Boats: eve and bo"]
  })
}

test "a withdrawn subject isn't suggested again by giving its name to another" {
  play(() => {
    archive = open_archive()
    (boats, tides) = (archive.add_subject("Boats"), archive.add_subject("Tides"))
    (ann, _) = (archive.add_speaker("ann", [boats, tides]), add_learner("bo", [tides]))
    ann.withdraw(boats)
    archive.rename_subject(boats, "Boats (old)")
    expect archive.rename_subject(tides, "Boats") fails e and e.kind is :invalid
    expect suggested(archive) == ["Tides: ann and bo"]
  })
}

test "a paused subject is suggested again once it's offered" {
  play(() => {
    Ticked { archive, boats, ann, .. } = after_tick()
    ann.client.send(Server.teaching.set_open(boats, false))
    expect suggested(archive).is_empty()
    ann.client.send(Server.teaching.set_open(boats, true))
    expect suggested(archive) == ["Boats: ann and bo"]
  })
}

test "two people who have parted aren't suggested again, and the next in line is" {
  play(() => {
    Paired { archive, boats, ann, bo, id } = after_introduction()
    _ = add_learner("cy", [boats])
    expect suggested(archive).is_empty()
    step = each(Step.decline, :stop, :leave)
    if step is :stop { ann.take_step(id, :accept) }
    if step is :leave { bo.take_step(id, step) } else { ann.take_step(id, step) }
    expect suggested(archive) == ["Boats: ann and cy"]
  })
}

test "whoever ticked first is first, even if they tick again, and the order holds as it's followed" {
  play(() => {
    archive = open_archive()
    (boats, tides) = (archive.add_subject("Boats"), archive.add_subject("Tides"))
    ann = archive.add_speaker("ann", [boats, tides], places: 2)
    (late, bo) = (add_learner("al", []), add_learner("bo", [boats]))
    for member in [late, copy bo] {
      member.client.send(Server.learning.set_interest(boats, true))
    }

    _ = add_learner("di", [tides])
    expect suggested(archive) == ["Boats: ann and bo", "Tides: ann and di"]
    _ = archive.introduce(boats, ann, bo)
    expect suggested(archive) == ["Tides: ann and di"]
  })
}

test "someone who can't be suggested doesn't use up their subject's turn" {
  play(() => {
    archive = open_archive()
    (boats, tides) = (archive.add_subject("Boats"), archive.add_subject("Tides"))
    ann = archive.add_speaker("ann", [boats, tides])
    ann.take_step(archive.introduce(boats, ann, add_learner("bo", [boats])), :decline)
    _ = (add_learner("cy", [boats]), add_learner("di", [tides]))
    expect suggested(archive) == ["Boats: ann and cy"]
  })
}

test "the rarest subject doesn't take all of a speaker's places, before or after they're introduced"
    with test_tabs {
  play(() => {
    archive = open_archive()
    (nets, songs) = (archive.add_subject("Nets"), archive.add_subject("Songs"))
    ann = archive.add_speaker("ann", [nets, songs], places: 3)
    archive.add_speaker("eve", [songs]).client.send(Server.teaching.set_open(songs, false))
    (bo, cy) = (add_learner("bo", [nets]), add_learner("cy", [nets]))
    _ = (add_learner("di", [nets]), add_learner("flo", [songs]))
    expect suggested(archive) == ["Nets: ann and bo", "Nets: ann and cy", "Songs: ann and flo"]

    // The screen still goes by the true rarity.
    office = archive.coordinator.open_tab("/suggestions")
    expect office.texts(css(".suggested header :is(h2, .voices small, .badge)")) == [
      "Nets",
      "1 teacher, 0 learners",
      "Last voice",
      "Songs",
      "2 teachers, 0 learners",
      "Few voices",
    ]
    expect office.texts(css("[aria-label='Still hoping'] :is(a, small, .badge)"))
      == ["Nets", "Manx · di (di@example.com)", "No place left"]

    ids = [bo, cy].map(learner => archive.introduce(nets, ann, learner))
    expect suggested(archive) == ["Songs: ann and flo"]
    for id in ids { ann.take_step(id, :accept) }
    expect suggested(archive) == ["Songs: ann and flo"]
  })
}

test "a learner keeps to their own speaker, which leaves another's last place free" {
  play(() => {
    archive = open_archive()
    (boats, nets) = (archive.add_subject("Boats"), archive.add_subject("Nets"))
    (ann, _) = (archive.add_speaker("ann", [boats, nets]), archive.add_speaker("eve", [boats]))
    (bo, _) = (add_learner("bo", [nets, boats]), add_learner("cy", [boats]))
    expect suggested(archive) == ["Nets: ann and bo", "Boats: ann and bo", "Boats: eve and cy"]
    _ = archive.begin_lessons(nets, ann, bo)
    expect suggested(archive) == ["Boats: ann and bo", "Boats: eve and cy"]
  })
}

test "someone who is waiting for a second teacher counts once in their subject's number" {
  play(() => {
    archive = open_archive()
    (boats, tides) = (archive.add_subject("Boats"), archive.add_subject("Tides"))
    (eve, flo) = (archive.add_speaker("eve", [boats]), archive.add_speaker("flo", [boats]))
    _ = (
      archive.add_speaker("gus", [tides], places: 0),
      archive.add_speaker("ida", [tides], places: 0),
    )
    _ = archive.add_speaker("jo", [tides], places: 0)
    _ = archive.add_speaker("ann", [boats, tides])
    bo = add_learner("bo", [boats])
    first = archive.introduce(boats, eve, bo)
    _ = archive.introduce(boats, flo, bo)
    _ = (add_learner("di", [tides]), add_learner("cy", [boats]))

    // Both subjects have four people, and Boats has fewer teachers.
    expect suggested(archive) == ["Boats: ann and cy"]
    eve.take_step(first, :accept)
    expect suggested(archive) == ["Boats: ann and cy"]
  })
}

test "only a coordinator sees the suggestions, or sets one aside" {
  play(() => {
    Ticked { archive, boats, ann, bo } = after_tick()
    pair = pair_of(boats, ann, bo)
    expect ann.client.send(Server.suggestions.board()) fails e and e.kind is :forbidden
    expect bo.client.send(Server.suggestions.set_aside(pair)) fails e and e.kind is :forbidden
    archive.coordinator.send(Server.suggestions.set_aside(pair))
    expect bo.client.send(Server.suggestions.put_back(pair)) fails e and e.kind is :forbidden
    expect suggested(archive).is_empty()
  })
}

// ## Through the page

test "a coordinator sets a pair aside, puts it back and introduces it" with test_tabs {
  play(() => {
    archive = open_archive()
    office = archive.coordinator.open_tab("/suggestions")
    expect office.is_visible("Nobody to suggest just now")
    boats = archive.add_subject("Boats")
    ann = archive.add_speaker("ann", [boats])
    _ = (add_learner("bo", [boats]), add_learner("cy", [boats]))
    office.reload()
    office.click("Set aside bo to ann for Boats")
    expect office.texts(css(".suggested strong")) == ["ann", "cy"]
    expect office.texts(css("[aria-label='Still hoping'] .badge"))
      == ["Paused, declined or set aside"]

    office.click(css("summary"))
    office.click("Put back bo to ann for Boats")
    office.click("Introduce bo to ann for Boats")
    expect ann.client.send(Server.pairings.as_speaker()).map(it => it.learner.name) == ["bo"]
    expect office.is_visible("Nobody to suggest just now")
  })
}

test "the screen has the rarest subject first, and says why the rest are still hoping"
    with test_tabs {
  play(() => {
    archive = open_archive()
    (boats, tides) = (archive.add_subject("Boats"), archive.add_subject("Tides"))
    weaving = archive.add_subject("Weaving")
    _ = archive.add_speaker("ann", [boats, tides], places: 2)
    _ = archive.add_speaker("eve", [boats], places: 0)
    _ = (
      add_learner("bo", [boats, weaving]),
      add_learner("cy", [boats, weaving]),
      add_learner("di", [tides]),
    )

    office = archive.coordinator.open_tab("/suggestions")
    expect office.texts(css(".suggested h2")) == ["Tides", "Boats"]
    expect office.texts(css(".suggested strong")) == ["ann", "di", "ann", "bo"]
    expect office.count(css(".suggested small", text: "Speaker, with 2 free places")) == 2
    expect office.texts(css("[aria-label='Still hoping'] :is(a, small, .badge)")) == [
      "Weaving",
      "Manx · bo (bo@example.com), cy (cy@example.com)",
      "Nobody teaches it",
      "Boats",
      "Manx · cy (cy@example.com)",
      "No place left",
    ]
  })
}
