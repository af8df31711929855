import test_tabs { css }
import server/scenarios { becomes_true, kill, start, wait }
import ../share/stages { Step }
import ./community {
  Archive, Paired, add_learner, after_acceptance, after_introduction, counts, follow_ups, go_to,
  open_archive, pair_of, suggested,
}
import ./main { play }
import ./suggestions { Holdup }
import ./notebook
import ./pairings
import ./progress
import ./subjects

with scenarios

fn learners_on(archive: Archive, subject_id: Str, on: Str, at: Str = "09:00") -> Int {
  go_to(on, at: at)
  counts(archive.again(), subject_id).1
}

test "a learner with no lessons stops counting on the 60th day, but keeps their place" {
  play(() => {
    Paired { archive, boats, ann, bo, id } = after_acceptance()
    cy = add_learner("cy", [boats])
    go_to("2027-04-20")
    bo.again().client.send(Server.notebook.add(id, "Lieen", "Net"))
    expect learners_on(archive, boats, "2027-04-29", at: "23:58") == 1
    expect follow_ups(archive.again()).is_empty()
    is_off_overnight = each(false, true)
    if is_off_overnight { kill() }
    go_to("2027-04-30", at: "00:00")
    if is_off_overnight { start([]) }

    later = archive.again()
    office = later.coordinator
    expect counts(later, boats) == (1, 0) and office.send(Server.subjects.one(boats)).hopefuls == 1
    expect follow_ups(later) == ["ann and bo: quiet since 2027-04-30"]
    board = office.send(Server.suggestions.board())
    expect board.suggestions.is_empty()
    expect board.unmatched.map(it => (it.learner.name[..], it.holdup)) == [("cy", Holdup.no_place)]
    expect later.introduce(boats, ann, cy) fails e
      and e.message == "That speaker has no free place."
    expect office.send(Server.progress.take_step(id, each(Step.all))) fails e
      and e.kind is :forbidden
  })
}

test "only a recent lesson makes a quiet pairing's learner count again" {
  play(() => {
    paired = after_acceptance()
    go_to("2027-04-30")
    (archive, ann, bo) = (paired.archive.again(), paired.ann.again(), paired.bo.again())
    Paired { boats, id, .. } = paired
    bo.record_lesson(id, "2027-03-01")
    expect counts(archive, boats) == (1, 0)
    bo.record_lesson(id, "2027-03-02")
    expect counts(archive, boats) == (1, 1) and follow_ups(archive).is_empty()
    go_to("2027-05-01")
    expect counts(archive, boats) == (1, 0)
    expect follow_ups(archive) == ["ann and bo: quiet since 2027-05-01"]
    bo.record_lesson(id, "2027-05-01")
    expect counts(archive, boats) == (1, 1)
    ann.remove_lesson(id, "2027-05-01")
    expect counts(archive, boats) == (1, 0)
    ann.take_step(id, :declare_ready)
    expect counts(archive, boats) == (2, 0) and follow_ups(archive).is_empty()
  })
}

test "the days are counted from the acceptance and not the introduction, in the archive's zone" {
  play(() => {
    start(["TIME_ZONE=Europe/London"])
    Paired { archive, boats, ann, id, .. } = after_introduction()
    go_to("2027-03-11", at: "23:30")
    ann.take_step(id, :accept)

    // The clocks have gone forward since, so 10 May begins an hour before it does in UTC.
    expect learners_on(archive, boats, "2027-05-09", at: "22:58") == 1
    expect learners_on(archive, boats, "2027-05-09", at: "23:00") == 0
  })
}

test "ten years later, a quiet pairing is still open and allows every step" {
  play(() => {
    Paired { archive, boats, ann, bo, id } = after_acceptance()
    _ = add_learner("cy", [boats])
    go_to("2037-03-01")
    expect suggested(archive.again()).is_empty()
    bo.again().client.send(Server.notebook.add(id, "Lieen", "Net"))
    step = each(Step.declare_ready, :stop, :leave)
    member = if step is :leave { bo.again() } else { ann.again() }
    expect member.client.send(Server.pairings.one(id)).stage is :learning
    member.take_step(id, step)
    expect member.client.send(Server.pairings.one(id)).stage == step.leads_to
  })
}

test "a learner with two teachers counts until both pairings are quiet, and gets no third" {
  play(() => {
    Paired { archive, boats, bo, .. } = after_acceptance()
    (eve, gus) = (archive.add_speaker("eve", [boats]), archive.add_speaker("gus", [boats]))
    with_eve = archive.begin_lessons(boats, eve, bo)
    go_to("2027-03-10")
    eve.record_lesson(with_eve, "2027-03-10")
    quiet: [Text] = ["ann and bo: quiet since 2027-04-30", "eve and bo: quiet since 2027-05-09"]
    for (on, learners, quiet_count) in [
      ("2027-04-29", 1, 0), ("2027-04-30", 1, 1), ("2027-05-08", 1, 1), ("2027-05-09", 0, 2),
    ] {
      go_to(on)
      later = archive.again()
      expect counts(later, boats) == (3, learners) and suggested(later).is_empty()
      expect follow_ups(later) == quiet[..quiet_count]
      expect later.coordinator.send(Server.suggestions.follow(pair_of(boats, gus, bo))) fails e
        and e.kind is :invalid
    }
  })
}

test "a free place goes to the subject whose learner has gone quiet" {
  play(() => {
    archive = open_archive()
    (nets, songs) = (archive.add_subject("Nets"), archive.add_subject("Songs"))
    ann = archive.add_speaker("ann", [nets, songs], places: 3)
    _ = archive.begin_lessons(nets, ann, add_learner("bo", [nets]))
    di = add_learner("di", [songs])
    id = archive.begin_lessons(songs, ann, di)
    go_to("2027-03-10")
    di.record_lesson(id, "2027-03-10")
    _ = (add_learner("cy", [songs]), add_learner("flo", [nets]))
    go_to("2027-04-29")
    expect suggested(archive.again()) == ["Songs: ann and cy"]
    go_to("2027-04-30")
    expect suggested(archive.again()) == ["Nets: ann and flo"]
  })
}

// ## Through the page

test "a pairing is marked as quiet on every screen that shows its stage" with test_tabs {
  play(() => {
    Paired { archive, boats, ann, bo, id } = after_acceptance()
    for (on, stage, voices, level) in [
      ("2027-04-29", "Learning", "1 teacher, 1 learner", "Few voices"),
      ("2027-04-30", "Quiet", "1 teacher, 0 learners", "Last voice"),
    ] {
      go_to(on)
      learner = bo.again().client.open_tab("/learn", browser: "bo {on}")
      speaker = ann.again().client.open_tab("/teach", browser: "ann {on}")
      office = archive.again().coordinator.open_tab("/pairings", browser: "admin {on}")
      expect learner.texts(css("[aria-label='Your teachers'] .badge")) == [stage]
      expect speaker.texts(css("[aria-label='Your learners'] .badge")) == [stage]
      for search in ["Learning", "Quiet"] {
        office.type(css("input[type=search]"), search)
        wait(1s)
        expect office.count(css("tbody .badge", text: stage)) == if search == stage { 1 } else { 0 }
      }

      for tab in [learner, speaker, office] {
        tab.visit("/pairings/{id}")
        expect tab.is_visible("Quiet") == (stage == "Quiet")
        expect tab.has_text(css("main"), "records a recent lesson") == (stage == "Quiet")
        expect tab.has_text(css("main"), "for the last 60 days") == (stage == "Quiet")
        tab.visit("/subjects/{boats}")
        expect tab.is_visible(voices) and tab.is_visible(level)
        tab.close()
      }
    }
  })
}

test "a page that's left open shows a pairing go quiet at midnight, until a lesson is recorded"
    with test_tabs {
  play(() => {
    start(["TIME_ZONE=Europe/London"])
    Paired { bo, id, .. } = after_acceptance()
    go_to("2027-04-29", at: "22:58")
    tab = bo.again().client.open_tab("/pairings/{id}")
    wait(1m)
    expect not tab.is_visible("Quiet")
    expect becomes_true(2m, () => tab.is_visible("Quiet"))
    expect tab.value("Day") == "2027-04-30"
    tab.type("Minutes", "30")
    tab.click("Record the lesson")
    expect not tab.is_visible("Quiet")
  })
}

test "a subject's page lists each learner once, as current, quiet, waiting or hoping"
    with test_tabs {
  play(() => {
    Paired { archive, boats, ann, .. } = after_acceptance(places: 3)
    cy = add_learner("cy", [boats])
    eve = archive.add_speaker("eve", [boats], places: 4)
    (di, flo) = (add_learner("di", [boats]), add_learner("flo", [boats]))
    _ = (archive.begin_lessons(boats, ann, di), archive.introduce(boats, eve, cy))

    // Flo teaches it now, so her quiet pairing with Ann doesn't list her as a learner.
    _ = archive.begin_lessons(boats, ann, flo)
    eve.take_step(archive.begin_lessons(boats, eve, flo), :declare_ready)
    go_to("2027-03-10")
    _ = (archive.begin_lessons(boats, eve, di), add_learner("gus", [boats]))
    go_to("2027-04-30")
    office = archive.again().coordinator.open_tab("/subjects/{boats}")
    expect office.texts(css(".learners :is(h3, strong, .line)")) == [
      "Current", "di", "Learning from eve (eve@example.com)", "Quiet with ann (ann@example.com)",
      "Quiet", "bo", "Quiet with ann (ann@example.com)",
      "Waiting", "cy", "Waiting for eve (eve@example.com)",
      "Hoping", "gus",
    ]

    office.type("Speaker", "eve@example.com (eve), 2 free")
    office.type("Learner", "bo@example.com (bo)")
    office.click("Introduce")
    expect office.texts(css("[aria-label='Quiet learners'] .line"))
      == ["Quiet with ann (ann@example.com)", "Waiting for eve (eve@example.com)"]
  })
}
