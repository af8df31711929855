import test_tabs { css }
import server/scenarios { kill, start }
import ./community {
  Archive, Member, add_learner, go_to, have_changed, open_archive, pair_of, suggested,
}
import ./main { play }
import ./suggestions
import ./teaching
import ./learning

with scenarios

// Ann has two places, and alone teaches three subjects. She and Eve teach Peat, which Eve has
// paused. Bo ticks Peat and then the other three, and then Cy ticks Peat.
data Keen { archive: Archive, three: List<Text>, peat: Text, ann: Member, eve: Member, bo: Member }

fn keen_learner() -> Keen {
  archive = open_archive()
  three: List<Text> = [
    archive.add_subject("Nets"), archive.add_subject("Boats"), archive.add_subject("Songs"),
  ]
  peat = archive.add_subject("Peat")
  (ann, eve) =
    (archive.add_speaker("ann", three + [peat], places: 2), archive.add_speaker("eve", [peat]))
  eve.client.send(Server.teaching.set_open(peat, false))
  bo = add_learner("bo", [peat] + three)
  _ = add_learner("cy", [peat])
  Keen { archive, three, peat, ann, eve, bo }
}

const refusal = "That learner has reached their limit of 3 subjects at once."

test "at or past their limit, a learner can be accepted or get a second teacher, but no further subject" {
  play(() => {
    Keen { archive, three, peat, ann, eve, bo } = keen_learner()
    ids = three.map(id => archive.introduce(id, ann, bo))
    expect archive.introduce(peat, ann, bo) fails e and e.message == refusal
    expect archive.coordinator.send(Server.suggestions.follow(pair_of(peat, ann, bo))) fails e
      and e.message == have_changed
    bo.set_limit(1)
    for id in ids { ann.take_step(id, :accept) }
    eve.client.send(Server.teaching.set_open(three[0], true))
    _ = archive.introduce(three[0], eve, bo)

    bo.set_limit(3)
    go_to("2027-04-30")
    later = archive.again()
    expect later.introduce(peat, ann, bo) fails e and e.message == refusal

    // His two teachers for Nets make one subject.
    bo.again().set_limit(4)
    _ = later.introduce(peat, ann, bo)
  })
}

test "a subject stops counting once its pairing is over, and one that they teach never counts" {
  play(() => {
    Keen { archive, three, peat, ann, bo, .. } = keen_learner()
    bo.set_limit(0)
    expect archive.introduce(peat, ann, bo) fails e and e.message.contains("limit of 0 subjects")
    bo.set_limit(1)
    ann.take_step(archive.begin_lessons(three[0], ann, bo), :declare_ready)
    bo.client.send(Server.teaching.set_open(three[0], true))
    _ = archive.begin_lessons(three[0], bo, add_learner("di", [three[0]]))
    ann.take_step(archive.introduce(three[1], ann, bo), :decline)
    _ = archive.introduce(peat, ann, bo)
    expect archive.introduce(three[2], ann, bo) fails e
      and e.message.contains("limit of 1 subject at")
  })
}

// ## Through the page

test "a learner's limit is three until they choose another, from 0 to 99" with test_tabs {
  play(() => {
    Keen { archive, three, ann, bo, .. } = keen_learner()
    _ = archive.introduce(three[0], ann, bo)
    (tab, field) = (bo.client.open_tab("/learn"), "How many subjects can you study at once?")
    expect tab.value(field) == "3" and tab.has_text(css(".places"), "You have 1 subject,")
    for typed in ["0", "99", "100"] {
      tab.type(field, typed)
      tab.click("Save")
    }

    expect tab.is_visible("Choose a number from 0 to 99.")
    tab.close()
    kill()
    start([])
    expect [bo, ann].map(it => Int(it.client.send(Server.learning.own_load()).limit)) == [99, 3]
  })
}

fn still_hoping(archive: Archive) -> List<Text> {
  archive.coordinator.open_tab("/suggestions")
    .texts(css("[aria-label='Still hoping'] :is(a, bdi, .badge)"))
}

test "a learner is suggested their rarest subjects, up to their limit" with test_tabs {
  play(() => {
    Keen { archive, three, ann, bo, .. } = keen_learner()
    expected: [Text] = [
      "Nets: ann and bo", "Boats: ann and bo", "Songs: ann and bo", "Peat: ann and cy",
    ]
    for introduced in 0..=3 {
      expect suggested(archive) == expected[introduced..]
      expect still_hoping(archive) == ["Peat", "bo", "At their limit"]
      if three.get(introduced) is some(id) { _ = archive.introduce(id, ann, bo) }
    }

    bo.set_limit(4)
    expect suggested(archive) == ["Peat: ann and bo", "Peat: ann and cy"]
  })
}

test "being at their limit takes the place of having no place, but not of having no teacher"
    with test_tabs {
  play(() => {
    archive = open_archive()
    (boats, nets, peat) =
      (archive.add_subject("Boats"), archive.add_subject("Nets"), archive.add_subject("Peat"))
    ann = archive.add_speaker("ann", [nets, peat], places: 0)
    ann.client.send(Server.teaching.set_open(nets, false))
    add_learner("bo", [boats, nets, peat]).set_limit(0)
    expect still_hoping(archive) == [
      "Boats", "bo", "Nobody teaches it",
      "Nets", "bo", "Paused, declined or set aside",
      "Peat", "bo", "At their limit",
    ]
  })
}
