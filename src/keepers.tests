import test_tabs { css }
import server/scenarios
import ./community { Paired, add_learner, after_acceptance }
import ./main { play }
import ./people
import ./pairings

with scenarios, test_tabs

test "a coordinator sees who teaches a subject, who taught them, and who is learning or hoping" {
  play(() => {
    Paired { archive, boats, ann, id, .. } = after_acceptance()
    eve = archive.add_speaker("eve", [boats], places: 2)
    ann.take_step(id, :declare_ready)
    archive.coordinator.send(Server.people.record_death(ann.id))
    _ = archive.begin_lessons(boats, eve, add_learner("cy", [boats]))
    _ = archive.introduce(boats, eve, add_learner("di", [boats]))

    // Ed's pairing in another subject doesn't belong on this one's screen.
    songs = archive.add_subject("Songs")
    ed = add_learner("ed", [boats, songs])
    _ = archive.introduce(songs, archive.add_speaker("flo", [songs]), ed)

    office = archive.coordinator.open_tab("/subjects/{boats}")
    expect office.texts(css("[aria-label=Teachers] :is(strong, small, .status)")) == [
      "eve", "Fluent speaker", "Taking learners",
      "bo", "Taught by ann (ann@example.com)", "Paused",
      "ann", "Fluent speaker", "Remembered",
    ]
    expect office.texts(css(".learners :is(h3, strong, small)")) == [
      "Current", "cy", "Learning from eve (eve@example.com)",
      "Waiting", "di", "Waiting for eve (eve@example.com)",
      "Hoping", "ed", "Hoping for a teacher",
    ]
    expect office.is_visible("2 teachers, 1 learner")
      and office.is_visible("1 more hoping to learn")

    expect not ed.client.open_tab("/subjects/{boats}").has_text(css("main"), "eve")
    expect ed.client.send(Server.keepers.of_subject(boats)) fails e and e.kind is :forbidden
  })
}

test "a coordinator gives a learner a second teacher by hand, and is told of a mistake" {
  play(() => {
    Paired { archive, boats, .. } = after_acceptance()
    eve = archive.add_speaker("eve", [boats])
    office = archive.coordinator.open_tab("/subjects/{boats}")
    office.type("Speaker", "ann@example.com (ann), 0 free")
    office.type("Learner", "bo@example.com (bo)")
    office.click("Introduce")
    expect office.is_visible("These two are already paired for this subject.")
    office.type("Speaker", "eve@example.com (eve), 1 free")
    office.click("Introduce")
    expect eve.client.send(Server.pairings.as_speaker()).map(it => it.learner.name) == ["bo"]
  })
}
