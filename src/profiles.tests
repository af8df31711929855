import test_tabs { css }
import server/scenarios { anonymous, becomes_true }
import server/two_worlds
import ./community { add_learner, open_archive }
import ./main { play }
import ./notebook
import ./pairings

with scenarios

test "a learner sees how to reach a speaker only between being accepted and leaving"
    with test_tabs {
  play(() => {
    archive = open_archive()
    boats = archive.add_subject("Boats")
    (ann, bo) = (archive.add_speaker("ann", [boats]), add_learner("bo", [boats]))
    own = ann.client.open_tab("/account")
    own.type("Name", "Ann Kelly")
    own.type("About you", "I fished for forty years.")
    own.type("How to reach you", "Ring 555 0100.")
    own.click("Save profile")

    id = archive.introduce(boats, ann, bo)
    tab = bo.client.open_tab("/pairings/{id}")
    expect tab.is_visible("Ann Kelly") and tab.is_visible("I fished for forty years.")
    expect tab.count(css(".contact")) == 0 and tab.is_visible("Add that to your profile.")
    ann.take_step(id, :accept)
    expect becomes_true(15s, () => tab.texts(css(".contact")) == ["Ring 555 0100."])
    bo.take_step(id, :leave)
    expect bo.client.send(Server.pairings.one(id)).speaker.contact == ""
    expect archive.coordinator.open_tab("/people").is_visible("Ring 555 0100.")
  })
}

test "no call tells a speaker's contact details to a learner whom they haven't accepted" {
  set_time_limit(5m)
  two_worlds.run(play, worlds => {
    archive = open_archive()
    boats = archive.add_subject("Boats")
    ann = archive.add_speaker("ann", [boats])
    (bo, cy) = (add_learner("bo", [boats]), add_learner("cy", [boats]))
    id = archive.introduce(boats, ann, bo)
    details = Details { name: "ann", about: "", contact: "Ring 555 0100." }
    _ = worlds.secretly_either(
      owner: ann.client,
      outsiders: [copy bo.client, copy cy.client, anonymous()],
      () => ann.client.post_call(ann.profile_change(details)),
      () => ann.client.post_call(ann.profile_change(Details {
        ..details,
        contact: "Ring 555 0199.",
      })),
    )
    _ = bo.client.send(Server.pairings.one(id))

    // Being accepted by another speaker opens nothing of Ann's.
    lessons = archive.begin_lessons(boats, archive.add_speaker("eve", [boats]), cy)
    cy.client.send(Server.notebook.add(lessons, "Baatey", "Boat"))
  })
}
