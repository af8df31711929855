import test_tabs { css }
import server/scenarios { anonymous, becomes_true }
import server/two_worlds
import ./community {
  Archive, Member, Paired, Ticked, add_learner, after_introduction, after_tick, open_archive,
}
import ./main { play }
import ./notebook
import ./learning
import ./pairings
import ./progress

with scenarios

test "a learner sees how to reach a speaker only between being accepted and leaving"
    with test_tabs {
  play(() => {
    Ticked { archive, boats, ann, bo } = after_tick()
    own = ann.client.open_tab("/account")
    expect own.has_text(css("label", showing: "About you"), "one of you stops keeping in touch")
    own.type("Name", "Ann Kelly")
    own.type("About you", "I fished for forty years.")
    own.type("How to reach you", "Ring 555 0100.")
    own.click("Save profile")

    id = archive.introduce(boats, ann, bo)
    tab = bo.client.open_tab("/pairings/{id}")
    expect tab.is_visible("Ann Kelly") and tab.is_visible("I fished for forty years.")
    expect tab.count(css(".contact")) == 0 and tab.is_visible("Add that to your profile.")
    ann.take_step(id, :accept)
    expect becomes_true(15s, () => tab.texts(css(".contact")) == ["Ring 555 0100."])
    bo.take_step(id, :leave)
    expect bo.client.send(Server.pairings.one(id)).speaker.contact == ""
    expect archive.coordinator.open_tab("/people").is_visible("Ring 555 0100.")
  })
}

test "no call tells a speaker's contact details to a learner whom they haven't accepted" {
  set_time_limit(5m)
  two_worlds.run(play, worlds => {
    Paired { archive, boats, ann, bo, id } = after_introduction()
    cy = add_learner("cy", [boats])
    details = Details { name: "ann", about: "", contact: "Ring 555 0100." }
    _ = worlds.secretly_either(
      owner: ann.client,
      outsiders: [copy bo.client, copy cy.client, anonymous()],
      () => ann.client.post_call(ann.profile_change(details)),
      () => ann.client.post_call(ann.profile_change(Details {
        ..details,
        contact: "Ring 555 0199.",
      })),
    )
    expect bo.client.send(Server.pairings.one(id)).speaker.contact == ""

    // Being accepted by another speaker opens nothing of Ann's. Cy's note is only an example,
    // without which the test can't make up a call to `notebook.add` for the outsiders to try.
    lessons = archive.begin_lessons(boats, archive.add_speaker("eve", [boats]), cy)
    cy.client.send(Server.notebook.add(lessons, "Baatey", "Boat"))
  })
}

fn write_about(member: Member, about: Description) {
  _ = member.client.send(member.profile_change(Details {
    name: UserName.of(member.name) else never,
    about,
    contact: Description.of("Ring {member.name}.") else never,
  }))
}

const moved = "Moved to Shore Road"

// Ann has moved. Of her learners, only Cy, who is ready, and Flo, who is waiting, should hear of
// it.
data Move { archive: Archive, songs: Text, ann: Member, learners: List<Member>, ids: List<Text> }

fn after_move() -> Move {
  archive = open_archive()
  (boats, songs) = (archive.add_subject("Boats"), archive.add_subject("Songs"))
  ann = archive.add_speaker("ann", [boats, songs], places: 5)
  learners = ["bo", "cy", "di", "eli", "flo"].map(name => add_learner(name, [boats]))
  for it in learners {
    write_about(it, Description.of("About {it.name}") else never)
  }

  ids = learners.map(learner => archive.introduce(boats, ann, learner))
  for at in [0, 1, 3] { ann.take_step(ids[at], :accept) }
  for at in [0, 1] { ann.take_step(ids[at], :declare_ready) }
  ann.take_step(ids[2], :decline)
  learners[3].take_step(ids[3], :leave)
  ann.cut_ties(ids[0])
  write_about(ann, moved)
  Move { archive, songs, ann, learners, ids }
}

test "those who were turned away see a speaker's name, but aren't sent what she writes about herself"
    with test_tabs {
  play(() => {
    Move { archive, ann, learners, ids, .. } = after_move()
    for at, learner in learners {
      is_shared = learner.name == "cy" or learner.name == "flo"
      tab = learner.client.open_tab("/learn")
      tab.visit("/pairings/{ids[at]}")
      expect tab.texts(css(".person strong")) == ["ann", learner.name]
      expect (tab.is_visible(moved), tab.received_text().contains(moved)) == (is_shared, is_shared)
      expect ann.client.open_tab("/pairings/{ids[at]}").is_visible("About {learner.name}")
        == is_shared
      expect archive.coordinator.open_tab("/pairings/{ids[at]}").is_visible(moved)
    }
  })
}

test "a new introduction shows what someone wrote while it's unanswered, but a cut pairing never does"
    with test_tabs {
  play(() => {
    Move { archive, songs, ann, learners, ids } = after_move()
    bo = learners[0]
    bo.client.send(Server.learning.set_interest(songs, true))
    id = archive.introduce(songs, ann, bo)
    (former, latest) =
      (bo.client.open_tab("/pairings/{ids[0]}"), bo.client.open_tab("/pairings/{id}"))
    expect former.texts(css(".person .prose")) == ["About bo", "Ring bo."]
    expect latest.texts(css(".person .prose")) == [moved, "About bo", "Ring bo."]

    archive.coordinator.send(Server.progress.take_step(id, :cancel))
    for tab in [former, latest] {
      tab.reload()
      expect tab.texts(css(".person .prose")) == ["About bo", "Ring bo."]
    }
  })
}

test "a coordinator isn't shown their own former partner's profile on the pairing that was cut"
    with test_tabs {
  play(() => {
    archive = open_archive()
    boats = archive.add_subject("Boats")
    (cora, bo) =
      (archive.add_speaker("cora", [boats], role: :coordinator), add_learner("bo", [boats]))
    write_about(bo, "About bo")
    id = archive.begin_lessons(boats, cora, bo)
    cora.take_step(id, :declare_ready)
    bo.cut_ties(id)

    card = css(".person:last-child :is(strong, .address, .prose)")
    own = cora.client.open_tab("/pairings/{id}")
    expect own.texts(card) == ["bo", "bo@example.com"]
    own.click("People")
    expect own.is_visible("Ring bo.")
    expect archive.coordinator.open_tab("/pairings/{id}").texts(card)
      == ["bo", "bo@example.com", "About bo", "Ring bo."]
  })
}
