import test_tabs { css }
import server/scenarios { anonymous, becomes_true }
import server/two_worlds
import ./account { sign_in_by_form }
import ./community {
  Paired, add_learner, after_acceptance, after_introduction, invite_and_delete, pair_of,
}
import ./main { play }
import ./people

with scenarios

test "a pair write in their notebook, and each can remove only their own notes" with test_tabs {
  play(() => {
    Paired { ann, bo, id, .. } = after_acceptance()
    tab = bo.client.open_tab("/pairings/{id}")
    expect tab.is_visible("Nothing written yet")
    tab.type("Word or heading", "Skeddan")
    tab.type("Meaning or note", "Herring")
    tab.click("Add to notebook")
    ann.client.send(Server.notebook.add(id, "Baatey", "Boat"))
    expect becomes_true(15s, () => tab.texts(css(".notebook h3")) == ["Baatey", "Skeddan"])
    expect tab.texts(css(".notebook li small")) == ["ann · Mar 1, 2027", "bo · Mar 1, 2027"]

    anns_note = bo.client.send(Server.notebook.open(id)).notes[0].id
    expect not tab.is_visible("Remove Baatey")
    expect bo.client.send(Server.notebook.remove(id, anns_note)) fails e
      and e.message == "You can only remove your own notes."
    tab.click("Remove Skeddan")
    tab.click("Remove")
    expect tab.texts(css(".notebook h3")) == ["Baatey"]
  })
}

test "a notebook opens when the speaker accepts, and the learner keeps it after they've died" {
  play(() => {
    Paired { archive, ann, bo, id, .. } = after_introduction()
    writing = Server.notebook.add(id, "Baatey", "Boat")
    expect bo.client.send(writing) fails e and e.kind is :invalid
    ann.take_step(id, :accept)
    ann.client.send(writing)
    expect archive.coordinator.send(writing) fails e and e.kind is :forbidden

    archive.coordinator.send(Server.people.record_death(ann.id))
    kept = bo.client.send(Server.notebook.open(id))
    expect kept.notes.size == 1 and not kept.may_write
    expect bo.client.send(writing) fails e and e.kind is :invalid
  })
}

// "ò" takes two bytes.
test "a note's heading can have 200 characters and its text 5,000, but no more" with test_tabs {
  (heading, text, refusal): (Int, Int, Str?) = each(
    (200, 5_000, none),
    (201, 5_000, some("Enter a word or a heading, of up to 200 characters.")),
    (200, 5_001, some("Keep a note to 5,000 characters.")),
  )

  play(() => {
    Paired { bo, id, .. } = after_acceptance()
    tab = bo.client.open_tab("/pairings/{id}")
    tab.type("Word or heading", "ò".repeat(heading))
    tab.paste("Meaning or note", "ò".repeat(text))
    tab.click("Add to notebook")
    saved = bo.client.send(Server.notebook.open(id)).notes
    if refusal is some(message) {
      expect tab.is_visible(message) and saved.is_empty()
    } else {
      expect saved is [it] and it.phrase == "ò".repeat(200) and it.text == "ò".repeat(5_000)
    }
  })
}

test "a half-written note is hidden when its session ends, and is back after signing in"
    with test_tabs {
  play(() => {
    Paired { bo, id, .. } = after_acceptance()
    tab = bo.client.open_tab("/pairings/{id}")
    tab.type("Word or heading", "Skeddan")
    elsewhere = bo.again().client.open_tab("/account", browser: "phone")
    elsewhere.type("Current password", "a-password")
    elsewhere.type("New password", "another-password")
    elsewhere.click("Change password")
    expect becomes_true(20s, () => tab.is_visible("Your session has ended."))
    expect not tab.is_visible("Notebook") and not tab.is_visible("Word or heading")

    sign_in_by_form(tab, "bo", "another-password")
    expect tab.is_visible("Notebook") and tab.value("Word or heading") == "Skeddan"
  })
}

test "one of a pair can keep 2,000 notes but no more, which leaves the other free to write" {
  set_time_limit(2m)
  play(() => {
    Paired { ann, bo, id, .. } = after_acceptance()
    writing = Server.notebook.add(id, "Baatey", "Boat")
    for _ in 0..2_000 { bo.client.send(writing) }
    expect bo.client.send(writing) fails e and e.message.contains("2,000 notes")

    ann.client.send(writing)
    notes = ann.client.send(Server.notebook.open(id)).notes
    expect notes.size == 2_001
    bo.client.send(Server.notebook.remove(id, notes[1].id))
    bo.client.send(writing)
  })
}

test "nobody else can tell what's in a notebook, even an admin or the speaker's other learner" {
  set_time_limit(5m)
  two_worlds.run(play, worlds => {
    Paired { archive, boats, ann, id, .. } = after_acceptance(places: 2)
    cy = add_learner("cy", [boats])

    // A coordinator is one of the outsiders, so the test needs examples of their calls to try. Cy's
    // introduction gives it those for a suggestion.
    ann.take_step(archive.press_each_button(pair_of(boats, ann, cy)), :accept)
    _ = worlds.secretly_either(
      owner: ann.client,
      outsiders: [copy archive.coordinator, copy cy.client, anonymous()],
      () => ann.client.post_call(Server.notebook.add(id, "The mark", "North of the rock")),
      () => ann.client.post_call(Server.notebook.add(id, "The mark", "South of the rock")),
    )
    expect archive.coordinator.send(Server.notebook.open(id)) fails e and e.kind is :forbidden
    expect cy.client.send(Server.notebook.open(id)) fails e and e.kind is :not_found

    // This is only an example too. It's the one other call that the test can't make up.
    invite_and_delete(archive.coordinator, "di")
  })
}
