import test_tabs { css }
import server/scenarios { wait }
import ./community { Paired, add_learner, after_acceptance, new_member, open_archive }
import ./main { play }
import ./speakers

with scenarios

test "a speaker offers a subject, adds another, pauses one and sets their places" with test_tabs {
  play(() => {
    archive = open_archive()
    _ = archive.add_subject("Weaving")
    ann = archive.add_speaker("ann", [])
    tab = ann.client.open_tab("/teach")
    tab.click("Offer Weaving in Manx")
    tab.click("New subject")
    tab.type("Subject", "Boats")
    tab.click("Add subject")
    tab.click("Pause Weaving in Manx")
    expect tab.texts(css("[aria-label='Your subjects'] .title")) == ["Boats", "Weaving"]
    expect tab.texts(css("[aria-label='Your subjects'] .status")) == ["Taking learners", "Paused"]

    tab.type("How many learners can you take at once?", "100")
    tab.click("Save")
    expect tab.is_visible("Choose a number from 0 to 99.")
    tab.type("How many learners can you take at once?", "3")
    tab.click("Save")
    expect ann.client.send(Server.teaching.own()).capacity == 3
  })
}

test "a withdrawal is asked about first, and then can't be undone" with test_tabs {
  play(() => {
    archive = open_archive()
    boats = archive.add_subject("Boats")
    ann = archive.add_speaker("ann", [boats])
    tab = ann.client.open_tab("/teach")
    tab.click("Withdraw Boats in Manx")
    tab.click("Cancel")
    expect tab.is_visible("Taking learners")
    tab.click("Withdraw Boats in Manx")
    tab.click("Withdraw for good")
    expect tab.is_visible("Withdrawn for good: Boats") and not tab.is_visible("Offer Boats in Manx")
    expect ann.client.send(Server.teaching.set_open(boats, each(true, false))) fails e
      and e.message == "You withdrew this subject, and that can't be undone."
  })
}

test "someone who hasn't been confirmed can't offer or withdraw a subject" {
  play(() => {
    archive = open_archive()
    (boats, bo) = (archive.add_subject("Boats"), new_member("bo"))
    bo.client.send(Server.speakers.claim_fluency(archive.language_id))
    expect bo.client.send(Server.teaching.own()).subjects.is_empty()
    expect bo.client.send(Server.teaching.set_open(boats, true)) fails e and e.kind is :forbidden
    expect bo.withdraw(boats) fails e and e.message == "You don't teach that subject."
  })
}

test "a speaker's confirmation stays for as long as they teach in that language" {
  play(() => {
    archive = open_archive()
    boats = archive.add_subject("Boats")
    ann = archive.add_speaker("ann", [boats])
    removal = Server.speakers.remove(archive.language_id, ann.id)
    expect archive.coordinator.send(removal) fails e
      and e.message.contains("only they can withdraw")
    ann.withdraw(boats)
    archive.coordinator.send(removal)
  })
}

test "a speaker who is introduced to someone while being asked about a withdrawal is asked again"
    with test_tabs {
  play(() => {
    Paired { archive, boats, ann, .. } = after_acceptance(places: 2)
    tab = ann.client.open_tab("/teach")
    tab.click("Withdraw Boats in Manx")
    expect tab.has_text(css("dialog"), "This ends your 1 pairing in it.")
    _ = archive.introduce(boats, ann, add_learner("cy", [boats]))
    wait(20s)
    tab.click("Withdraw for good")
    expect tab.is_visible("Taking learners")

    tab.click("Withdraw Boats in Manx")
    expect tab.has_text(css("dialog"), "This ends your 2 pairings in it.")
    tab.click("Withdraw for good")
    expect tab.is_visible("Withdrawn for good: Boats")
  })
}
