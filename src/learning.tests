import test_tabs { css }
import server/scenarios { wait }
import ./community { add_learner, new_member, open_archive }
import ./main { play }

with scenarios

test "a learner finds a subject, ticks it and unticks it" with test_tabs {
  play(() => {
    archive = open_archive()
    _ = (archive.add_subject("Boats"), archive.add_subject("Weaving"))
    tab = new_member("bo").client.open_tab("/learn")
    tab.type("Search", "weav")
    expect tab.texts(css(".choice strong")) == ["Weaving"]
    tab.click("Weaving in Manx")
    tab.visit("/learn")
    expect tab.is_checked("Weaving in Manx") and not tab.is_checked("Boats in Manx")
    tab.click("Weaving in Manx")
    tab.reload()
    expect not tab.is_checked("Weaving in Manx")
  })
}

test "a tick shows at once, and goes back if it can't be saved" with test_tabs {
  play(() => {
    _ = open_archive().add_subject("Boats")
    tab = new_member("bo").client.open_tab("/learn")
    tab.set_network(:offline)
    tab.click("Boats in Manx")
    expect tab.is_checked("Boats in Manx")
    wait(1m)
    expect not tab.is_checked("Boats in Manx")
  })
}

test "a teacher can't tick their own subject, and nobody can tick one that isn't there" {
  play(() => {
    archive = open_archive()
    (boats, weaving) = (archive.add_subject("Boats"), archive.add_subject("Weaving"))
    ann = archive.add_speaker("ann", [boats]).client
    expect ann.send(Server.learning.choices()).map(it => it.subject.id) == [weaving]
    expect ann.send(Server.learning.set_interest(boats, true)) fails e and e.kind is :invalid
    expect ann.send(Server.learning.set_interest("nothing", true)) fails e and e.kind is :not_found
  })
}

test "a learner ticks a second subject from its page, and is suggested the speaker whom they have"
    with test_tabs {
  play(() => {
    archive = open_archive()
    (nets, boats) = (archive.add_subject("Nets"), archive.add_subject("Boats"))
    (ann, bo) = (archive.add_speaker("ann", [nets, boats]), add_learner("bo", [nets]))
    _ = archive.begin_lessons(nets, ann, bo)
    tab = bo.client.open_tab("/subjects/{boats}")
    tab.click("I'd like to learn this")
    expect tab.value("Search") == "Boats" and tab.texts(css(".choice strong")) == ["Boats"]
    expect not tab.is_checked("Boats in Manx")
    tab.click("Boats in Manx")

    office = archive.coordinator.open_tab("/suggestions")
    speaker = css(".suggested .named:first-child :is(strong, small)")
    expect office.texts(speaker) == ["ann", "Speaker, already paired with them"]
    ann.set_places(2)
    office.reload()
    expect office.texts(speaker) == ["ann", "Speaker, with 1 free place"]
  })
}
