import test_tabs { css }
import server/scenarios { becomes_true, wait }
import ./community { Paired, add_learner, after_introduction, new_member, open_archive }
import ./main { play }
import ./notebook

with scenarios, test_tabs

test "a speaker accepts a learner and later declares them ready, and the learner sees each step" {
  play(() => {
    Paired { ann, bo, .. } = after_introduction()
    learner = bo.client.open_tab("/learn")
    expect learner.texts(css("[aria-label='Your teachers'] .badge")) == ["Waiting for the speaker"]

    speaker = ann.client.open_tab("/teach")
    expect speaker.has_text(css(".places"), "You have 1 learner,")
    speaker.click("Accept: bo, Boats")
    expect not speaker.is_visible("Waiting for your answer")
    expect becomes_true(15s, () => learner.is_visible("Learning"))
    learner.click("Open Boats with ann")
    expect learner.texts(css("main > header button")) == ["Leave"]
    learner.close()
    speaker.close()

    wait(48h)
    later = ann.client.open_tab("/teach")
    later.click("Open Boats with bo")
    later.click("Declare ready to teach: bo, Boats")
    later.click("Yes")
    expect later.texts(css(".journey strong")) == ["Introduced", "Accepted", "Ready to teach"]
    expect later.texts(css(".journey small")) == ["Mar 1, 2027", "Mar 1, 2027", "Mar 3, 2027"]
    expect bo.client.open_tab("/teach").is_visible("Offer Boats in Manx")
  })
}

test "a speaker whose screen is out of date is told that the learner has left" {
  play(() => {
    Paired { ann, bo, id, .. } = after_introduction()
    tab = ann.client.open_tab("/teach")
    tab.set_network(:late_request(2s))
    tab.click("Accept: bo, Boats")
    bo.take_step(id, :leave)
    expect becomes_true(10s, () => tab.is_visible("The learner has already left this pairing."))
  })
}

test "an acceptance is made once, whatever the network does" {
  play(() => {
    Paired { ann, .. } = after_introduction()
    tab = ann.client.open_tab("/teach")
    tab.set_network(each(:lost_request(1), :lost_reply(1), :repeat(5s)))
    tab.click("Accept: bo, Boats")
    wait(45s)
    expect tab.texts(css("[aria-label='Your learners'] strong")) == ["bo"]
    expect not tab.has_text(css("body"), "already accepted")
  })
}

test "a coordinator sees every pairing and can only take one back, and a stranger sees none" {
  play(() => {
    archive = open_archive()
    (boats, songs) = (archive.add_subject("Boats"), archive.add_subject("Songs"))
    ann = archive.add_speaker("ann", [boats, songs], places: 2)
    id = archive.begin_lessons(boats, ann, add_learner("bo", [boats]))
    _ = archive.introduce(songs, ann, add_learner("cy", [songs]))
    office = archive.coordinator.open_tab("/pairings")
    expect office.texts(css("tbody td")) == [
      "Songs", "Manx", "ann", "cy", "Waiting for the speaker", "Mar 1, 2027", "None", "0 minutes",
      "Boats", "Manx", "ann", "bo", "Learning", "Mar 1, 2027", "None", "0 minutes",
    ]

    office.click("Songs")
    expect office.texts(css("main > header button")) == ["Take back"]
    office.click("Take back: cy, Songs")
    office.click("Yes")
    expect office.texts(css(".journey strong")) == ["Introduced", "Taken back"]
    expect new_member("di").client
      .open_tab("/pairings/{id}")
      .is_visible("That pairing doesn't exist, or isn't yours.")
  })
}

test "a speaker's pairings are each listed once: as waiting, as learning or as past" {
  play(() => {
    archive = open_archive()
    boats = archive.add_subject("Boats")
    ann = archive.add_speaker("ann", [boats], places: 4)
    ids = ["bo", "cy", "di", "ed"].map(name => archive.introduce(boats, ann, add_learner(name, [
      boats,
    ])))
    for id in ids[1..3] { ann.take_step(id, :accept) }
    ann.take_step(ids[2], :declare_ready)
    ann.take_step(ids[3], :decline)

    tab = ann.client.open_tab("/teach")
    tab.click(css("summary"))
    expect tab.texts(css(".request strong")) == ["bo"]
    expect tab.texts(css("[aria-label='Your learners'] strong")) == ["cy"]
    expect tab.texts(css("[aria-label='Past pairings'] :is(strong, .badge)"))
      == ["ed", "Declined", "di", "Ready to teach"]
    expect tab.has_text(css(".places"), "You have 2 learners,")
  })
}

test "a coordinator who teaches has a speaker's steps and notebook in their own pairing" {
  play(() => {
    archive = open_archive()
    boats = archive.add_subject("Boats")
    cora = archive.add_speaker("cora", [boats], role: :coordinator)
    id = archive.introduce(boats, cora, add_learner("bo", [boats]))
    (own, office) =
      (cora.client.open_tab("/pairings/{id}"), archive.coordinator.open_tab("/pairings/{id}"))
    expect own.texts(css("main > header button")) == ["Accept", "Decline"]
    expect cora.take_step(id, :cancel) fails e and e.kind is :forbidden
    expect office.texts(css("main > header button")) == ["Take back"]

    own.click("Accept: bo, Boats")
    own.type("Word or heading", "Skeddan")
    own.click("Add to notebook")
    expect own.texts(css(".notebook h3")) == ["Skeddan"]
    office.reload()
    expect office.is_visible("No lessons recorded") and not office.is_visible("Notebook")
    expect archive.coordinator.send(Server.notebook.open(id)) fails e and e.kind is :forbidden
  })
}
