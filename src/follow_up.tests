import test_tabs { css }
import server/scenarios { checkpoint, kill, start, wait }
import ./community {
  Archive, Paired, add_learner, after_introduction, follow_ups, go_to, invited, open_archive,
}
import ./main { play }
import ./people
import ./profiles { Details }
import ./attention

with scenarios

test "an introduction is listed from its 14th day, and a death until someone has been told" {
  play(() => {
    archive = open_archive()
    (boats, nets) = (archive.add_subject("Boats"), archive.add_subject("Nets"))
    (ann, eve) = (archive.add_speaker("ann", [nets]), archive.add_speaker("eve", [boats]))
    _ = archive.add_speaker("gus", [boats])
    (bo, cy) = (add_learner("bo", [boats]), add_learner("cy", [nets]))
    colleague = Archive { ..archive, coordinator: invited("cora", :coordinator).0 }
    id = archive.introduce(boats, eve, bo)
    go_to("2027-03-02")
    _ = archive.introduce(nets, ann, cy)
    wait(1m)
    since = checkpoint()
    go_to("2027-03-14", at: "23:59")
    expect follow_ups(archive).is_empty()
    go_to("2027-03-15", at: "00:00")
    expect follow_ups(archive) == ["eve and bo: unanswered since 2027-03-15"]
    go_to("2027-03-16")
    cys: Text = "ann and cy: unanswered since 2027-03-16"
    expect follow_ups(archive) == [cys, "eve and bo: unanswered since 2027-03-15"]
    wait(1m)
    expect since.outgoing_calls("MAIL").is_empty()

    eve.take_step(id, :accept)
    expect follow_ups(archive) == [cys]
    telling =
      Server.follow_up.mark_told(Seen.of(News { pairing_id: id, speaker: :died, learner: none }))
    expect archive.coordinator.send(telling) fails e
      and e.message.contains("wasn't ended by a death")
    archive.coordinator.send(Server.people.record_death(eve.id))

    // Boats is now as rare as Nets, and Bo was introduced first.
    expect follow_ups(archive) == ["eve and bo: someone_to_tell since 2027-03-16", cys]
    for member in [ann, bo, cy] {
      expect member.client.send(Server.follow_up.list()) fails e and e.kind is :forbidden
      expect member.client.send(telling) fails e and e.kind is :forbidden
      expect member.client.send(Server.attention.own()).follow_ups == 0
    }

    colleague.coordinator.send(telling)
    expect follow_ups(archive) == [cys]
    kill()
    start([])
    expect follow_ups(archive) == [cys] and follow_ups(colleague) == [cys]
    archive.coordinator.send(telling)
  })
}

test "an ended pairing is only listed while one of its two is here to be told" {
  play(() => {
    Paired { archive, ann, bo, .. } = after_introduction()
    expected: List<Text> = ["ann and bo: someone_to_tell since 2027-03-01"]
    archive.coordinator.send(Server.people.record_leaving(bo.id))
    expect follow_ups(archive) == expected
    archive.coordinator.send(Server.people.record_death(ann.id))
    expect follow_ups(archive).is_empty()
    for member in [bo, ann] {
      archive.restore(member)
      expect follow_ups(archive) == expected
    }
  })
}

test "of two subjects with as many people, the one with fewer teachers is listed first" {
  play(() => {
    archive = open_archive()
    (boats, nets) = (archive.add_subject("Boats"), archive.add_subject("Nets"))
    ann = archive.add_speaker("ann", [boats, nets], places: 3)
    _ = archive.add_speaker("eve", [boats])
    _ = archive.introduce(boats, ann, add_learner("bo", [boats]))
    _ = archive.introduce(nets, ann, add_learner("cy", [nets]))
    _ = archive.begin_lessons(nets, ann, add_learner("di", [nets]))
    go_to("2027-03-20")
    expect follow_ups(archive)
      == ["ann and cy: unanswered since 2027-03-15", "ann and bo: unanswered since 2027-03-15"]
  })
}

// ## Through the page

test "each entry says why it's there and how to reach the two, and links to its pairing"
    with test_tabs {
  play(() => {
    archive = open_archive()
    nets = archive.add_subject("Nets")
    ann = archive.add_speaker("ann", [nets], places: 3)
    [bo, cy, di] = ["bo", "cy", "di"].map(name => add_learner(name, [nets])) else never
    _ = ann.client.send(ann.profile_change(Details { name: "ann", about: "", contact: "The pier" }))
    _ = bo.client.send(bo.profile_change(Details { name: "bo", about: "", contact: "The mill" }))
    id = archive.begin_lessons(nets, ann, bo)
    _ = (archive.introduce(nets, ann, cy), archive.introduce(nets, ann, di))
    first = archive.coordinator.open_tab("/follow-up", browser: "march")
    expect first.is_visible("Nobody to follow up just now")
    expect first.has_text(css(".empty"), "has no answer for 14 days")
    first.close()

    go_to("2027-05-02")
    office = archive.again().coordinator
    office.send(Server.people.record_leaving(di.id))
    tab = office.open_tab("/")
    tab.click(css("nav a[href='/follow-up']"))
    expect tab.texts(css("nav [aria-current] .count")) == ["3"]
    expect tab.texts(css(".follow-up :is(.badge, .why)")) == [
      "Quiet",
      "No lesson is recorded for the last 60 days. Listed since Apr 30, 2027.",
      "Unanswered",
      "The speaker hasn't answered an introduction made on Mar 1, 2027. Listed since Mar 15, 2027.",
      "Someone to tell",
      "A death or a leaving ended this pairing, and nobody was emailed. Listed since May 2, 2027.",
    ]
    expect tab.texts(css(".person :is(strong, .address, small, .contact)")) == [
      "ann", "ann@example.com", "Speaker", "The pier", "bo", "bo@example.com", "Learner",
      "The mill",
      "ann", "ann@example.com", "Speaker", "The pier", "cy", "cy@example.com", "Learner",
      "ann", "ann@example.com", "Speaker", "The pier", "di", "di@example.com",
      "Learner, who has left",
    ]
    expect tab.texts(css("main button")) == ["Told them"]

    // The news changes just as the button is pressed.
    tab.set_network(:late_request(2s))
    tab.click("Told them: Nets, ann and di")
    office.send(Server.people.record_death(di.id))
    wait(10s)
    tab.set_network(:ok)
    expect tab.is_visible("Learner, who has died")
    tab.click("Told them: Nets, ann and di")
    expect tab.texts(css("nav [aria-current] .count")) == ["2"]
    tab.click("Open the pairing: Nets, ann and bo")
    expect tab.address() == "/pairings/{id}" and tab.count(css("main button")) == 0
    expect not bo.again().client.open_tab("/").has_text(css("nav"), "Follow up")
  })
}
