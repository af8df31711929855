import test_tabs { css }
import server/scenarios { TestClient, anonymous, kill, start, wait }
import server/two_worlds
import ../share/stages { Stage }
import ./community { Member, Paired, add_learner, after_acceptance, day, go_to, invited, pair_of }
import ./main { play }
import ./people
import ./suggestions

with scenarios

fn lessons_of(client: TestClient, pairing_id: Str) -> List<Text> {
  client.send(Server.lessons.of_pairing(pairing_id)).lessons.map(it => "{it.day}: {it.minutes}")
}

test "either of a pair records a lesson, once for each day from the acceptance to today" {
  play(() => {
    Paired { archive, ann, bo, id, .. } = after_acceptance()
    go_to("2027-03-10")
    bo.record_lesson(id, "2027-03-10", minutes: 90)
    ann.record_lesson(id, "2027-03-01", minutes: 45)
    for member in [copy ann, copy bo] {
      expect member.record_lesson(id, "2027-03-10") fails e
        and e.message.contains("already recorded")
      expect member.record_lesson(id, "2027-02-28") fails e and e.message.contains("before the day")
      expect member.record_lesson(id, "2027-03-11") fails e and e.message.contains("hasn't come")
    }

    kill()
    start([])
    for client in [ann.client, bo.client, archive.coordinator] {
      expect lessons_of(client, id) == ["2027-03-10: 90", "2027-03-01: 45"]
    }
  })
}

test "a lesson is 5 to 600 whole minutes" {
  play(() => {
    Paired { bo, id, .. } = after_acceptance()
    go_to("2027-03-10")
    minutes = each("4", "5", "30.5", "600", "601")
    reply = bo.client.post(
      "/_calls/lessons/record",
      "\{\"pairing_id\": \"{id}\", \"day\": \"2027-03-02\", \"minutes\": {minutes}}",
    )

    fits = minutes == "5" or minutes == "600"
    expect reply.status() == if fits { 200 } else { 400 }
    expect lessons_of(bo.client, id).size == if fits { 1 } else { 0 }
  })
}

test "either of a pair removes any lesson, unless it has changed since they were shown it" {
  play(() => {
    Paired { ann, bo, id, .. } = after_acceptance()
    go_to("2027-03-10")
    for on in ["2027-03-02", "2027-03-03"] { bo.record_lesson(id, on) }
    ann.remove_lesson(id, "2027-03-02")
    ann.record_lesson(id, "2027-03-02", minutes: 75)
    expect bo.remove_lesson(id, "2027-03-02") fails e and e.kind is :invalid
    expect lessons_of(bo.client, id) == ["2027-03-03: 60", "2027-03-02: 75"]
    for member in [bo, copy ann] { member.remove_lesson(id, "2027-03-02", minutes: 75) }
    expect lessons_of(ann.client, id) == ["2027-03-03: 60"]
  })
}

test "a coordinator or an admin changes no lesson, and another learner can't even see them" {
  play(() => {
    Paired { archive, boats, ann, bo, id } = after_acceptance(places: 2)
    go_to("2027-03-10")
    bo.record_lesson(id, "2027-03-10")
    for client in [invited("cora", :coordinator).0, copy archive.coordinator] {
      staff = Member { ..bo, client }
      expect staff.record_lesson(id, "2027-03-09") fails e and e.kind is :forbidden
      expect staff.remove_lesson(id, "2027-03-10") fails e and e.kind is :forbidden
      expect lessons_of(staff.client, id) == ["2027-03-10: 60"]
    }

    cy = add_learner("cy", [boats])
    waiting = archive.introduce(boats, ann, cy)
    expect cy.record_lesson(waiting, "2027-03-10") fails e and e.kind is :forbidden
    expect cy.record_lesson(id, "2027-03-09") fails e and e.kind is :not_found
    expect cy.remove_lesson(id, "2027-03-10") fails e and e.kind is :not_found
    expect lessons_of(cy.client, id) fails e and e.kind is :not_found
    expect lessons_of(cy.client, waiting).is_empty()
  })
}

test "lessons stay, unchangeable, however the pairing ends" {
  play(() => {
    Paired { archive, boats, ann, bo, id } = after_acceptance()
    go_to("2027-03-10")
    bo.record_lesson(id, "2027-03-10")
    match each(Stage.ready, :stopped, :left, :withdrawn, :departed) {
      :ready => ann.take_step(id, :declare_ready)
      :stopped => ann.take_step(id, :stop)
      :left => bo.take_step(id, :leave)
      :withdrawn => ann.withdraw(boats, open_pairings: 1)
      else => archive.coordinator.send(Server.people.record_death(ann.id))
    }

    expect bo.record_lesson(id, "2027-03-09") fails e and e.kind is :forbidden
    expect bo.remove_lesson(id, "2027-03-10") fails e and e.kind is :forbidden
    expect lessons_of(bo.client, id) == ["2027-03-10: 60"]
  })
}

test "the day of acceptance and today are those of the archive's time zone" {
  play(() => {
    Paired { bo, id, .. } = after_acceptance()
    go_to("2027-03-10")

    // There, 09:00 UTC is 23:00 on the day before.
    start(["TIME_ZONE=Pacific/Honolulu"])
    bo.record_lesson(id, "2027-02-28")
    expect bo.record_lesson(id, "2027-03-10") fails e and e.kind is :invalid
    go_to("2027-03-10", at: "10:00")
    bo.record_lesson(id, "2027-03-10")
  })
}

test "no other member can tell when a pair's lessons were, or how long" {
  set_time_limit(5m)
  two_worlds.run(play, worlds => {
    Paired { archive, boats, ann, id, .. } = after_acceptance(places: 2)
    go_to("2027-03-10")
    (cy, eve) = (add_learner("cy", [boats]), archive.add_speaker("eve", [boats]))
    other = archive.coordinator.send(Server.suggestions.follow(pair_of(boats, ann, cy)))
    ann.take_step(other, :accept)
    _ = worlds.secretly_either(
      owner: ann.client,
      outsiders: [copy cy.client, copy eve.client, anonymous()],
      () => ann.client.post_call(Server.lessons.record(id, day("2027-03-02"), 30)),
      () => ann.client.post_call(Server.lessons.record(id, day("2027-03-09"), 45)),
    )
  })
}

// ## Through the page

test "the pair and a coordinator see the lessons, newest first, with their total time"
    with test_tabs {
  play(() => {
    Paired { archive, ann, bo, id, .. } = after_acceptance()
    go_to("2027-03-10")
    (learner, speaker) =
      (bo.client.open_tab("/pairings/{id}"), ann.client.open_tab("/pairings/{id}"))
    expect learner.is_visible("No lessons recorded") and learner.value("Day") == "2027-03-10"
    learner.type("Minutes", "90")
    learner.click("Record the lesson")
    for (on, minutes, refusal) in [
      ("2027-03-10", "45", "A lesson is already recorded for that day."),
      ("2027-03-01", "601", "Enter a whole number of minutes, from 5 to 600."),
    ] {
      speaker.type("Day", on)
      speaker.type("Minutes", minutes)
      speaker.click("Record the lesson")
      expect speaker.is_visible(refusal)
    }

    speaker.type("Minutes", "45")
    speaker.click("Record the lesson")
    office = archive.coordinator.open_tab("/pairings")
    expect office.texts(css("tbody td"))[6..] == ["Mar 10, 2027", "2 hours 15 minutes"]
    office.click("Boats")
    for is_ready in [false, true] {
      if is_ready { ann.take_step(id, :declare_ready) }
      for i, tab in [copy learner, copy speaker, copy office] {
        tab.reload()
        expect tab.texts(css("[aria-label=Lessons] :is(div, .muted)"))
          == ["Mar 10, 2027", "1 hour 30 minutes", "Mar 1, 2027", "45 minutes"]
        expect tab.is_visible("2 hours 15 minutes in all")
        expect tab.count(css(".lessons button")) == if is_ready or i == 2 { 0 } else { 3 }
      }
    }
  })
}

test "a speaker removes their learner's lesson, and a lost reply records one only once"
    with test_tabs {
  play(() => {
    Paired { ann, bo, id, .. } = after_acceptance()
    go_to("2027-03-10")
    bo.record_lesson(id, "2027-03-09", minutes: 30)
    tab = ann.client.open_tab("/pairings/{id}")
    tab.click("Remove the lesson of Mar 9, 2027")
    tab.click("Remove")
    tab.type("Minutes", "60")
    tab.set_network(:lost_reply(1))
    tab.click("Record the lesson")
    wait(45s)
    expect tab.is_visible("1 hour in all") and not tab.has_text(css("main"), "already")
  })
}
