// A coordinator presses a button, and someone else's change reaches the server first. The press has
// to work if the screen would still show the same thing, and otherwise change nothing.
import test_tabs
import server/scenarios { wait }
import ./community { Archive, add_learner, open_archive, pair_of }
import ./main { play }
import ./records { Departure }
import ./suggestions { suggested }
import ./learning
import ./pairings
import ./people
import ./progress
import ./teaching

with scenarios, test_tabs

type PairNews =
  | set_aside
  | introduced
  | taken_back
  | declined
  | left
  | stopped
  | waiting_for_another
  | learning_from_another
  | paused
  | withdrawn
  | resting
  | unticked
  | died

test "a suggestion is only introduced if it would still be suggested" {
  set_time_limit(2m)
  news = each(PairNews.all)
  play(() => {
    archive = open_archive()
    (office, boats) = (copy archive.coordinator, archive.add_subject("Boats"))
    (ann, bo) = (archive.add_speaker("ann", [boats], places: 2), add_learner("bo", [boats]))
    eve = archive.add_speaker("eve", [boats])
    tab = office.open_tab("/suggestions")
    tab.set_network(:late_request(2s))
    tab.click("Introduce bo to ann for Boats")
    match news {
      :set_aside => office.send(Server.suggestions.set_aside(pair_of(boats, ann, bo)))
      :introduced => _ = archive.introduce(boats, ann, bo)
      :taken_back =>
        office.send(Server.progress.take_step(archive.introduce(boats, ann, bo), :cancel))
      :declined => ann.take_step(archive.introduce(boats, ann, bo), :decline)
      :left => bo.take_step(archive.introduce(boats, ann, bo), :leave)
      :stopped => ann.take_step(archive.begin_lessons(boats, ann, bo), :stop)
      :waiting_for_another => _ = archive.introduce(boats, eve, bo)
      :learning_from_another => _ = archive.begin_lessons(boats, eve, bo)
      :paused => ann.client.send(Server.teaching.set_open(boats, false))
      :withdrawn => ann.withdraw(boats)
      :resting => ann.set_places(0)
      :unticked => bo.client.send(Server.learning.set_interest(boats, false))
      :died => office.send(Server.people.record_death(ann.id))
    }

    is_still_suggested = suggested(archive).has("Boats: ann and bo")
    before = office.send(Server.pairings.all()).size
    wait(10s)
    expect office.send(Server.pairings.all()).size
      == before + if is_still_suggested { 1 } else { 0 }
  })
}

fn record(archive: Archive, id: Str, departure: Departure) {
  archive.coordinator.send(match departure {
    :left => Server.people.record_leaving(id)
    :died => Server.people.record_death(id)
  })
}

test "Restore only undoes the leaving or the death that was shown" {
  (shown, since) = (each(Departure.all), each(Departure.all))
  play(() => {
    archive = open_archive()
    (office, bo) = (copy archive.coordinator, add_learner("bo", []))
    record(archive, bo.id, shown)
    tab = office.open_tab("/people")
    tab.click("Change bo@example.com")
    tab.set_network(:late_request(2s))
    tab.click("Restore")
    archive.restore(bo)
    record(archive, bo.id, since)
    wait(10s)
    listed = office.send(Server.people.list()).first_where(it => it.id == bo.id) else never
    expect listed.departure == if since == shown { none } else { some(since) }
  })
}
