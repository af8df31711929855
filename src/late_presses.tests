// A coordinator presses a button, and someone else's change reaches the server first. The press has
// to work if the screen would still show the same thing, and otherwise change nothing.
import test_tabs
import server/scenarios { TestClient, checkpoint, wait }
import ./community {
  Archive, Split, Ticked, add_learner, after_tick, counts, have_changed, invited, open_archive,
  open_split, pair_of, suggested,
}
import ./main { play }
import ./records { Capacity, Departure }
import ./suggestions
import ./learning
import ./pairings
import ./people
import ./progress
import ./teaching

with scenarios, test_tabs

type PairNews =
  | set_aside
  | introduced
  | taken_back
  | declined
  | left
  | stopped
  | waiting_for_another
  | learning_from_another
  | paused
  | withdrawn
  | resting
  | unticked
  | died

test "a suggestion is only introduced if it would still be suggested" {
  set_time_limit(2m)
  news = each(PairNews.all)
  play(() => {
    Ticked { archive, boats, ann, bo } = after_tick(places: 2)
    (office, eve) = (copy archive.coordinator, archive.add_speaker("eve", [boats]))
    tab = office.open_tab("/suggestions")
    tab.set_network(:late_request(2s))
    tab.click("Introduce bo to ann for Boats")
    match news {
      :set_aside => office.send(Server.suggestions.set_aside(pair_of(boats, ann, bo)))
      :introduced => _ = archive.introduce(boats, ann, bo)
      :taken_back =>
        office.send(Server.progress.take_step(archive.introduce(boats, ann, bo), :cancel))
      :declined => ann.take_step(archive.introduce(boats, ann, bo), :decline)
      :left => bo.take_step(archive.introduce(boats, ann, bo), :leave)
      :stopped => ann.take_step(archive.begin_lessons(boats, ann, bo), :stop)
      :waiting_for_another => _ = archive.introduce(boats, eve, bo)
      :learning_from_another => _ = archive.begin_lessons(boats, eve, bo)
      :paused => ann.client.send(Server.teaching.set_open(boats, false))
      :withdrawn => ann.withdraw(boats)
      :resting => ann.set_places(0)
      :unticked => bo.client.send(Server.learning.set_interest(boats, false))
      :died => office.send(Server.people.record_death(ann.id))
    }

    is_still_suggested = suggested(archive).has("Boats: ann and bo")
    expect is_still_suggested == (news is :taken_back)
    before = office.send(Server.pairings.all())
    wait(10s)
    after = office.send(Server.pairings.all())
    expect if is_still_suggested { after.size == before.size + 1 } else { after == before }
    expect tab.is_visible(have_changed) != is_still_suggested
  })
}

test "a late Introduce doesn't take a rarer subject's place, and works if there's room for both" {
  places: Capacity = each(1, 2)
  play(() => {
    archive = open_archive()
    (boats, songs) = (archive.add_subject("Boats"), archive.add_subject("Songs"))
    ann = archive.add_speaker("ann", [boats, songs], places: places)
    _ = archive.add_speaker("eve", [boats], places: 0)
    (bo, cy) = (add_learner("bo", [boats]), add_learner("cy", []))
    tab = archive.coordinator.open_tab("/suggestions")
    tab.set_network(:late_request(2s))
    since = checkpoint()
    tab.click("Introduce bo to ann for Boats")
    cy.client.send(Server.learning.set_interest(songs, true))
    wait(10s)

    introduced = if places == 1 { 0 } else { 1 }
    expect archive.coordinator.send(Server.pairings.all()).size == introduced
    expect since.outgoing_calls("MAIL").size == introduced
    expect suggested(archive) == ["Songs: ann and cy"]
    expect tab.is_visible(have_changed) == (places == 1)
    if places == 1 { _ = archive.introduce(boats, ann, bo) }
  })
}

test "after a merge, Introduce is refused on the old screen and works on the new one" {
  play(() => {
    Split { archive, terms, words } = open_split()
    songs = archive.add_subject("Songs")
    ann = archive.add_speaker("ann", [terms, songs])
    _ = archive.add_speaker("eve", [words], places: 0)
    _ = (add_learner("bo", [terms]), add_learner("cy", [songs]))
    tab = archive.coordinator.open_tab("/suggestions")
    tab.set_network(:late_request(2s))
    tab.click("Introduce bo to ann for Fishing terms")
    archive.merge(words, terms)
    tab.set_network(:ok)
    wait(10s)
    expect tab.is_visible(have_changed)
    tab.click("Introduce cy to ann for Songs")
    expect ann.client.send(Server.pairings.as_speaker()).map(it => it.learner.name) == ["cy"]
  })
}

test "Set aside is refused for a pair who have just been introduced" {
  play(() => {
    Ticked { archive, boats, ann, bo } = after_tick()
    tab = archive.coordinator.open_tab("/suggestions")
    tab.set_network(:late_request(2s))
    tab.click("Set aside bo to ann for Boats")
    _ = archive.coordinator.send(Server.suggestions.follow(pair_of(boats, ann, bo)))
    wait(10s)
    expect archive.coordinator.send(Server.suggestions.board()).set_aside.is_empty()
    expect tab.is_visible(have_changed)
  })
}

fn record(staff: TestClient, id: Str, departure: Departure) {
  staff.send(match departure {
    :left => Server.people.record_leaving(id)
    :died => Server.people.record_death(id)
  })
}

test "Restore only undoes the leaving or the death that was shown" {
  (shown, since) = (each(Departure.all), each(Departure.all))

  // A death can be recorded straight over a leaving, but not the other way round.
  is_restored_first = since is :left or each(true, false)
  play(() => {
    Ticked { archive, boats, ann, .. } = after_tick()
    colleague = Archive { ..archive, coordinator: invited("cora", :coordinator).0 }
    record(colleague.coordinator, ann.id, shown)
    tab = archive.coordinator.open_tab("/people")
    tab.click("Change ann@example.com")
    tab.set_network(:late_request(2s))
    tab.click("Restore")
    if is_restored_first { colleague.restore(ann) }
    record(colleague.coordinator, ann.id, since)
    wait(10s)
    listed =
      archive.coordinator.send(Server.people.list()).first_where(it => it.id == ann.id) else never
    expect listed.departure == if since == shown { none } else { some(since) }
    expect counts(archive, boats) == if since == shown { (1, 0) } else { (0, 0) }
  })
}
