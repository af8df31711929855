// Either of a pair can stop keeping in touch, once the learner is ready.
import test_tabs { css }
import server/scenarios { checkpoint, kill, start, wait }
import ../share/stages { Step }
import ./community {
  Archive, Member, add_learner, counts, invited, mail_to, open_archive, pair_of, suggested,
}
import ./main { play }
import ./profiles { Details }
import ./suggestions
import ./keepers
import ./learning
import ./notebook
import ./pairings
import ./progress
import ./speakers
import ./teaching

with scenarios

// Bo is ready in nets, and is learning boats. Ann has written in both notebooks, and so has he.
data Scene {
  archive: Archive,
  ann: Member,
  bo: Member,
  nets: Text,
  boats: Text,
  nets_pairing: Text,
  boats_pairing: Text,
}

fn taught() -> Scene {
  archive = open_archive()
  (nets, boats) = (archive.add_subject("Nets"), archive.add_subject("Boats"))
  (ann, bo) = (archive.add_speaker("ann", [nets, boats]), add_learner("bo", [nets, boats]))
  _ = ann.client.send(ann.profile_change(Details { name: "ann", about: "", contact: "Ring Ann." }))
  _ = bo.client.send(bo.profile_change(Details { name: "bo", about: "", contact: "Ring Bo." }))
  (nets_pairing, boats_pairing) =
    (archive.begin_lessons(nets, ann, bo), archive.begin_lessons(boats, ann, bo))
  for id in [nets_pairing, boats_pairing] {
    for member in [ann, bo] {
      member.client.send(Server.notebook.add(id, "Baatey", "Boat"))
    }
  }

  ann.take_step(nets_pairing, :declare_ready)
  Scene { archive, ann, bo, nets, boats, nets_pairing, boats_pairing }
}

// The speaker's and the learner's, as this member is sent them.
fn contacts(member: Member, pairing_id: Str) -> (Text, Text) {
  shown = member.client.send(Server.pairings.one(pairing_id))
  (shown.speaker.contact, shown.learner.contact)
}

fn expect_cut(speaker: Member, learner: Member, pairing_id: Str) {
  expect contacts(speaker, pairing_id).1 == "" and contacts(learner, pairing_id).0 == ""
  for member in [speaker, learner] {
    expect member.client.send(Server.pairings.one(pairing_id)).stage is :ready
    expect not member.client.send(Server.notebook.open(pairing_id)).may_write
    expect member.client.send(Server.notebook.add(pairing_id, "Skeddan", "Herring")) fails e
      and e.kind is :invalid
  }
}

test "cutting ties closes every ready pairing between the two, and changes no count" {
  play(() => {
    Scene { archive, ann, bo, nets, boats, nets_pairing, boats_pairing } = taught()
    ann.take_step(boats_pairing, :declare_ready)
    wait(1m)
    since = checkpoint()
    each(copy ann, copy bo).cut_ties(nets_pairing)
    expect mail_to("ann", since).is_empty() and mail_to("bo", since).is_empty()
    kill()
    start([])

    for id in [nets_pairing, boats_pairing] {
      expect_cut(ann, bo, id)
      notes = bo.client.send(Server.notebook.open(id)).notes
      expect notes.map(it => it.author) == ["bo", "ann"]
      expect bo.client.send(Server.notebook.remove(id, notes[1].id)) fails _
      bo.client.send(Server.notebook.remove(id, notes[0].id))
      ann.client.send(Server.notebook.remove(id, notes[1].id))
      expect ann.client.send(Server.notebook.open(id)).notes.is_empty()
    }

    for id in [nets, boats] {
      expect counts(archive, id) == (2, 0)
      teachers = archive.coordinator.send(Server.keepers.of_subject(id)).teachers
      expect teachers.flat_map(it => it.taught_by.map(who => copy who.name)) == ["ann"]
    }
  })
}

test "two who have cut ties aren't suggested again, but a pairing by hand works as usual" {
  play(() => {
    Scene { archive, ann, bo, nets_pairing, boats_pairing, .. } = taught()
    ann.take_step(boats_pairing, :declare_ready)
    ann.cut_ties(nets_pairing)
    songs = archive.add_subject("Songs")
    ann.client.send(Server.teaching.set_open(songs, true))
    bo.client.send(Server.learning.set_interest(songs, true))
    expect suggested(archive).is_empty()
    expect archive.coordinator.send(Server.suggestions.follow(pair_of(songs, ann, bo))) fails _

    id = archive.introduce(songs, ann, bo)
    expect contacts(bo, id) == ("", "Ring Bo.")
    for step in [Step.accept, :declare_ready] {
      ann.take_step(id, step)
      for member in [ann, bo] {
        expect contacts(member, id) == ("Ring Ann.", "Ring Bo.")
        member.client.send(Server.notebook.add(id, "Arrane", "Song"))
      }

      for earlier in [nets_pairing, boats_pairing] { expect_cut(ann, bo, earlier) }
    }

    // A press that was meant for the old pairings doesn't end the new one.
    expect bo.cut_ties(nets_pairing) fails e and e.message.contains("already stopped")
    bo.cut_ties(id)
    expect_cut(ann, bo, id)
  })
}

test "cutting ties covers what the learner taught the speaker, and nobody else's pairing" {
  play(() => {
    Scene { archive, ann, bo, nets, nets_pairing, boats_pairing, .. } = taught()
    ann.take_step(boats_pairing, :declare_ready)
    (songs, tides) = (archive.add_subject("Songs"), archive.add_subject("Tides"))
    archive.coordinator.send(Server.speakers.confirm(archive.language_id, bo.id))
    for id in [songs, tides] {
      bo.client.send(Server.teaching.set_open(id, true))
      ann.client.send(Server.learning.set_interest(id, true))
    }

    cy = add_learner("cy", [nets])
    other = archive.begin_lessons(nets, ann, cy)
    ann.take_step(other, :declare_ready)
    swapped = archive.introduce(songs, bo, ann)
    for step in [Step.accept, :declare_ready] {
      expect ann.cut_ties(nets_pairing) fails e and e.message.contains("an open pairing")
      bo.take_step(swapped, step)
    }

    expect suggested(archive) == ["Tides: bo and ann"]
    ann.cut_ties(nets_pairing)
    expect_cut(bo, ann, swapped)
    expect suggested(archive).is_empty() and contacts(cy, other).0 == "Ring Ann."
  })
}

test "only one of the two can cut ties, and not while they have an open pairing" {
  play(() => {
    Scene { archive, ann, bo, nets_pairing, boats_pairing, .. } = taught()
    for member in [ann, bo] {
      expect member.cut_ties(nets_pairing) fails e and e.message.contains("an open pairing")
      expect member.cut_ties(boats_pairing) fails e and e.kind is :forbidden
    }

    bo.take_step(boats_pairing, :leave)
    expect bo.cut_ties(boats_pairing) fails e and e.kind is :forbidden
    cutting = Server.progress.stop_keeping_in_touch(nets_pairing)
    for staff in [archive.coordinator, invited("cora", :coordinator).0] {
      expect staff.send(cutting) fails e and e.kind is :forbidden
    }

    expect invited("di").0.send(cutting) fails e and e.kind is :not_found
    each(copy ann, copy bo).client.send(cutting)
    expect_cut(ann, bo, nets_pairing)
    expect contacts(bo, boats_pairing) == ("", "Ring Bo.")
  })
}

test "a speaker stops keeping in touch, after a warning, and both screens follow" with test_tabs {
  play(() => {
    Scene { ann, bo, nets_pairing, boats_pairing, .. } = taught()
    ann.take_step(boats_pairing, :declare_ready)
    tab = ann.client.open_tab("/pairings/{nets_pairing}")
    tab.click("Stop keeping in touch")
    expect tab.has_text(css("dialog"), "This is final.")
    tab.click("Not now")
    expect tab.texts(css(".contact")) == ["Ring Ann.", "Ring Bo."]
    tab.click("Stop keeping in touch")
    tab.click("Yes")

    other = bo.client.open_tab("/pairings/{boats_pairing}")
    expect tab.texts(css(".contact")) == ["Ring Ann."]
      and other.texts(css(".contact")) == ["Ring Bo."]
    for screen in [tab, other] {
      expect screen.texts(css(".journey strong")) == ["Introduced", "Accepted", "Ready to teach"]
      expect screen.is_visible("One of the two has stopped keeping in touch.")
      expect screen.count(css(".notebook h3")) == 2
      expect not screen.is_visible("Add to notebook")
        and not screen.is_visible("Stop keeping in touch")
    }
  })
}

test "the button is only there for one of the two, once nothing is open between them"
    with test_tabs {
  play(() => {
    Scene { archive, bo, nets_pairing, boats_pairing, .. } = taught()
    tab = bo.client.open_tab("/pairings/{nets_pairing}")
    expect not tab.is_visible("Stop keeping in touch")
    expect tab.has_text(css("main"), "while the two of you have an open pairing")
    bo.take_step(boats_pairing, :leave)
    tab.reload()
    expect tab.is_visible("Stop keeping in touch")
    office = archive.coordinator.open_tab("/pairings/{nets_pairing}")
    expect not office.has_text(css("main"), "keeping in touch")
  })
}
