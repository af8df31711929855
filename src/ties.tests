// Either of a pair can stop keeping in touch, once the learner is ready.
import test_tabs { css }
import server/scenarios { checkpoint, kill, start, wait }
import ./community { Archive, Member, add_learner, open_archive }
import ./main { play }
import ./notices { mail_to }
import ./profiles { Details }
import ./rarity { counts }
import ./suggestions { suggested }
import ./keepers
import ./learning
import ./notebook
import ./pairings
import ./teaching

with scenarios

// Bo is ready in nets, and is learning boats. Ann has written in both notebooks, and so has he.
data Scene {
  archive: Archive,
  ann: Member,
  bo: Member,
  nets: Text,
  boats: Text,
  nets_pairing: Text,
  boats_pairing: Text,
}

fn taught() -> Scene {
  archive = open_archive()
  (nets, boats) = (archive.add_subject("Nets"), archive.add_subject("Boats"))
  (ann, bo) = (archive.add_speaker("ann", [nets, boats]), add_learner("bo", [nets, boats]))
  _ = ann.client.send(ann.profile_change(Details { name: "ann", about: "", contact: "Ring Ann." }))
  _ = bo.client.send(bo.profile_change(Details { name: "bo", about: "", contact: "Ring Bo." }))
  (nets_pairing, boats_pairing) =
    (archive.begin_lessons(nets, ann, bo), archive.begin_lessons(boats, ann, bo))
  for id in [nets_pairing, boats_pairing] {
    for member in [ann, bo] {
      member.client.send(Server.notebook.add(id, "Baatey", "Boat"))
    }
  }

  ann.take_step(nets_pairing, :declare_ready)
  Scene { archive, ann, bo, nets, boats, nets_pairing, boats_pairing }
}

test "a speaker stops keeping in touch, after a warning, and both screens follow" with test_tabs {
  play(() => {
    Scene { ann, bo, nets_pairing, boats_pairing, .. } = taught()
    ann.take_step(boats_pairing, :declare_ready)
    tab = ann.client.open_tab("/pairings/{nets_pairing}")
    tab.click("Stop keeping in touch")
    expect tab.has_text(css("dialog"), "This is final.")
    tab.click("Not now")
    expect tab.texts(css(".contact")) == ["Ring Ann.", "Ring Bo."]
    tab.click("Stop keeping in touch")
    tab.click("Yes")

    other = bo.client.open_tab("/pairings/{boats_pairing}")
    expect tab.texts(css(".contact")) == ["Ring Ann."]
      and other.texts(css(".contact")) == ["Ring Bo."]
    for screen in [tab, other] {
      expect screen.texts(css(".journey strong")) == ["Introduced", "Accepted", "Ready to teach"]
      expect screen.count(css(".notebook h3")) == 2
      expect not screen.is_visible("Add to notebook")
        and not screen.is_visible("Stop keeping in touch")
    }
  })
}
