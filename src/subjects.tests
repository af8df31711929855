import test_tabs { css }
import server/scenarios
import ./account { joined, signed_in }
import ./community { add_learner, invited, open_archive }
import ./main { play }
import ./speakers

with scenarios

test "a coordinator adds a subject and corrects it, and members see it" with test_tabs {
  play(() => {
    admin = signed_in("admin")
    for name in ["Gaelic", "Manx"] { _ = admin.send(Server.languages.add(name)) }
    office = admin.open_tab("/")
    expect office.is_visible("No subjects yet")
    office.click("New subject")
    office.type("Language", "Manx")
    office.type("Subject", "Fishing trems")
    office.click("Add subject")
    office.click("Edit")
    office.type("Subject", "Fishing terms")
    office.type(css("textarea"), "Nets and marks.")
    office.click("Save")

    tab = joined("ann").open_tab("/")
    expect not tab.is_visible("New subject")
    tab.click("Fishing terms")
    expect tab.is_visible("Manx")
      and tab.is_visible("Nets and marks.")
      and not tab.is_visible("Edit")
  })
}

test "a speaker adds subjects only to their own language, and no name twice" {
  play(() => {
    (admin, (ann, ann_id)) = (signed_in("admin"), invited("ann"))
    (manx, norn) =
      (admin.send(Server.languages.add("Manx")), admin.send(Server.languages.add("Norn")))
    admin.send(Server.speakers.confirm(manx, ann_id))
    ann.send(Server.speakers.claim_fluency(norn))
    boats = Wording { title: "Boats", description: "" }
    id = ann.send(Server.subjects.add(manx, boats))
    expect ann.send(Server.subjects.add(norn, boats)) fails e
      and e.message == "A coordinator has to confirm that you speak Norn first."
    expect ann.send(Server.subjects.add(manx, Wording { ..boats, title: "boats " })) fails e
      and e.message == "“Boats” is already a subject in this language."
    expect ann.send(Server.subjects.update(id, Edit.of(boats, boats))) fails e
      and e.kind is :forbidden
    _ = admin.send(Server.subjects.add(norn, boats))
  })
}

test "a speaker can add subjects until their language has 1,000, and a coordinator after that" {
  set_time_limit(2m)
  play(() => {
    archive = open_archive()
    ann = archive.add_speaker("ann", []).client
    for number in 0..1_000 {
      wording = Wording { title: Title.of("Subject {number}") else never, description: "" }
      _ = ann.send(Server.subjects.add(archive.language_id, wording))
    }

    boats = Wording { title: "Boats", description: "" }
    expect ann.send(Server.subjects.add(archive.language_id, boats)) fails e
      and e.message == "Manx has 1,000 subjects, so only a coordinator can add another."
    _ = archive.add_subject("Boats")
  })
}

// "ò" takes two bytes.
test "a subject's name can have 80 characters and its description 600, but no more" with test_tabs {
  (name, description, refusal): (Int, Int, Str?) = each(
    (80, 600, none),
    (81, 600, some("Enter a name of up to 80 characters.")),
    (80, 601, some("Keep this to 600 characters.")),
  )

  play(() => {
    coordinator = open_archive().coordinator
    office = coordinator.open_tab("/")
    office.click("New subject")
    office.type("Subject", "ò".repeat(name))
    office.type(css("textarea"), "ò".repeat(description))
    office.click("Add subject")
    saved = coordinator.send(Server.subjects.list())
    if refusal is some(message) {
      expect office.is_visible(message) and saved.is_empty()
    } else {
      expect saved is [it] and it.title == "ò".repeat(80) and it.description == "ò".repeat(600)
    }
  })
}

test "a stray space doesn't make a second subject of the same name" {
  play(() => {
    archive = open_archive()
    _ = archive.add_subject("Place names")
    expect archive.add_subject("Place  names") fails e
      and e.message == "“Place names” is already a subject in this language."
  })
}

test "a withdrawn subject can be renamed and renamed back, and only it keeps its earlier names" {
  play(() => {
    archive = open_archive()
    (boats, songs) = (archive.add_subject("Boats"), archive.add_subject("Songs"))
    archive.add_speaker("ann", [boats, songs]).withdraw(boats)
    titles: [Title] = ["Ships", "Boats", "Vessels"]
    for title in titles { archive.rename_subject(boats, title) }
    expect archive.add_subject(each("boats", "Ships")) fails e
      and e.message == "That's an earlier name of “Vessels”, so it can't be used for another."

    archive.rename_subject(songs, "Hymns")
    _ = archive.add_subject("Songs")
  })
}

test "a coordinator removes a subject, unless someone has ever offered it or has it ticked"
    with test_tabs {
  play(() => {
    archive = open_archive()
    (boats, songs) = (archive.add_subject("Boats"), archive.add_subject("Songs"))
    mistake = archive.add_subject("Baots")
    archive.add_speaker("ann", [boats]).withdraw(boats)
    bo = add_learner("bo", [songs])
    for id in [boats, songs] {
      expect archive.coordinator.send(Server.subjects.remove(id)) fails e
        and e.message.contains("has to stay")
    }

    expect bo.client.send(Server.subjects.remove(mistake)) fails e and e.kind is :forbidden
    office = archive.coordinator.open_tab("/subjects/{mistake}")
    office.click("Edit")
    office.click("Remove")
    office.click("Remove it")
    expect office.texts(css("tbody .title")) == ["Boats", "Songs"]
  })
}
