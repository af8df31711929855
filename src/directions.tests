// What members write runs in the direction of its own first letter, on screens that stay in
// English.
import test_tabs { BrowserTab, css, role }
import server/scenarios { TestClient, checkpoint }
import ./community { Archive, Member, add_learner, mail_to, open_archive, pair_of }
import ./profiles { Details }
import ./records { Title, UserName }
import ./subjects { Wording }
import ./suggestions
import ./people
import ./main { play }
import ./notebook

with scenarios, test_tabs

const greeting = "אַ גוטן טאָג!"
const mixed = "אחת BBC שתיים"

type End = left | right

// Returns the word that's drawn at that end of a line, by copying it into another tab. The browser
// has one clipboard, so only one test can use this.
fn word_at(tab: BrowserTab, target: Str, end: End, scrap: BrowserTab, line: Int = 0) -> Text {
  is_field = tab.attribute(target, "name") is not none
  inset = if is_field { 16.0 } else { 3.0 }
  x = if end is :left { inset } else { tab.bounding_box(target).width - inset }
  tab.point_at(target, x, 16.0 + 24.0 * F64(line))
  tab.double_click(target)
  tab.press("ctrl+c")
  scrap.type("Search", "")
  scrap.press_in("Search", "ctrl+v")
  scrap.value("Search").trim()
}

test "a Yiddish note reads from the right, and its English line from the left" {
  set_time_limit(2m)
  play(() => {
    archive = open_archive()
    subject = archive.add_subject(mixed)
    (ann, bo) = (archive.add_speaker("ann", [subject]), add_learner("bo", [subject]))
    id = archive.begin_lessons(subject, ann, bo)
    scrap = bo.client.open_tab("/learn")
    own = bo.client.open_tab("/pairings/{id}")
    own.resize(1_280, 1_400)
    own.type("Word or heading", greeting)
    own.type("Meaning or note", "{mixed}\nSaid on the radio.")
    expect word_at(own, "Word or heading", :right, scrap) == "אַ"
    expect word_at(own, "Meaning or note", :right, scrap) == "אחת"
    expect word_at(own, "Meaning or note", :left, scrap, line: 1) == "Said"
    own.click("Add to notebook")
    expect bo.client.send(Server.notebook.open(id)).notes is [note]
      and note.phrase == greeting
      and note.text == "{mixed}\nSaid on the radio."

    for member in [ann, bo] {
      tab = member.client.open_tab("/pairings/{id}")
      tab.resize(1_280, 1_400)
      pasted = member.client.open_tab("/learn")
      expect word_at(tab, css(".notebook h3"), :right, pasted) == "אַ"
      expect word_at(tab, css(".notebook .prose"), :right, pasted) == "אחת"
      expect word_at(tab, css(".notebook .prose"), :left, pasted, line: 1) == "Said"
    }

    own.visit("/subjects/{subject}")
    expect word_at(own, css("h1"), :right, scrap) == "אחת"
  })
}

// ## Everywhere
// Each name, heading and text in this archive begins with `mixed`, and the texts have two lines.

const two_lines = "{mixed}\nSaid on the radio."

data Scene { archive: Archive, ann: Member, bo: Member, subject_ids: List<Text>, pairing_id: Text }

// Ann's subjects are being learned, waiting, suggested, set aside, withdrawn and on Follow up.
// Nobody has the last.
fn scene() -> Scene {
  archive = open_archive()
  subject_ids = List.filled_by(7, i => {
    wording = Wording { title: Title.of("{mixed} {i}") else never, description: two_lines }
    archive.coordinator.send(Server.subjects.add(archive.language_id, wording))
  })

  ann = archive.add_speaker("ann", subject_ids[..6], places: 3)
  (bo, cy) = (add_learner("bo", subject_ids[..5]), add_learner("cy", [subject_ids[5]]))
  bo.set_limit(5)
  for member in [ann, bo] {
    name = UserName.of(member.name) else never
    _ = member.client.send(member.profile_change(Details { name, about: two_lines, contact: "" }))
  }

  pairing_id = archive.begin_lessons(subject_ids[0], ann, bo)
  ann.client.send(Server.notebook.add(pairing_id, mixed, two_lines))
  _ = (archive.introduce(subject_ids[1], ann, bo), archive.introduce(subject_ids[5], ann, cy))
  archive.coordinator.send(Server.suggestions.set_aside(pair_of(subject_ids[3], ann, bo)))
  ann.withdraw(subject_ids[4])
  archive.coordinator.send(Server.people.record_leaving(cy.id))
  Scene { archive, ann, bo, subject_ids, pairing_id }
}

fn times_in(texts: [Text], part: Str) -> Int {
  texts.sum(it => it.split_text(part).list().size - 1)
}

// Each begins an element that takes its direction from it, or follows Unicode's mark for that. A
// text's lines each have their own direction only in `.prose`.
fn expect_own_directions(tab: BrowserTab) {
  page = tab.texts(css("body"))
  marked = tab.texts(css("bdi, [dir=auto]:not(input, textarea)"))
  shown = times_in(page, mixed)
  expect shown > 0
  expect shown == marked.count(it => it.starts_with(mixed)) + times_in(page, "\u{2068}{mixed}")
  expect times_in(page, "Said on") == times_in(tab.texts(css(".prose[dir=auto]")), "Said on")
}

test "on every screen, what members wrote has its own direction" {
  play(() => {
    Scene { archive, ann, bo, subject_ids, pairing_id } = scene()
    (subject, pairing) = (Text("/subjects/{subject_ids[0]}"), Text("/pairings/{pairing_id}"))
    screens: [(TestClient, List<Text>)] = [
      (archive.coordinator, ["/", subject, "/suggestions", "/follow-up", "/pairings", pairing]),
      (ann.client, ["/teach", pairing]),
      (bo.client, ["/learn"]),
    ]

    for (client, paths) in screens {
      for path in paths {
        tab = client.open_tab(path)
        if tab.is_visible(css("summary")) { tab.click(css("summary")) }
        expect_own_directions(tab)
      }
    }
  })
}

test "so does what's typed, and what a warning, a message or a mail quotes" {
  play(() => {
    since = checkpoint()
    Scene { archive, ann, subject_ids, pairing_id, .. } = scene()
    expect mail_to("ann", since).any(letter => letter.contains("\u{2068}{mixed}"))
    expect archive.add_subject("אחת BBC שתיים 0") fails e and e.message.contains("\u{2068}{mixed}")

    (tab, office) = (ann.client.open_tab("/account"), archive.coordinator.open_tab("/"))
    expect tab.attribute("About you", "dir") == "auto"
    (teach, pairing) = (Text("/teach"), Text("/pairings/{pairing_id}"))
    unused = Text("/subjects/{subject_ids[6]}")
    presses: [(BrowserTab, Text, List<Text>)] = [
      (tab, teach, ["Withdraw {mixed} 2 in Manx"]),
      (tab, teach, ["Decline: bo, {mixed} 1"]),
      (tab, pairing, ["Remove {mixed}"]),
      (tab, pairing, ["Declare ready to teach: bo, {mixed} 0", "Yes"]),
      (office, unused, ["Edit", "Remove"]),
    ]

    for (screen, path, targets) in presses {
      screen.visit(path)
      for target in targets {
        screen.click(target)
        expect_own_directions(screen)
      }
    }

    for field in ["Subject", "What it covers"] { expect office.attribute(field, "dir") == "auto" }
    office.reload()
    office.click("Merge into…")
    office.type("Subject to keep", "{mixed} 0")
    expect office.attribute("Subject to keep", "dir") == "auto"
    office.click(role(:option))
    for target in ["Continue", "Merge for good"] {
      office.click(target)
      expect_own_directions(office)
    }
  })
}
