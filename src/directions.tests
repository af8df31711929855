// What members write runs in the direction of its own first letter, on screens that stay in
// English.
import test_tabs { BrowserTab, css }
import server/scenarios
import ./community { add_learner, open_archive }
import ./main { play }
import ./notebook

with scenarios, test_tabs

const greeting = "אַ גוטן טאָג!"
const mixed = "אחת BBC שתיים"

type End = left | right

// Returns the word that's drawn at that end of a line, by copying it into another tab. The browser
// has one clipboard, so only one test can use this.
fn word_at(tab: BrowserTab, target: Str, end: End, scrap: BrowserTab, line: Int = 0) -> Text {
  inset = if target.starts_with("Word") or target.starts_with("Meaning") { 16.0 } else { 3.0 }
  x = if end is :left { inset } else { tab.bounding_box(target).width - inset }
  tab.point_at(target, x, 16.0 + 24.0 * F64(line))
  tab.double_click(target)
  tab.press("ctrl+c")
  scrap.type("Search", "")
  scrap.press_in("Search", "ctrl+v")
  scrap.value("Search").trim()
}

test "a Yiddish note reads from the right, and its English line from the left" {
  set_time_limit(2m)
  play(() => {
    archive = open_archive()
    subject = archive.add_subject(mixed)
    (ann, bo) = (archive.add_speaker("ann", [subject]), add_learner("bo", [subject]))
    id = archive.begin_lessons(subject, ann, bo)
    scrap = bo.client.open_tab("/learn")
    own = bo.client.open_tab("/pairings/{id}")
    own.resize(1_280, 1_400)
    own.type("Word or heading", greeting)
    own.type("Meaning or note", "{mixed}\nSaid on the radio.")
    expect word_at(own, "Word or heading", :right, scrap) == "אַ"
    expect word_at(own, "Meaning or note", :right, scrap) == "אחת"
    expect word_at(own, "Meaning or note", :left, scrap, line: 1) == "Said"
    own.click("Add to notebook")
    expect bo.client.send(Server.notebook.open(id)).notes is [note]
      and note.phrase == greeting
      and note.text == "{mixed}\nSaid on the radio."

    for member in [ann, bo] {
      tab = member.client.open_tab("/pairings/{id}")
      tab.resize(1_280, 1_400)
      pasted = member.client.open_tab("/learn")
      expect word_at(tab, css(".notebook h3"), :right, pasted) == "אַ"
      expect word_at(tab, css(".notebook .prose"), :right, pasted) == "אחת"
      expect word_at(tab, css(".notebook .prose"), :left, pasted, line: 1) == "Said"
    }

    own.visit("/subjects/{subject}")
    expect word_at(own, css("h1"), :left, scrap) == "שתיים"
  })
}
