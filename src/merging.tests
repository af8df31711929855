import test_tabs { BrowserTab, css, role }
import server/scenarios { TestClient, checkpoint, kill, start, wait }
import ./community {
  Archive, Split, add_learner, counts, day, follow_ups, go_to, have_changed, invited, offers,
  open_archive, open_split, pair_of, suggested,
}
import ./main { play }
import ./subjects
import ./suggestions { Board }
import ./teaching
import ./learning
import ./pairings
import ./notebook
import ./lessons
import ./people

with scenarios

fn titles(archive: Archive) -> List<Text> {
  archive.coordinator.send(Server.subjects.list()).map(it => Text(it.title)).sorted()
}

test "a merge leaves one subject with both's teachers, mails nobody, and keeps the duplicate's name"
    with test_tabs {
  play(() => {
    Split { archive, terms, words } = open_split()
    (_, eve) = (archive.add_speaker("ann", [terms]), archive.add_speaker("eve", [words]))
    tab = eve.client.open_tab("/")
    expect tab.texts(css("tbody .badge")) == ["Last voice", "Last voice"]
    wait(1m)
    since = checkpoint()
    archive.merge(words, terms)
    wait(1m)
    expect since.outgoing_calls("MAIL").is_empty()
    if each(false, true) {
      kill()
      start([])
    }

    tab.visit("/")
    expect tab.texts(css("tbody :is(.title, .badge)")) == ["Fishing terms", "Few voices"]
    tab.click("Fishing terms")
    expect tab.is_visible("Nets and marks.") and tab.is_visible("2 teachers, 0 learners")
    tab.visit("/teach")
    expect tab.texts(css("main .title")) == ["Fishing terms"] and tab.is_visible("Taking learners")
    expect add_learner("bo", []).client.send(Server.learning.choices()).size == 1

    expect archive.add_subject("fishing words") fails e
      and e.message == "That's an earlier name of “Fishing terms”, so it can't be used for another."
    _ = open_archive("Manx").add_subject("fishing words")
  })
}

test "a merged subject stops taking a place from one that's rarer" {
  play(() => {
    Split { archive, terms, words } = open_split()
    songs = archive.add_subject("Songs")
    _ = (archive.add_speaker("ann", [terms, songs]), archive.add_speaker("eve", [words], places: 0))
    _ = (add_learner("bo", [terms]), add_learner("cy", [songs]))
    expect suggested(archive) == ["Fishing terms: ann and bo"]
    archive.merge(words, terms)
    expect suggested(archive) == ["Songs: ann and cy"]
    expect archive.coordinator.send(Server.suggestions.board()).unmatched is [left_out]
      and left_out.learner.name == "bo"
      and left_out.holdup is :no_place
  })
}

test "of someone's two ticks, the earlier counts" {
  play(() => {
    Split { archive, terms, words } = open_split()
    _ = archive.add_speaker("ann", [terms])
    (bo, _) = (add_learner("bo", [words]), add_learner("cy", [terms]))
    bo.client.send(Server.learning.set_interest(terms, true))
    expect suggested(archive) == ["Fishing terms: ann and cy"]
    (duplicate, kept, title) =
      each((words, terms, "Fishing terms"), (terms, words, "Fishing words"))
    archive.merge(duplicate, kept)
    expect suggested(archive) == ["{title}: ann and bo"]
    expect bo.client.send(Server.subjects.one(kept)).hopefuls == 2
  })
}

test "pairings move over with their stages, dates, lessons and notebooks" {
  play(() => {
    Split { archive, terms, words } = open_split()
    (_, eve) = (archive.add_speaker("ann", [terms]), archive.add_speaker("eve", [words], places: 2))
    (bo, cy) = (add_learner("bo", [words]), add_learner("cy", [words]))
    learning = archive.begin_lessons(words, eve, bo)
    go_to("2027-03-02")
    waiting = archive.introduce(words, eve, cy)
    go_to("2027-03-10")
    bo.client.send(Server.notebook.add(learning, "Lìon", "Net"))
    bo.record_lesson(learning, "2027-03-10", minutes: 90)
    go_to("2027-03-20")
    before = archive.coordinator.send(Server.pairings.all())
    archive.merge(words, terms)

    expect before.size == 2
      and archive.coordinator.send(Server.pairings.all())
        == before.map(it => pairings.Pairing { ..it, subject_id: terms, subject: "Fishing terms" })
    expect bo.client.send(Server.notebook.open(learning)).notes is [note] and note.phrase == "Lìon"
    expect bo.client.send(Server.lessons.of_pairing(learning)).lessons is [lesson]
      and lesson.day == day("2027-03-10")
      and lesson.minutes == 90
    expect counts(archive, terms) == (2, 1)
    expect follow_ups(archive) == ["eve and cy: unanswered since 2027-03-16"]
    eve.take_step(waiting, :accept)
    go_to("2027-05-08", at: "23:58")
    expect follow_ups(archive.again()).is_empty()
    go_to("2027-05-09", at: "00:00")
    expect follow_ups(archive.again()) == ["eve and bo: quiet since 2027-05-09"]
  })
}

test "a pair who had parted or been set aside still aren't suggested" {
  play(() => {
    Split { archive, terms, words } = open_split()
    eve = archive.add_speaker("eve", [words], places: 2)
    (bo, cy) = (add_learner("bo", [words]), add_learner("cy", [words]))
    eve.take_step(archive.introduce(words, eve, bo), :decline)
    office = archive.coordinator
    office.send(Server.suggestions.set_aside(pair_of(words, eve, cy)))
    archive.merge(words, terms)
    expect suggested(archive).is_empty()
    expect office.send(Server.suggestions.board()).set_aside.map(it => copy it.pair)
      == [pair_of(terms, eve, cy)]
    office.send(Server.suggestions.put_back(pair_of(terms, eve, cy)))
    expect suggested(archive) == ["Fishing terms: eve and cy"]
  })
}

test "teachers stand as they did through one merge after another, and both names stay taken" {
  play(() => {
    Split { archive, terms, words } = open_split()
    (ann, gus) = (archive.add_speaker("ann", [terms, words]), archive.add_speaker("gus", [words]))
    ann.client.send(Server.teaching.set_open(terms, false))
    gus.client.send(Server.teaching.set_open(words, false))
    archive.merge(words, terms)
    expect offers(ann) == [("Fishing terms", :open)] and offers(gus) == [("Fishing terms", :paused)]
    archive.merge(terms, archive.add_subject("Sea talk"))
    expect offers(ann) == [("Sea talk", :open)] and offers(gus) == [("Sea talk", :paused)]
    expect archive.add_subject(each("Fishing terms", "Fishing words")) fails e
      and e.message.contains("an earlier name of “Sea talk”")
  })
}

// All that a coordinator's screens are drawn from.
fn everything(archive: Archive) -> (Board, List<pairings.Pairing>) {
  office = archive.coordinator
  (office.send(Server.suggestions.board()), office.send(Server.pairings.all()))
}

fn expect_refused(archive: Archive, duplicate_id: Str, kept_id: Str, reason: Str) {
  before = everything(archive)
  expect archive.merge(duplicate_id, kept_id) fails e and e.message.contains(reason)
  expect everything(archive) == before
}

test "a member can't merge, and nobody can merge a subject into itself or another language" {
  play(() => {
    Split { archive, terms, words } = open_split()
    (eve, bo) = (archive.add_speaker("eve", [words]), add_learner("bo", [words]))
    boats = open_archive("Manx").add_subject("Boats")
    before = everything(archive)
    for member in [eve, bo] {
      expect member.client.send(archive.merge_call(words, terms)) fails e and e.kind is :forbidden
    }

    expect everything(archive) == before
    expect_refused(archive, words, words, "can't be merged into itself")
    expect_refused(archive, words, boats, "in the same language")
    invited("cora", :coordinator).0.send(archive.merge_call(words, terms))
    expect titles(archive) == ["Boats", "Fishing terms"]
  })
}

test "a merge is refused while someone who is here has withdrawn one subject and teaches the other" {
  play(() => {
    Split { archive, terms, words } = open_split()
    ann = archive.add_speaker("ann", [terms, words])
    (withdrawn, taught) = each((terms, words), (words, terms))
    ann.withdraw(withdrawn)
    ann.client.send(Server.teaching.set_open(taught, each(true, false)))
    expect_refused(archive, words, terms, "ann has withdrawn one and teaches the other")
    archive.coordinator.send(Server.people.record_leaving(ann.id))
    archive.restore(ann)
    expect_refused(archive, words, terms, "ann has withdrawn one and teaches the other")

    ann.again().withdraw(taught)
    archive.merge(words, terms)
    expect offers(ann.again()) == [("Fishing terms", :withdrawn)]
  })
}

fn teachers_of(archive: Archive, subject_id: Str) -> List<Text> {
  archive.coordinator.open_tab("/subjects/{subject_id}")
    .texts(css("[aria-label=Teachers] :is(strong, .status)"))
}

test "a speaker who has died no longer blocks a merge, in either direction" with test_tabs {
  play(() => {
    Split { archive, terms, words } = open_split()
    (ann, _) = (archive.add_speaker("ann", [terms, words]), archive.add_speaker("eve", [words]))
    ann.withdraw(words)
    (duplicate, kept) = each((words, terms), (terms, words))
    expect_refused(archive, duplicate, kept, "ann has withdrawn one and teaches the other")
    archive.coordinator.send(Server.people.record_death(ann.id))
    archive.merge(duplicate, kept)
    expect counts(archive, kept) == (1, 0)
    expect teachers_of(archive, kept) == ["eve", "Taking learners", "ann", "Remembered"]
    archive.restore(ann)
    expect offers(ann.again()).map(it => it.1) == [some(:withdrawn)]
  })
}

test "only those who are here block a merge, and one who comes back has withdrawn the kept subject"
    with test_tabs {
  play(() => {
    Split { archive, terms, words } = open_split()
    [ann, gus] = ["ann", "gus"].map(name => archive.add_speaker(name, [terms, words])) else never
    for speaker in [ann, gus] { speaker.withdraw(words) }
    archive.coordinator.send(Server.people.record_leaving(ann.id))
    expect_refused(archive, words, terms, "since gus has withdrawn one and teaches the other")
    archive.coordinator.send(Server.people.record_leaving(gus.id))
    archive.merge(words, terms)

    archive.restore(ann)
    bo = add_learner("bo", [terms])
    expect counts(archive, terms) == (0, 0) and suggested(archive).is_empty()
    expect teachers_of(archive, terms) == ["ann", "Withdrawn", "gus", "Left"]
    expect ann.again().client.send(Server.teaching.set_open(terms, true)) fails e
      and e.kind is :forbidden
    expect archive.introduce(terms, ann, bo) fails e and e.message.contains("has withdrawn")
  })
}

test "a withdrawal of either subject holds for the kept one, under all of their names" {
  play(() => {
    Split { archive, terms, words } = open_split()
    withdrawn = each(terms, words)
    (ann, bo) = (archive.add_speaker("ann", [withdrawn]), add_learner("bo", [terms, words]))
    ann.withdraw(withdrawn)
    archive.rename_subject(withdrawn, "Nets")
    archive.merge(words, terms)
    expect suggested(archive).is_empty() and counts(archive, terms) == (0, 0)
    expect archive.introduce(terms, ann, bo) fails e and e.message.contains("has withdrawn")
    expect ann.client.send(Server.teaching.set_open(terms, true)) fails e and e.kind is :forbidden

    archive.rename_subject(terms, "Sea talk")
    expect archive.add_subject(each("Nets", "Fishing terms", "Fishing words")) fails e
      and e.message.contains("an earlier name of “Sea talk”")
  })
}

test "a merge is refused until a pair no longer have an open pairing in each subject" {
  play(() => {
    Split { archive, terms, words } = open_split()
    (ann, bo) = (archive.add_speaker("ann", [terms, words]), add_learner("bo", [terms, words]))
    _ = archive.begin_lessons(terms, ann, bo)
    second = archive.introduce(words, ann, bo)
    if each(false, true) { ann.take_step(second, :accept) }
    expect_refused(archive, words, terms, "ann and bo have an open pairing in each")
    bo.take_step(second, :leave)
    archive.merge(words, terms)
    expect bo.client.send(Server.pairings.as_learner()).map(it => it.stage) == [:left, :learning]
    expect counts(archive, terms) == (1, 1)
  })
}

test "the kept subject can take the duplicate's name, and giving it up again doesn't free it" {
  play(() => {
    Split { archive, terms, words } = open_split()
    songs = archive.add_subject("Songs")
    archive.merge(words, terms)
    archive.rename_subject(terms, "Fishing Words")
    archive.rename_subject(terms, "Sea talk")
    expect archive.add_subject("Fishing words") fails e and e.message.contains("an earlier name")
    expect archive.rename_subject(songs, "Fishing words") fails e
      and e.message.contains("an earlier name")
  })
}

const has_been_merged = "That subject has been merged into another."

test "removing the kept subject frees both names, and each old address says what became of it"
    with test_tabs {
  play(() => {
    Split { archive, terms, words } = open_split()
    archive.merge(words, terms)
    expect archive.add_subject("Fishing words") fails e and e.message.contains("an earlier name")
    archive.coordinator.send(Server.subjects.remove(terms))
    _ = (archive.add_subject("Fishing terms"), archive.add_subject("Fishing words"))

    tab = archive.coordinator.open_tab("/subjects/{words}")
    expect tab.is_visible(has_been_merged)
    tab.visit("/subjects/{terms}")
    expect tab.is_visible("That subject isn't in the archive.")
  })
}

test "a late press on the duplicate changes nothing, and says that it has been merged" {
  play(() => {
    Split { archive, terms, words } = open_split()
    (eve, bo) = (archive.add_speaker("eve", [words]), add_learner("bo", [words]))
    (office, pair) = (archive.coordinator, pair_of(words, eve, bo))
    office.send(Server.suggestions.set_aside(pair))
    archive.merge(words, terms)
    before = everything(archive)
    expect eve.withdraw(words) fails e and e.message == has_been_merged
    for (client, call) in [
      (eve.client, Server.teaching.set_open(words, false)),
      (bo.client, Server.learning.set_interest(words, false)),
      (office, Server.suggestions.put_back(pair)),
      (office, Server.subjects.remove(words)),
    ] {
      expect client.send(call) fails e and e.message == has_been_merged
    }

    expect office.send(Server.suggestions.follow(pair)) fails e and e.message == have_changed
    expect office.send(Server.suggestions.set_aside(pair)) fails e and e.message == have_changed
    expect archive.introduce(words, eve, bo) fails e and e.kind is :invalid
    expect everything(archive) == before and offers(eve) == [("Fishing terms", :open)]
  })
}

test "a learner who was declared ready in both subjects was taught by that speaker once"
    with test_tabs {
  play(() => {
    Split { archive, terms, words } = open_split()
    (ann, bo) = (archive.add_speaker("ann", [terms, words]), add_learner("bo", [terms, words]))
    ids = [terms, words].map(subject_id => archive.begin_lessons(subject_id, ann, bo))
    for id in ids { ann.take_step(id, :declare_ready) }
    bo.cut_ties(ids[0])
    archive.merge(words, terms)
    expect archive.coordinator.open_tab("/subjects/{terms}")
        .texts(css("[aria-label=Teachers] small"))
      == ["Fluent speaker", "Taught by ann (ann@example.com)"]
    expect bo.client.send(Server.pairings.as_learner()).map(it => it.has_cut_ties) == [true, true]
  })
}

fn open_warning(client: TestClient, duplicate_id: Str, kept_title: Str) -> BrowserTab {
  tab = client.open_tab("/subjects/{duplicate_id}")
  tab.click("Merge into…")
  tab.type("Subject to keep", kept_title)
  tab.click(role(:option, kept_title))
  tab.click("Continue")
  tab
}

test "a coordinator chooses from the language's other subjects, and is warned first"
    with test_tabs {
  play(() => {
    Split { archive, terms, words } = open_split()
    (_, eve) = (archive.add_speaker("ann", [terms]), archive.add_speaker("eve", [words]))
    _ = (archive.add_subject("Songs"), open_archive("Manx").add_subject("Boats"))
    member = eve.client.open_tab("/subjects/{words}")
    expect member.is_visible("What the crews say.") and not member.is_visible("Merge into…")

    tab = archive.coordinator.open_tab("/subjects/{words}")
    tab.click("Merge into…")
    tab.press("down")
    expect tab.texts(role(:option)) == ["Fishing terms", "Songs"]
    tab.click(role(:option, "Fishing terms"))
    tab.click("Continue")
    expect tab.is_visible("Merge “Fishing words” into “Fishing terms”?")
      and tab.has_text(css("dialog.confirm"), "This can't be undone.")
    tab.click("Not now")
    expect titles(archive).has("Fishing words")

    tab.click("Continue")
    tab.set_network(each(:ok, :lost_reply(1)))
    tab.click("Merge for good")
    wait(20s)
    expect tab.address() == "/subjects/{terms}" and tab.is_visible("2 teachers, 0 learners")
    expect titles(archive) == ["Boats", "Fishing terms", "Songs"]
    expect member.is_visible(has_been_merged)
  })
}

test "of two coordinators who are merging each subject into the other, the second is refused"
    with test_tabs {
  play(() => {
    Split { archive, terms, words } = open_split()
    first = open_warning(archive.coordinator, words, "Fishing terms")
    second = open_warning(invited("cora", :coordinator).0, terms, "Fishing words")
    first.click("Merge for good")
    wait(each(0s, 10s))
    second.click("Merge for good")
    expect second.is_visible(has_been_merged) and titles(archive) == ["Fishing terms"]
  })
}

test "a merge is refused if either subject has been renamed since its warning" with test_tabs {
  play(() => {
    Split { archive, terms, words } = open_split()
    tab = open_warning(archive.coordinator, words, "Fishing terms")
    archive.rename_subject(each(terms, words), "Songs")
    wait(each(0s, 10s))
    tab.click("Merge for good")
    expect tab.has_text(css("dialog"), "has just been renamed") and titles(archive).size == 2
  })
}

test "a merge is saved whole or not at all, even if the server crashes or its disk fails" {
  set_time_limit(2m)
  play(() => {
    Split { archive, terms, words } = open_split()
    (eve, bo) = (archive.add_speaker("eve", [words], places: 2), add_learner("bo", [words]))
    bo.record_lesson(archive.begin_lessons(words, eve, bo), "2027-03-01")
    office = archive.coordinator
    office.send(Server.suggestions.set_aside(pair_of(words, eve, add_learner("cy", [words]))))
    (before, merging) = (everything(archive), archive.merge_call(words, terms))
    same_call = office.with_header("idempotency-key", "merging")
    reply = simulate(() => same_call.post_call(merging))
    found = everything(archive)

    same_call.send(merging)
    after = everything(archive)
    expect titles(archive) == ["Fishing terms"] and counts(archive, terms) == (1, 1)
    expect after.1 is [pairing] and pairing.subject_id == terms and pairing.total_minutes == 60
    expect found == after or (found == before and reply.end != :status(200))
  })
}
