import calls { Edit, Seen }
import server/access_test { Customer }
import server/request_search
import server/scenarios { Reply, TestClient, anonymous }
import server/two_worlds
import ../share/stages { Step }
import ./account { joined, signed_in }
import ./community {
  Archive, Member, Ticked, add_learner, after_tick, id_of, invite_and_delete, invited, open_archive,
  pair_of,
}
import ./main { play }
import ./people { Absence }
import ./records { Pair, Title }
import ./subjects { Wording }
import ./languages
import ./speakers
import ./teaching
import ./learning
import ./introductions
import ./progress
import ./notebook
import ./suggestions
import ./follow_up { News }

// This fails if a user can see or change what's another's, or use what's only for staff. It finds
// each export by itself. What's meant for every member is listed here.
test "each route keeps users apart" with scenarios {
  set_time_limit(5m)
  access_test.run(play, set_up_users, [
    :shared("/_calls/account/join"),
    :shared("/_calls/reset/*"),
    :shared("/_calls/languages/open_to_me"),
    :shared_input("/_calls/learning/set_interest", "subject_id"),
    :shared("/_calls/subjects/list"),
    :shared("/_calls/subjects/one"),
    // It has the subjects' counts. See the test of those below.
    :shared_reply("/_calls/teaching/own"),
    :shared("/_calls/speakers/own_languages"),
    :shared_input("/_calls/speakers/claim_fluency", "language_id"),
  ])
}

// The test above lets a `:shared` route send anything. This one plays a scene twice, changing only
// a secret, and fails if any route then sends an outsider something different. profiles.tests and
// notebook.tests do the same for their secrets.
test "only a coordinator can tell what a member's email address is" with scenarios {
  set_time_limit(5m)
  two_worlds.run(play, worlds => {
    (admin, (bo, bo_id)) = (signed_in("admin"), invited("bo"))
    _ = worlds.secretly_either(
      owner: admin,
      outsiders: [copy bo, anonymous()],
      () => admin.post_call(Server.people.invite("Ann", "ann@example.com", :member)),
      () => admin.post_call(Server.people.invite("Ann", "amy@example.com", :member)),
    )

    // The test can't make up a Pair by itself.
    pair = Pair { subject_id: "none", speaker_id: id_of(admin, "admin"), learner_id: bo_id }
    for outsider in [bo, anonymous()] {
      _ = outsider.post_call(Server.introductions.introduce(pair))
      _ = outsider.post_call(Server.suggestions.follow(pair))
      _ = outsider.post_call(Server.suggestions.set_aside(pair))
    }
  })
}

test "a speaker can't tell which address their learner has" with scenarios {
  set_time_limit(5m)
  two_worlds.run(play, worlds => {
    Ticked { archive, boats, ann, bo } = after_tick(places: 2)
    mal = add_learner("mal", [boats])
    mal.rename("bo")
    _ = worlds.secretly_either(
      owner: archive.coordinator,
      outsiders: [copy ann.client],
      () => accept(archive, boats, ann, bo),
      () => accept(archive, boats, ann, mal),
    )

    // The test can't make up a Pair by itself.
    _ = ann.client.post_call(Server.introductions.introduce(pair_of(boats, ann, bo)))
    _ = ann.client.post_call(Server.suggestions.follow(pair_of(boats, ann, bo)))
    _ = ann.client.post_call(Server.suggestions.set_aside(pair_of(boats, ann, bo)))
  })
}

type Secret = who_offers | who_ticked | who_learns | how_many_places | how_many_subjects

test "a member can tell a subject's counts, but not who is counted or what places and limits others have"
    with scenarios {
  set_time_limit(5m)
  secret = each(Secret.who_offers, :who_ticked, :who_learns, :how_many_places, :how_many_subjects)
  two_worlds.run(play, worlds => {
    archive = open_archive()
    (boats, songs) = (archive.add_subject("Boats"), archive.add_subject("Songs"))
    (ann, eve) = (archive.add_speaker("ann", [boats]), archive.add_speaker("eve", []))
    (bo, cy) = (add_learner("bo", [boats]), add_learner("cy", [boats]))
    (colleague, classmate) =
      (archive.add_speaker("flo", [boats, songs]), add_learner("di", [boats, songs]))

    // The two outsiders have pairings of their own, so the test has examples of calls for them to
    // try.
    lessons = archive.begin_lessons(boats, colleague, classmate)
    colleague.client.send(Server.notebook.add(lessons, "Baatey", "Boat"))
    _ = archive.press_each_button(pair_of(songs, colleague, classmate))

    offering = Server.teaching.set_open(songs, true)
    ticking = Server.learning.set_interest(songs, true)
    _ = worlds.secretly_either(
      owner: if secret is :how_many_subjects { bo.client } else { archive.coordinator },
      outsiders: [copy colleague.client, copy classmate.client, anonymous()],
      () => match secret {
        :who_offers => ann.client.post_call(offering)
        :who_ticked => bo.client.post_call(ticking)
        :who_learns => accept(archive, boats, ann, bo)
        :how_many_places => ann.client.post_call(Server.teaching.set_capacity(Edit.of(1, 2)))
        :how_many_subjects => bo.client.post_call(Server.learning.set_limit(Edit.of(3, 4)))
      },
      () => match secret {
        :who_offers => eve.client.post_call(offering)
        :who_ticked => cy.client.post_call(ticking)
        :who_learns => accept(archive, boats, ann, cy)
        :how_many_places => ann.client.post_call(Server.teaching.set_capacity(Edit.of(1, 3)))
        :how_many_subjects => bo.client.post_call(Server.learning.set_limit(Edit.of(3, 5)))
      },
    )

    // The test can't make up a Pair by itself.
    _ = classmate.client.post_call(Server.introductions.introduce(pair_of(boats, ann, bo)))
    _ = classmate.client.post_call(Server.suggestions.follow(pair_of(boats, ann, bo)))
    _ = classmate.client.post_call(Server.suggestions.set_aside(pair_of(boats, ann, bo)))
  })
}

fn accept(archive: Archive, subject_id: Str, speaker: Member, learner: Member) -> Reply {
  id = archive.introduce(subject_id, speaker, learner)
  speaker.client.post_call(Server.progress.take_step(id, :accept))
}

// Sends generated requests and fails if one breaks a rule or gets a 500.
test "no request breaks a rule" (seed: request_search.Seed) with scenarios {
  set_time_limit(10m)
  request_search.run(play, seed, set_up_users)
}

const only_for_coordinators: List<Text> = [
  "/_calls/people/*",
  "/_calls/follow_up/*",
  "/_calls/introductions/*",
  "/_calls/keepers/*",
  "/_calls/languages/add",
  "/_calls/languages/rename",
  "/_calls/merging/*",
  "/_calls/pairings/addresses",
  "/_calls/pairings/all",
  "/_calls/speakers/rosters",
  "/_calls/speakers/confirm",
  "/_calls/speakers/remove",
  "/_calls/subjects/remove",
  "/_calls/subjects/update",
  "/_calls/suggestions/*",
]

// What a coordinator may use comes after `except`, so a route that's added later is refused too.
const only_for_admins = """
  /_calls/people/* except /_calls/people/list /_calls/people/invite /_calls/people/withdraw
  /_calls/people/record_leaving /_calls/people/record_death /_calls/people/restore
  """

// This is called for each of two users, on one server. It takes every step at least once, and
// leaves pairings that are learning and waiting. If the test can't make an export work, it
// prints a line to add here, and a release waits for that.
fn set_up_users(name: Str) -> Customer {
  (user, signed_out, admin) = (joined(name), joined("old-{name}"), signed_in("admin"))
  expect signed_out.post("/_calls/sign_out", "").status() == 204
  ((clerk, _), (leaver, leaver_id)) =
    (invited("clerk-{name}", :coordinator), invited("left-{name}", :coordinator))

  // One invitation is withdrawn, and one is left open so that there's another to withdraw.
  invite_and_delete(admin, "mistake-{name}")
  admin.send(Server.people.invite("spare-{name}", "spare-{name}@example.com", :member))
  spare_id = id_of(admin, "spare-{name}")
  admin.send(Server.people.set_role(spare_id, :member))
  admin.send(Server.people.record_leaving(spare_id))
  admin.send(Server.people.restore(Seen.of(Absence { person_id: spare_id, departure: :left })))

  learner = joined("learner-{name}")
  corner = offer_and_tick_subjects(name, admin, user, learner)
  corner.reword_boats()
  corner.part_with_former_learner()
  corner.hold_lessons_in_boats()
  corner.teach_each_other()
  corner.end_introductions_each_way()
  corner.merge_duplicate_into_songs()
  Customer {
    people: [user, learner],
    staff: [copy admin, copy clerk],  // They may see every user's data.
    staff_only: only_for_coordinators,
    refused: [(signed_out, "/_calls/account/my_name"), (clerk, only_for_admins)],
    leavers: [(leaver, admin.new_call(Server.people.record_leaving(leaver_id)))],
  }
}

// One user's own language, in which they offer three subjects that their learner has ticked.
data Corner {
  archive: Archive,
  speaker: Member,
  learner: Member,
  boats: Text,
  songs: Text,
  tides: Text,
}

fn offer_and_tick_subjects(
  name: Str,
  admin: TestClient,
  user: TestClient,
  theirs: TestClient,
) -> Corner {
  speaker = Member { client: user, id: id_of(admin, name), name }
  learner = Member { client: theirs, id: id_of(admin, "learner-{name}"), name: "learner-{name}" }

  // Every member may read the names of languages and subjects, so those don't have `name` in them.
  language_id = admin.send(Server.languages.add("Language {name.size}"))
  admin.send(Server.speakers.confirm(language_id, speaker.id))
  titles: [Title] = ["Boats", "Songs", "Tides"]
  [boats, songs, tides] = titles.map(title => {
    id = offer_new_subject(speaker, language_id, title)
    for is_ticked in [true, false, true] {
      learner.client.send(Server.learning.set_interest(id, is_ticked))
    }

    id
  }) else never

  Corner {
    archive: Archive { coordinator: admin, language_id },
    speaker,
    learner,
    boats,
    songs,
    tides,
  }
}

fn offer_new_subject(speaker: Member, language_id: Str, title: Title) -> Text {
  id = speaker.client.send(Server.subjects.add(language_id, Wording { title, description: "" }))
  speaker.client.send(Server.teaching.set_open(id, true))
  id
}

// The second edit undoes the first, so that the search can send the first again.
fn Corner.reword_boats(self) {
  plain = Wording { title: "Boats", description: "" }
  fuller = Wording { ..plain, description: "Oars and sails." }
  for change in [Edit.of(plain, fuller), Edit.of(fuller, plain)] {
    _ = @archive.coordinator.send(Server.subjects.update(@boats, change))
  }
}

// They twice leave and come back. Once they're ready, the speaker stops keeping in touch.
fn Corner.part_with_former_learner(self) {
  (admin, name) = (@archive.coordinator, "former-{@speaker.name}")
  client = joined(name)
  client.send(Server.learning.set_interest(@tides, true))
  former = Member { client, id: id_of(admin, name), name }
  for is_told in [true, false] {
    pairing_id = @archive.introduce(@tides, @speaker, former)
    admin.send(Server.people.record_leaving(former.id))
    news = News { pairing_id, speaker: none, learner: :left }
    if is_told { admin.send(Server.follow_up.mark_told(Seen.of(news))) }
    admin.send(Server.people.restore(Seen.of(Absence { person_id: former.id, departure: :left })))
  }

  id = @archive.begin_lessons(@tides, @speaker, former)
  @speaker.take_step(id, :declare_ready)
  @speaker.cut_ties(id)
}

// This pairing is left learning, with a note and a lesson.
fn Corner.hold_lessons_in_boats(self) {
  id = @archive.press_each_button(pair_of(@boats, @speaker, @learner))
  @speaker.take_step(id, :accept)
  @speaker.client.send(
    Server.notebook.add(id, "Word of {@speaker.name}", "Note of {@speaker.name}")
  )
  @speaker.record_lesson(id, "2027-03-01", minutes: 45)
  @learner.remove_lesson(id, "2027-03-01", minutes: 45)
  @speaker.record_lesson(id, "2027-03-01", minutes: 45)
}

// The learner ends up ready to teach tides, and the speaker learns weaving from them.
fn Corner.teach_each_other(self) {
  @archive.coordinator.send(Server.speakers.confirm(@archive.language_id, @learner.id))
  weaving = offer_new_subject(@learner, @archive.language_id, "Weaving")
  @speaker.client.send(Server.learning.set_interest(weaving, true))
  for last_step in [Step.stop, :declare_ready] {
    @speaker.take_step(@archive.begin_lessons(@tides, @speaker, @learner), last_step)
  }

  @learner.take_step(@archive.begin_lessons(weaving, @learner, @speaker), :declare_ready)
}

// The last is left waiting. This comes late, so that the others try it before it's used up.
fn Corner.end_introductions_each_way(self) {
  admin = @archive.coordinator
  introducing = Server.introductions.introduce(pair_of(@songs, @speaker, @learner))
  admin.send(Server.progress.take_step(admin.send(introducing), :cancel))
  @speaker.take_step(admin.send(introducing), :decline)
  @learner.take_step(admin.send(introducing), :leave)
  _ = admin.send(introducing)
}

// The duplicate is offered and ticked. This comes late too, since a merge only works once.
fn Corner.merge_duplicate_into_songs(self) {
  airs = offer_new_subject(@speaker, @archive.language_id, "Airs")
  @learner.client.send(Server.learning.set_interest(airs, true))
  @archive.merge(airs, @songs)
}
