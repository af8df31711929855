import calls { Edit, Seen }
import server/access_test { Customer }
import server/request_search
import server/scenarios { Reply, TestClient, anonymous }
import server/two_worlds
import ../share/stages { Step }
import ./account { joined, signed_in }
import ./community {
  Archive, Member, Ticked, add_learner, after_tick, day, id_of, invited, open_archive, pair_of,
}
import ./main { play }
import ./people { Absence }
import ./records { Pair, Title }
import ./subjects { Wording }
import ./languages
import ./speakers
import ./teaching
import ./learning
import ./introductions
import ./progress
import ./notebook
import ./suggestions
import ./follow_up { News }
import ./lessons { Lesson }

// This fails if a user can see or change what's another's, or use what's only for staff. It finds
// each export by itself. What's meant for every member is listed here.
test "each route keeps users apart" with scenarios {
  set_time_limit(5m)
  access_test.run(play, set_up_users, [
    :shared("/_calls/account/join"),
    :shared("/_calls/reset/*"),
    :shared("/_calls/languages/open_to_me"),
    :shared_input("/_calls/learning/set_interest", "subject_id"),
    :shared("/_calls/subjects/list"),
    :shared("/_calls/subjects/one"),
    // It has the subjects' counts. See the test of those below.
    :shared_reply("/_calls/teaching/own"),
    :shared("/_calls/speakers/own_languages"),
    :shared_input("/_calls/speakers/claim_fluency", "language_id"),
  ])
}

// The test above lets a `:shared` route send anything. This one plays a scene twice, changing only
// a secret, and fails if any route then sends an outsider something different. profiles.tests and
// notebook.tests do the same for their secrets.
test "only a coordinator can tell what a member's email address is" with scenarios {
  set_time_limit(5m)
  two_worlds.run(play, worlds => {
    (admin, (bo, bo_id)) = (signed_in("admin"), invited("bo"))
    _ = worlds.secretly_either(
      owner: admin,
      outsiders: [copy bo, anonymous()],
      () => admin.post_call(Server.people.invite("Ann", "ann@example.com", :member)),
      () => admin.post_call(Server.people.invite("Ann", "amy@example.com", :member)),
    )

    // The test can't make up a Pair by itself.
    pair = Pair { subject_id: "none", speaker_id: id_of(admin, "admin"), learner_id: bo_id }
    for outsider in [bo, anonymous()] {
      _ = outsider.post_call(Server.introductions.introduce(pair))
      _ = outsider.post_call(Server.suggestions.follow(pair))
      _ = outsider.post_call(Server.suggestions.set_aside(pair))
    }
  })
}

test "a speaker can't tell which address their learner has" with scenarios {
  set_time_limit(5m)
  two_worlds.run(play, worlds => {
    Ticked { archive, boats, ann, bo } = after_tick(places: 2)
    mal = add_learner("mal", [boats])
    mal.rename("bo")
    _ = worlds.secretly_either(
      owner: archive.coordinator,
      outsiders: [copy ann.client],
      () => accept(archive, boats, ann, bo),
      () => accept(archive, boats, ann, mal),
    )

    // The test can't make up a Pair by itself.
    _ = ann.client.post_call(Server.introductions.introduce(pair_of(boats, ann, bo)))
    _ = ann.client.post_call(Server.suggestions.follow(pair_of(boats, ann, bo)))
    _ = ann.client.post_call(Server.suggestions.set_aside(pair_of(boats, ann, bo)))
  })
}

type Secret = who_offers | who_ticked | who_learns | how_many_places | how_many_subjects

test "a member can tell a subject's counts, but not who is counted or what places and limits others have"
    with scenarios {
  set_time_limit(5m)
  secret = each(Secret.who_offers, :who_ticked, :who_learns, :how_many_places, :how_many_subjects)
  two_worlds.run(play, worlds => {
    archive = open_archive()
    (boats, songs) = (archive.add_subject("Boats"), archive.add_subject("Songs"))
    (ann, eve) = (archive.add_speaker("ann", [boats]), archive.add_speaker("eve", []))
    (bo, cy) = (add_learner("bo", [boats]), add_learner("cy", [boats]))
    (colleague, classmate) =
      (archive.add_speaker("flo", [boats, songs]), add_learner("di", [boats, songs]))
    lessons = archive.begin_lessons(boats, colleague, classmate)
    colleague.client.send(Server.notebook.add(lessons, "Baatey", "Boat"))
    second = pair_of(songs, colleague, classmate)
    archive.coordinator.send(Server.suggestions.set_aside(second))
    archive.coordinator.send(Server.suggestions.put_back(second))
    _ = archive.coordinator.send(Server.suggestions.follow(second))

    offering = Server.teaching.set_open(songs, true)
    ticking = Server.learning.set_interest(songs, true)
    _ = worlds.secretly_either(
      owner: if secret is :how_many_subjects { bo.client } else { archive.coordinator },
      outsiders: [copy colleague.client, copy classmate.client, anonymous()],
      () => match secret {
        :who_offers => ann.client.post_call(offering)
        :who_ticked => bo.client.post_call(ticking)
        :who_learns => accept(archive, boats, ann, bo)
        :how_many_places => ann.client.post_call(Server.teaching.set_capacity(Edit.of(1, 2)))
        :how_many_subjects => bo.client.post_call(Server.learning.set_limit(Edit.of(3, 4)))
      },
      () => match secret {
        :who_offers => eve.client.post_call(offering)
        :who_ticked => cy.client.post_call(ticking)
        :who_learns => accept(archive, boats, ann, cy)
        :how_many_places => ann.client.post_call(Server.teaching.set_capacity(Edit.of(1, 3)))
        :how_many_subjects => bo.client.post_call(Server.learning.set_limit(Edit.of(3, 5)))
      },
    )
    _ = classmate.client.post_call(Server.introductions.introduce(pair_of(boats, ann, bo)))
    _ = classmate.client.post_call(Server.suggestions.follow(pair_of(boats, ann, bo)))
    _ = classmate.client.post_call(Server.suggestions.set_aside(pair_of(boats, ann, bo)))
  })
}

fn accept(archive: Archive, subject_id: Str, speaker: Member, learner: Member) -> Reply {
  id = archive.introduce(subject_id, speaker, learner)
  speaker.client.post_call(Server.progress.take_step(id, :accept))
}

// Sends generated requests and fails if one breaks a rule or gets a 500.
test "no request breaks a rule" (seed: request_search.Seed) with scenarios {
  set_time_limit(10m)
  request_search.run(play, seed, set_up_users)
}

const only_for_coordinators: List<Text> = [
  "/_calls/people/*",
  "/_calls/follow_up/*",
  "/_calls/introductions/*",
  "/_calls/keepers/*",
  "/_calls/languages/add",
  "/_calls/languages/rename",
  "/_calls/merging/*",
  "/_calls/pairings/addresses",
  "/_calls/pairings/all",
  "/_calls/speakers/rosters",
  "/_calls/speakers/confirm",
  "/_calls/speakers/remove",
  "/_calls/subjects/remove",
  "/_calls/subjects/update",
  "/_calls/suggestions/*",
]

// List what a lower role may use after `except`, so that a route that's added later is refused too.
const only_for_admins = """
  /_calls/people/* except /_calls/people/list /_calls/people/invite /_calls/people/withdraw
  /_calls/people/record_leaving /_calls/people/record_death /_calls/people/restore
  """

// This is called for each of two users, on one server. If the test can't make an export work, it
// prints a line to add here, and a release waits for that.
fn set_up_users(name: Str) -> Customer {
  (user, signed_out, admin) = (joined(name), joined("old-{name}"), signed_in("admin"))
  expect signed_out.post("/_calls/sign_out", "").status() == 204
  ((clerk, _), (leaver, leaver_id)) =
    (invited("clerk-{name}", :coordinator), invited("left-{name}", :coordinator))

  // One invitation is withdrawn, and one is left open so that there's another to withdraw.
  admin.send(Server.people.invite("mistake-{name}", "mistake-{name}@example.com", :member))
  admin.send(Server.people.withdraw(id_of(admin, "mistake-{name}")))
  admin.send(Server.people.invite("spare-{name}", "spare-{name}@example.com", :member))
  spare_id = id_of(admin, "spare-{name}")
  admin.send(Server.people.set_role(spare_id, :member))
  admin.send(Server.people.record_leaving(spare_id))
  admin.send(Server.people.restore(Seen.of(Absence { person_id: spare_id, departure: :left })))

  learner = joined("learner-{name}")
  set_up_lessons(name, admin, user, learner)
  Customer {
    people: [user, learner],
    staff: [copy admin, copy clerk],  // They may see every user's data.
    staff_only: only_for_coordinators,
    refused: [(signed_out, "/_calls/account/my_name"), (clerk, only_for_admins)],
    leavers: [(leaver, admin.new_call(Server.people.record_leaving(leaver_id)))],
  }
}

// Takes every step at least once, and leaves pairings that are learning and waiting.
fn set_up_lessons(name: Str, admin: TestClient, speaker: TestClient, learner: TestClient) {
  (speaker_id, learner_id) = (id_of(admin, name), id_of(admin, "learner-{name}"))

  // Every member may read the names of languages and subjects, so those don't have `name` in them.
  language = admin.send(Server.languages.add("Language {name.size}"))
  admin.send(Server.speakers.confirm(language, speaker_id))
  titles: [Title] = ["Boats", "Songs", "Tides"]
  pairs = titles.map(title => {
    subject_id = speaker.send(Server.subjects.add(language, Wording { title, description: "" }))
    speaker.send(Server.teaching.set_open(subject_id, true))
    for is_ticked in [true, false, true] {
      learner.send(Server.learning.set_interest(subject_id, is_ticked))
    }

    Pair { subject_id, speaker_id, learner_id }
  })

  // The second edit undoes the first, so that the search can send the first again.
  plain = Wording { title: "Boats", description: "" }
  fuller = Wording { ..plain, description: "Oars and sails." }
  for change in [Edit.of(plain, fuller), Edit.of(fuller, plain)] {
    _ = admin.send(Server.subjects.update(pairs[0].subject_id, change))
  }

  // The speaker has stopped keeping in touch with an earlier learner, who twice left and came back.
  joined("former-{name}").send(Server.learning.set_interest(pairs[2].subject_id, true))
  former = Pair { ..pairs[2], learner_id: id_of(admin, "former-{name}") }
  for is_told in [true, false] {
    pairing_id = admin.send(Server.introductions.introduce(former))
    admin.send(Server.people.record_leaving(former.learner_id))
    news = News { pairing_id, speaker: none, learner: :left }
    if is_told { admin.send(Server.follow_up.mark_told(Seen.of(news))) }
    admin.send(Server.people.restore(Seen.of(Absence {
      person_id: former.learner_id,
      departure: :left,
    })))
  }

  speaker.send(Server.progress.stop_keeping_in_touch(teach(admin, speaker, former, :declare_ready)))

  admin.send(Server.suggestions.set_aside(pairs[0]))
  admin.send(Server.suggestions.put_back(pairs[0]))
  learning = admin.send(Server.suggestions.follow(pairs[0]))
  speaker.send(Server.progress.take_step(learning, :accept))
  speaker.send(Server.notebook.add(learning, "Word of {name}", "Note of {name}"))
  lesson = Lesson { pairing_id: learning, day: day("2027-03-01"), minutes: 45 }
  speaker.send(Server.lessons.record(learning, lesson.day, lesson.minutes))
  learner.send(Server.lessons.remove(Seen.of(lesson)))
  speaker.send(Server.lessons.record(learning, lesson.day, lesson.minutes))

  // The learner ends up ready to teach tides, and the speaker learns weaving from them.
  admin.send(Server.speakers.confirm(language, learner_id))
  weaving = learner.send(Server.subjects.add(language, Wording { ..plain, title: "Weaving" }))
  learner.send(Server.teaching.set_open(weaving, true))
  speaker.send(Server.learning.set_interest(weaving, true))
  swapped = Pair { subject_id: weaving, speaker_id: learner_id, learner_id: speaker_id }
  _ = teach(admin, speaker, pairs[2], :stop)
  _ = teach(admin, speaker, pairs[2], :declare_ready)
  _ = teach(admin, learner, swapped, :declare_ready)

  // An introduction comes late, so that the others try it before it's used up.
  introducing = Server.introductions.introduce(pairs[1])
  admin.send(Server.progress.take_step(admin.send(introducing), :cancel))
  speaker.send(Server.progress.take_step(admin.send(introducing), :decline))
  learner.send(Server.progress.take_step(admin.send(introducing), :leave))
  _ = admin.send(introducing)

  // A duplicate that's offered and ticked is merged into songs. That only works once too.
  duplicate_id = speaker.send(Server.subjects.add(language, Wording { ..plain, title: "Airs" }))
  speaker.send(Server.teaching.set_open(duplicate_id, true))
  learner.send(Server.learning.set_interest(duplicate_id, true))
  Archive { coordinator: admin, language_id: language }.merge(duplicate_id, pairs[1].subject_id)
}

fn teach(admin: TestClient, speaker: TestClient, pair: Pair, last_step: Step) -> Text {
  id = admin.send(Server.introductions.introduce(pair))
  for step in [Step.accept, last_step] { speaker.send(Server.progress.take_step(id, step)) }
  id
}
