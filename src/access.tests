import server/access_test { Customer }
import server/request_search
import server/scenarios { TestClient, anonymous }
import server/two_worlds
import ./account { joined, signed_in }
import ./main { play }
import ./people { id_of, invited }
import ./records { Pair, Title }
import ./subjects { Wording }
import ./languages
import ./speakers
import ./teaching
import ./learning
import ./introductions
import ./progress
import ./notebook

// This fails if a user can see or change what's another's, or use what's only for staff. It finds
// each export by itself. What's meant for every member is listed here.
test "each route keeps users apart" with scenarios {
  set_time_limit(5m)
  access_test.run(play, set_up_users, [
    :shared("/_calls/account/join"),
    :shared("/_calls/reset/*"),
    :shared("/_calls/languages/open_to_me"),
    :shared_input("/_calls/learning/set_interest", "subject_id"),
    :shared("/_calls/subjects/list"),
    :shared("/_calls/subjects/one"),
    :shared("/_calls/speakers/own_languages"),
    :shared_input("/_calls/speakers/claim_fluency", "language_id"),
  ])
}

// The test above lets a `:shared` route send anything. This one plays a scene twice, changing only
// a secret, and fails if any route then sends an outsider something different. profiles.tests and
// notebook.tests do the same for their secrets.
test "only a coordinator can tell what a member's email address is" with scenarios {
  set_time_limit(5m)
  two_worlds.run(play, worlds => {
    (admin, (bo, _)) = (signed_in("admin"), invited("bo"))
    _ = worlds.secretly_either(
      owner: admin,
      outsiders: [bo, anonymous()],
      () => admin.post_call(Server.people.invite("Ann", "ann@example.com", :member)),
      () => admin.post_call(Server.people.invite("Ann", "amy@example.com", :member)),
    )
  })
}

// Sends generated requests and fails if one breaks a rule or gets a 500.
test "no request breaks a rule" (seed: request_search.Seed) with scenarios {
  set_time_limit(10m)
  request_search.run(play, seed, set_up_users)
}

const only_for_coordinators: List<Text> = [
  "/_calls/people/*",
  "/_calls/introductions/*",
  "/_calls/keepers/*",
  "/_calls/languages/add",
  "/_calls/languages/rename",
  "/_calls/pairings/all",
  "/_calls/speakers/rosters",
  "/_calls/speakers/confirm",
  "/_calls/speakers/remove",
  "/_calls/subjects/remove",
  "/_calls/subjects/update",
  "/_calls/suggestions/*",
]

// List what a lower role may use after `except`, so that a route that's added later is refused too.
const only_for_admins = """
  /_calls/people/* except /_calls/people/list /_calls/people/invite /_calls/people/withdraw
  /_calls/people/set_disabled /_calls/people/record_death
  """

// This is called for each of two users, on one server. If the test can't make an export work, it
// prints a line to add here, and a release waits for that.
fn set_up_users(name: Str) -> Customer {
  (user, signed_out, admin) = (joined(name), joined("old-{name}"), signed_in("admin"))
  expect signed_out.post("/_calls/sign_out", "").status() == 204
  ((clerk, _), (leaver, leaver_id)) =
    (invited("clerk-{name}", :coordinator), invited("left-{name}", :coordinator))

  learner = joined("learner-{name}")
  set_up_lessons(name, admin, user, learner)

  // This invitation is left open, so that there's one to withdraw.
  admin.send(Server.people.invite("spare-{name}", "spare-{name}@example.com", :member))
  admin.send(Server.people.set_role(id_of(admin, "spare-{name}"), :member))
  Customer {
    people: [user, learner],
    staff: [copy admin, copy clerk],  // They may see every user's data.
    staff_only: only_for_coordinators,
    refused: [(signed_out, "/_calls/account/my_name"), (clerk, only_for_admins)],
    leavers: [(leaver, admin.new_call(Server.people.set_disabled(leaver_id, true)))],
  }
}

// Takes two pairings through most of their stages, and leaves one learning and one waiting.
fn set_up_lessons(name: Str, admin: TestClient, speaker: TestClient, learner: TestClient) {
  (speaker_id, learner_id) = (id_of(admin, name), id_of(admin, "learner-{name}"))

  // Every member may read the names of languages and subjects, so those don't have `name` in them.
  language = admin.send(Server.languages.add("Language {name.size}"))
  admin.send(Server.speakers.confirm(language, speaker_id))
  titles: [Title] = ["Boats", "Songs"]
  pairs = titles.map(title => {
    subject_id = speaker.send(Server.subjects.add(language, Wording { title, description: "" }))
    speaker.send(Server.teaching.set_open(subject_id, true))
    for is_ticked in [true, false, true] {
      learner.send(Server.learning.set_interest(subject_id, is_ticked))
    }

    Pair { subject_id, speaker_id, learner_id }
  })

  learning = admin.send(Server.introductions.introduce(pairs[0]))
  speaker.send(Server.progress.take_step(learning, :accept))
  speaker.send(Server.notebook.add(learning, "Word of {name}", "Note of {name}"))

  introducing = Server.introductions.introduce(pairs[1])
  admin.send(Server.progress.take_step(admin.send(introducing), :cancel))
  speaker.send(Server.progress.take_step(admin.send(introducing), :decline))
  _ = admin.send(introducing)
}
