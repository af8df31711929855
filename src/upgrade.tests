// Starts the server on files that were saved, in a scene, by the last build that had no lessons. In
// them, Ann accepted Bo for five subjects on 1 March 2026.
import server/scenarios { start }
import ./account { signed_in }
import ./community { day, go_to }
import ./lessons
import ./main
import ./pairings
import ./subjects

const first_file: [u8] = embed "../test/before_lessons/state.0"
const second_file: [u8] = embed "../test/before_lessons/state.1"

test "pairings that were under way can't be quiet until the 60th day after the first start"
    with scenarios {
  files: [(Str, [u8])] = [("data/state.0", first_file), ("data/state.1", second_file)]
  scenarios.run(main.main, files: files, () => {
    bo = signed_in("bo")
    kept = bo.send(Server.pairings.as_learner())
    expect kept.size == 5 and kept.all(it => it.accepted_on == day("2026-03-01"))
    bo.send(Server.lessons.record(kept[0].id, day("2026-12-10"), 60))
    for (on, learners) in [
      ("2027-03-01", 1), ("2027-04-01", 1), ("2027-04-29", 1), ("2027-04-30", 0),
    ] {
      go_to(on, at: "12:00")
      start([if on == "2027-04-01" { "TIME_ZONE=Europe/London" } else { "TIME_ZONE=UTC" }])
      later = signed_in("bo")
      expect later.send(Server.subjects.list()).map(it => it.learners) == [learners; 5]
      expect later.send(Server.pairings.as_learner()).map(it => it.status.label)
        == List.filled(5, if learners == 1 { "Learning" } else { "Quiet" })
    }
  })
}
