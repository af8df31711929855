import tasks
import server/scenarios
import ./community { Ticked, add_learner, after_tick, open_archive, pair_of }
import ./main { play }
import ./teaching
import ./learning

with scenarios

test "an introduction is refused with its reason, unless both have asked for it" {
  play(() => {
    archive = open_archive()
    (boats, songs) = (archive.add_subject("Boats"), archive.add_subject("Songs"))
    (ann, bo) = (archive.add_speaker("ann", [boats, songs]), add_learner("bo", [boats]))
    expect archive.introduce(songs, ann, bo) fails e
      and e.message == "That learner hasn't ticked this subject."
    expect archive.introduce(boats, ann, ann) fails e
      and e.message == "That learner knows this subject well enough to teach it."

    ann.client.send(Server.teaching.set_open(boats, false))
    expect archive.introduce(boats, ann, bo) fails e
      and e.message == "That speaker isn't taking learners for this subject."
    ann.client.send(Server.teaching.set_open(boats, true))
    _ = archive.introduce(boats, ann, bo)
    expect archive.introduce(boats, ann, bo) fails e
      and e.message == "These two are already paired for this subject."

    bo.client.send(Server.learning.set_interest(songs, true))
    ann.withdraw(songs)
    expect archive.introduce(songs, ann, bo) fails e
      and e.message == "That speaker has withdrawn this subject."
  })
}

test "neither of a pair can introduce themselves" {
  play(() => {
    Ticked { boats, ann, bo, .. } = after_tick()
    for member in [copy ann, copy bo] {
      expect member.client.send(Server.introductions.introduce(pair_of(boats, ann, bo))) fails e
        and e.kind is :forbidden
    }
  })
}

test "a place is for one person, whatever their subjects, and there's none during a rest" {
  play(() => {
    archive = open_archive()
    all = [archive.add_subject("Boats"), archive.add_subject("Songs"), archive.add_subject("Tides")]
    (ann, bo, cy) =
      (archive.add_speaker("ann", all), add_learner("bo", all), add_learner("cy", all))
    _ = archive.introduce(all[0], ann, bo)
    _ = archive.introduce(all[1], ann, bo)
    expect archive.introduce(all[0], ann, cy) fails e
      and e.message == "That speaker has no free place."
    ann.set_places(0)
    expect archive.introduce(all[2], ann, bo) fails e
      and e.message == "That speaker has no free place."
  })
}

test "four introductions race for two places, and exactly two are made" {
  play(() => {
    archive = open_archive()
    boats = archive.add_subject("Boats")
    ann = archive.add_speaker("ann", [boats], places: 2)
    pairs = ["bo", "cy", "di", "ed"].map(name => pair_of(boats, ann, add_learner(name, [boats])))
    simulate(only: [], () => {
      replies = tasks.map_index(pairs.size, i => {
        archive.coordinator.post_call(Server.introductions.introduce(pairs[i]))
      })

      expect replies.count(reply => reply.status() == 200) == 2
      expect replies.count(reply => reply.contains("no free place")) == 2
    })
  })
}
