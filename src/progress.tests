import tasks
import server/scenarios { TestClient, anonymous }
import ./community { Paired, add_learner, after_introduction, offers }
import ./main { play }
import ./teaching
import ./learning
import ./pairings

with scenarios

test "only the speaker can accept a learner, and then declare them ready" {
  play(() => {
    Paired { archive, boats, ann, bo, id } = after_introduction()
    colleague = archive.add_speaker("cy", [boats])
    for step in [Step.accept, :declare_ready] {
      call = Server.progress.take_step(id, step)
      expect bo.client.send(call) fails e and e.message == "Only the speaker can do that."
      expect archive.coordinator.send(call) fails e and e.message == "Only the speaker can do that."
      expect colleague.client.send(call) fails e and e.kind is :not_found
      expect anonymous().send(call) fails e and e.kind is :signed_out
      expect offers(bo).is_empty()
      ann.client.send(call)
    }

    expect offers(bo) == [("Boats", :paused)]
  })
}

test "each person is offered just their own steps, and the server refuses every other" {
  play(() => {
    Paired { archive, ann, bo, id, .. } = after_introduction()
    people = [copy ann.client, copy bo.client, copy archive.coordinator]
    expect_steps(people, id, [[:accept, :decline], [:leave], [:cancel]])
    ann.take_step(id, :accept)
    expect_steps(people, id, [[:declare_ready, :stop], [:leave], []])
    ann.take_step(id, :declare_ready)
    expect_steps(people, id, [[], [], []])
  })
}

fn expect_steps(people: [TestClient], id: Str, allowed: [List<Step>]) {
  for i, person in people {
    expect person.send(Server.pairings.one(id)).steps == allowed[i]
    for step in Step.all.filter(step => not allowed[i].has(step)) {
      expect person.send(Server.progress.take_step(id, step)) fails e and e.kind is :forbidden
    }
  }
}

test "a learner who is ready can take learners of their own, in that subject alone" {
  play(() => {
    Paired { archive, boats, ann, bo, id } = after_introduction()
    expect ann.take_step(id, :declare_ready) fails e
      and e.message == "The speaker hasn't accepted this learner yet."
    ann.take_step(id, :accept)
    ann.take_step(id, :declare_ready)

    cy = add_learner("cy", [boats])
    expect archive.introduce(boats, bo, cy) fails e and e.message.contains("isn't taking learners")
    bo.client.send(Server.teaching.set_open(boats, true))
    _ = archive.begin_lessons(boats, bo, cy)
    songs = archive.add_subject("Songs")
    expect bo.client.send(Server.teaching.set_open(songs, true)) fails e and e.kind is :forbidden
  })
}

test "a second teacher's word doesn't bring back a subject that the learner has withdrawn" {
  play(() => {
    Paired { archive, boats, ann, bo, id } = after_introduction()
    cy = archive.add_speaker("cy", [boats])
    second = archive.begin_lessons(boats, cy, bo)
    ann.take_step(id, :accept)
    ann.take_step(id, :declare_ready)
    bo.withdraw(boats)
    cy.take_step(second, :declare_ready)
    expect offers(bo) == [("Boats", :withdrawn)]
  })
}

test "each way of ending a pairing frees its place, and the speaker is told why it's too late" {
  play(() => {
    Paired { archive, boats, ann, bo, id } = after_introduction()
    (who, step, reason) = each(
      (copy ann.client, Step.decline, "The speaker has already declined."),
      (copy bo.client, Step.leave, "The learner has already left this pairing."),
      (copy archive.coordinator, Step.cancel, "A coordinator has taken this introduction back."),
    )
    expect bo.client.send(Server.learning.set_interest(boats, false)) fails e
      and e.message.contains("Leave that pairing first")
    who.send(Server.progress.take_step(id, step))
    expect ann.take_step(id, :accept) fails e and e.message == reason
    bo.client.send(Server.learning.set_interest(boats, false))
    _ = archive.introduce(boats, ann, add_learner("cy", [boats]))
  })
}

test "a withdrawal ends just that subject's pairings, once the speaker has seen how many" {
  play(() => {
    Paired { archive, boats, ann, bo, id } = after_introduction()
    songs = archive.add_subject("Songs")
    ann.client.send(Server.teaching.set_open(songs, true))
    bo.client.send(Server.learning.set_interest(songs, true))
    cy = archive.add_speaker("cy", [boats])
    (other_subject, other_speaker) =
      (archive.introduce(songs, ann, bo), archive.introduce(boats, cy, bo))

    expect ann.withdraw(boats, open_pairings: 0) fails e and e.code == "changed_elsewhere"
    ann.withdraw(boats, open_pairings: 1)
    expect ann.take_step(id, :accept) fails e
      and e.message == "The speaker has withdrawn this subject."
    ann.take_step(other_subject, :accept)
    cy.take_step(other_speaker, :accept)
  })
}

test "if the speaker accepts just as a coordinator takes it back, only one of them succeeds" {
  play(() => {
    Paired { archive, ann, id, .. } = after_introduction()
    steps = [(copy ann.client, Step.accept), (copy archive.coordinator, Step.cancel)]
    simulate(only: [], () => {
      replies =
        tasks.map_index(2, i => steps[i].0.post_call(Server.progress.take_step(id, steps[i].1)))
      expect replies.map(reply => Int(reply.status())).sorted() == [200, 403]
    })
  })
}

test "an acceptance is saved once, even if the server crashes or its disk fails" {
  play(() => {
    Paired { ann, id, .. } = after_introduction()
    same_call = ann.client.with_header("idempotency-key", "accepting")
    _ = simulate(() => same_call.post_call(Server.progress.take_step(id, :accept)))
    same_call.send(Server.progress.take_step(id, :accept))
    expect ann.take_step(id, :accept) fails e
      and e.message == "The speaker has already accepted this learner."
  })
}
