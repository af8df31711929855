import server/scenarios { checkpoint, wait }
import ./community {
  Paired, Ticked, after_acceptance, after_introduction, after_tick, counts, mail_to,
}
import ./main { play }
import ./records { Offer, Pairing, Subject }
import ./people
import ./progress
import ./speakers
import ./teaching

with scenarios

test "the speaker is mailed about an introduction, and the learner about each answer" {
  play(() => {
    Ticked { archive, boats, ann, bo } = after_tick()
    since = checkpoint()
    id = archive.introduce(boats, ann, bo)
    expect mail_to("ann", since) is [letter]
      and letter.contains("bo would like to learn “Boats” from you")
      and letter.contains("https://app.example/pairings/{id}")

    ann.take_step(id, :accept)
    expect mail_to("bo", since) is [letter] and letter.contains("ann has accepted you")
    ann.take_step(id, :declare_ready)
    expect mail_to("bo", since) is [_, letter] and letter.contains("you're ready to teach “Boats”")
    expect mail_to("ann", since).size == 1
  })
}

test "whoever didn't end a pairing is mailed, unless it ended in a death" {
  play(() => {
    Paired { archive, boats, ann, bo, id } = after_acceptance()
    wait(1m)
    since = checkpoint()
    ending = each(Stage.left, :withdrawn, :departed)
    match ending {
      :left => bo.take_step(id, :leave)
      :withdrawn => ann.withdraw(boats, open_pairings: 1)
      else => archive.coordinator.send(Server.people.record_death(ann.id))
    }

    expect mail_to("ann", since).size == if ending is :left { 1 } else { 0 }
    expect mail_to("bo", since).size == if ending is :withdrawn { 1 } else { 0 }
  })
}

test "the speaker is mailed if an introduction is taken back, and the learner if it's declined" {
  play(() => {
    Paired { archive, boats, ann, bo, id } = after_introduction()
    wait(1m)
    since = checkpoint()
    archive.coordinator.send(Server.progress.take_step(id, :cancel))
    expect mail_to("ann", since) is [letter] and letter.contains("You needn't answer bo")
    expect mail_to("bo", since).is_empty()

    ann.take_step(archive.introduce(boats, ann, bo), :decline)
    expect mail_to("bo", since) is [letter] and letter.contains("ann can't teach you “Boats”")
  })
}

test "a learner who withdrew the subject is told that they're ready, but isn't invited to offer it" {
  play(() => {
    Paired { archive, boats, ann, bo, id } = after_acceptance()
    archive.coordinator.send(Server.speakers.confirm(archive.language_id, bo.id))
    bo.client.send(Server.teaching.set_open(boats, true))
    bo.withdraw(boats)
    wait(1m)
    since = checkpoint()
    ann.take_step(id, :declare_ready)
    expect mail_to("bo", since).map(letter => Text(letter.lines()[0]))
      == ["ann says that you're ready to teach “Boats”."]
    expect counts(archive, boats) == (1, 0)
  })
}

test "a ready learner is invited to offer the subject just when they'd be allowed to" {
  play(() => {
    Paired { archive, boats, ann, bo, id } = after_acceptance()
    songs = archive.add_subject("Songs")
    archive.coordinator.send(Server.speakers.confirm(archive.language_id, bo.id))
    (subject_id, offer) = (each(copy boats, copy songs), each(Offer.all))
    bo.client.send(Server.teaching.set_open(subject_id, offer is :open))
    if offer is :withdrawn { bo.withdraw(subject_id) }
    wait(1m)
    since = checkpoint()
    ann.take_step(id, :declare_ready)
    is_invited = mail_to("bo", since).any(letter => letter.contains("Offer it"))
    expect is_invited
      == (bo.client.post_call(Server.teaching.set_open(boats, true)).status() == 200)
  })
}

test "a notice that was held up isn't sent if it's no longer true, or its reader has died" {
  var db = State {}
  db.subjects.put("boats", Subject { language_id: "manx", title: "Boats", description: "" })
  pair = Pair { subject_id: "boats", speaker_id: "ann", learner_id: "bo" }
  db.pairings.put("1", Pairing { pair, stage: :left, introduced_at: Moment.epoch() })
  expect letter_for(db, Notice { pairing_id: "1", stage: :waiting }) is none
  expect letter_for(db, Notice { pairing_id: "1", stage: :left })?.to_id == "ann"
  db.departures.put("ann", :died)
  expect letter_for(db, Notice { pairing_id: "1", stage: :left }) is none
}
