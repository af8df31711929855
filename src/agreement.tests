// Plays generated histories on both the server and model.tests, and compares them after each
// action.
import calls { Edit, Seen }
import random { Rng }
import server/scenarios { TestClient, kill, start, wait }
import ../share/stages { Step }
import ./account { signed_in }
import ./community { Archive, Member, new_member, open_archive }
import ./main { play }
import ./model { Action, Model, Trio }
import ./records { Capacity, Pair, Title }
import ./teaching { Commitment }
import ./suggestions { Holdup }
import ./introductions
import ./learning
import ./pairings
import ./people
import ./progress
import ./subjects

const names: List<Text> = ["ann", "bo", "cy", "di", "ed", "flo"]
const speakers = 3  // The first of those are confirmed.

test "the server agrees with a plain model of the rules" (seed: u32) with scenarios {
  set_time_limit(5m)
  play(() => {
    var rng = random.new(seed), world = open_world()
    var plain = Model { fluent: Set.of(List.filled_by(speakers, person => person)) }
    for turn in 0..80 {
      action = choose(edit rng, plain)
      is_allowed = world.send(plain, action)
      expect (action, is_allowed) == (action, plain.apply(action))
      if turn == 50 {
        kill()
        start([])
      }

      world.expect_figures(plain)
      world.expect_board(plain)
      wait(1s)
    }
  })
}

// Most drawn actions would be refused, so this usually draws until it has one that's allowed.
fn choose(edit rng: Rng, plain: Model) -> Action {
  (kind, tries) = (rng.below(44), if rng.below(5) == 0 { 1 } else { 50 })
  for _ in 1..tries {
    action = draw(edit rng, kind, plain)
    var trial = copy plain
    if trial.apply(action) { return action }
  }

  draw(edit rng, kind, plain)
}

fn draw(edit rng: Rng, kind: Int, plain: Model) -> Action {
  (person, subject) = (rng.below(model.people), rng.below(model.subject_count))
  trio = Trio { subject, speaker: person, learner: rng.below(model.people) }
  match kind {
    0..=5 => :offer(person, subject, rng.below(6) > 0)
    6 => :withdraw(person, subject)
    7..=9 => :set_places(person, rng.below(4))
    10..=16 => :introduce(trio)
    17..=25 if not plain.pairings.is_empty() => {
      step = rng.choice(Step.all[..] + [Step.accept, :accept, :accept, :declare_ready]) else never
      :step(rng.below(model.people + 1), rng.below(plain.pairings.size), step)
    }
    26 => :set_aside(trio)
    27 => :put_back(rng.choice(plain.aside) else trio)
    28 => :depart(person, rng.chance(0.5))
    29 => :restore(rng.choice(plain.gone.keys()) else person)
    30..=33 if not plain.pairings.is_empty() =>
      :cut_ties(rng.below(model.people + 1), rng.below(plain.pairings.size))
    else => :tick(person, subject, rng.below(8) > 0)
  }
}

// The server's side, with the id that goes with each of the model's numbers.
data World {
  archive: Archive,
  members: List<Member>,
  subject_ids: List<Text>,
  pairing_ids: List<Text> = [],
}

fn open_world() -> World {
  archive = open_archive()
  titles: [Title] = ["Tides", "Boats", "Songs"]
  World {
    members: names.map(name => if names[..speakers].has(name) {
      archive.add_speaker(name, [])
    } else {
      new_member(name)
    }),
    subject_ids: titles.map(title => archive.add_subject(title)),
    archive,
  }
}

fn World.client(self, person: Int) -> TestClient {
  if person == model.coordinator { @archive.coordinator } else { @members[person].client }
}

fn World.pair(self, trio: Trio) -> Pair {
  community.pair_of(@subject_ids[trio.subject], @members[trio.speaker], @members[trio.learner])
}

// Returns whether the server allowed it.
fn World.send(edit self, plain: Model, action: Action) -> Bool {
  @try_send(plain, action) catch e {
    expect e.kind is :invalid | :forbidden | :not_found | :signed_out
    return false
  }

  true
}

fn World.try_send(edit self, plain: Model, action: Action) {
  office = copy @archive.coordinator
  match action {
    :offer(person, subject, is_open) =>
      @client(person).send(Server.teaching.set_open(@subject_ids[subject], is_open))
    :withdraw(person, subject) => {
      open_pairings = plain.pairings.count(it => {
        it.trio.speaker == person
          and it.trio.subject == subject
          and it.stage is :waiting | :learning
      })

      @members[person].withdraw(@subject_ids[subject], open_pairings: open_pairings)
    }
    :set_places(person, places) => @members[person].set_places(Capacity.of(places) else never)
    :tick(person, subject, is_ticked) =>
      @client(person).send(Server.learning.set_interest(@subject_ids[subject], is_ticked))
    :introduce(trio) => @pairing_ids.push(office.send(Server.introductions.introduce(@pair(trio))))
    :step(person, pairing, step) =>
      @client(person).send(Server.progress.take_step(@pairing_ids[pairing], step))
    :cut_ties(person, pairing) =>
      @client(person).send(Server.progress.stop_keeping_in_touch(@pairing_ids[pairing]))
    :set_aside(trio) => office.send(Server.suggestions.set_aside(@pair(trio)))
    :put_back(trio) => office.send(Server.suggestions.put_back(@pair(trio)))
    :depart(person, true) => office.send(Server.people.record_death(@members[person].id))
    :depart(person, false) => office.send(Server.people.record_leaving(@members[person].id))
    :restore(person) => {
      @archive.restore(@members[person])
      @members[person].client = signed_in(names[person])
    }
  }
}

fn World.expect_figures(self, plain: Model) {
  office = @archive.coordinator
  expect office.send(Server.pairings.all()).reversed().map(it => (it.stage, it.has_cut_ties))
    == plain.pairings.map(it => (it.stage, it.is_cut))
  for shown in office.send(Server.subjects.list()) {
    subject = @subject_ids.find(shown.id) else never
    expect (shown.teachers, shown.learners, shown.hopefuls) == plain.counts(subject)
  }
}

fn World.expect_board(self, plain: Model) {
  board = @archive.coordinator.send(Server.suggestions.board())
  var suggested = List<Trio>(), unmatched = List<(Text, Text, Holdup)>()
  var wishes = plain.wishes()
  while not wishes.is_empty() {
    tick = plain.next(wishes, suggested)
    wishes.retain(other => other != tick)
    best = plain.best(tick, suggested)
    if best.is_empty() {
      unmatched.push((@subject_ids[tick.1], names[tick.0], holdup(plain, tick)))
      continue
    }

    expect board.suggestions.size > suggested.size
    shown = board.suggestions[suggested.size]
    expect best.map(trio => @pair(trio)).has(shown.pair)
    trio = best.first_where(trio => @pair(trio) == shown.pair) else never
    expect (shown.speaker.name, shown.learner.name) == (names[trio.speaker], names[trio.learner])
    expect shown.free_places == plain.free_places(trio.speaker, [])
    suggested.push(trio)
  }

  expect board.suggestions.size == suggested.size
  expect board.unmatched.map(it => (copy it.subject_id, copy it.learner.name, it.holdup))
    == unmatched
}

fn holdup(plain: Model, tick: (Int, Int)) -> Holdup {
  if plain.counts(tick.1).0 == 0 { return :no_teacher }
  if plain.candidates(tick).is_empty() { :nobody_available } else { :no_place }
}
