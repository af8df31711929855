// Plays generated histories on both the server and model.tests, and compares them after each
// action.
import calls { Seen }
import random { Rng }
import time { Date }
import server/scenarios { TestClient, kill, move_clock, start, wait }
import ../share/stages { Step }
import ./account { signed_in }
import ./community { Archive, Member, new_member, open_archive }
import ./main { play }
import ./model { Action, Model, Trio }
import ./records { Capacity, Minutes, Pair, StudyLimit, Title }
import ./teaching
import ./suggestions { Holdup }
import ./follow_up { News }
import ./lessons { Lesson }
import ./introductions
import ./learning
import ./pairings
import ./people
import ./progress
import ./subjects

const names: List<Text> = ["ann", "bo", "cy", "di", "ed", "flo"]
const speakers = 3  // The first of those are confirmed.

test "the server agrees with a plain model of the rules" (seed: u32) with scenarios {
  set_time_limit(5m)
  play(() => {
    var rng = random.new(seed), world = open_world()
    var plain = Model { fluent: Set.of(List.filled_by(speakers, person => person)) }
    for turn in 0..110 {
      action = choose(edit rng, plain)
      is_allowed = world.send(plain, action)
      expect (action, is_allowed) == (action, plain.apply(action))
      if turn == 70 {
        kill()
        start([])
      }

      world.expect_figures(plain)
      plain.suggested = world.checked_board(plain)
      world.expect_other_presses_refused(plain)
      world.expect_follow_ups(plain)
      wait(1s)
    }
  })
}

// Most drawn actions would be refused, so this usually draws until it has one that's allowed.
fn choose(edit rng: Rng, plain: Model) -> Action {
  (kind, tries) = (rng.below(63), if rng.below(5) == 0 { 1 } else { 50 })
  for _ in 1..tries {
    action = draw(edit rng, kind, plain)
    var trial = copy plain
    if trial.apply(action) { return action }
  }

  draw(edit rng, kind, plain)
}

fn draw(edit rng: Rng, kind: Int, plain: Model) -> Action {
  (person, subject) = (rng.below(model.people), rng.below(model.subject_count))
  trio = Trio { subject, speaker: person, learner: rng.below(model.people) }
  match kind {
    0..=5 => :offer(person, subject, rng.below(6) > 0)
    6 => :withdraw(person, subject)
    7..=9 => :set_places(person, rng.below(4))
    10..=14 => :introduce(trio)
    15..=16 => :follow(trio)
    17..=25 if not plain.pairings.is_empty() => {
      step = rng.choice(Step.all[..] + [Step.accept, :accept, :accept, :declare_ready]) else never
      :step(rng.below(model.people + 1), rng.below(plain.pairings.size), step)
    }
    26 => :set_aside(trio)
    27 => :put_back(rng.choice(plain.aside) else trio)
    28 => :depart(person, rng.chance(0.5))
    29 => :restore(rng.choice(plain.gone.keys()) else person)
    30..=33 if not plain.pairings.is_empty() =>
      :cut_ties(rng.below(model.people + 1), rng.below(plain.pairings.size))
    34..=38 if not plain.pairings.is_empty() => {
      day = plain.today - (rng.choice([-1, 0, 0, 1, 14, 59, 60, 61]) else never)
      :record(rng.below(model.people + 1), rng.below(plain.pairings.size), day, 5 + rng.below(596))
    }
    39..=40 if not plain.pairings.is_empty() => {
      at = rng.below(plain.pairings.size)
      :remove_lesson(
        rng.below(model.people + 1),
        at,
        rng.choice(plain.pairings[at].lessons.keys()) else 0,
      )
    }
    41..=43 => :set_limit(person, rng.below(4))
    44 if not plain.pairings.is_empty() =>
      :tell(rng.below(model.people + 1), rng.below(plain.pairings.size))
    45..=49 => :pass(rng.choice([1, 1, 13, 14, 46, 59, 60]) else never)
    50..=52 => :merge(rng.below(model.people + 1), subject, rng.below(model.subject_count))
    else => :tick(person, subject, rng.below(8) > 0)
  }
}

// The server's side, with the id that goes with each of the model's numbers.
data World {
  archive: Archive,
  members: List<Member>,
  subject_ids: List<Text>,
  pairing_ids: List<Text> = [],
}

fn open_world() -> World {
  archive = open_archive()
  titles: [Title] = ["Tides", "Boats", "Songs"]
  World {
    members: names.map(name => if names[..speakers].has(name) {
      archive.add_speaker(name, [])
    } else {
      new_member(name)
    }),
    subject_ids: titles.map(title => archive.add_subject(title)),
    archive,
  }
}

// A scene starts on the model's day 0.
fn date(day: Int) -> Date { community.day("2027-03-01").plus_days(day) else never }

fn World.client(self, person: Int) -> TestClient {
  if person == model.coordinator { @archive.coordinator } else { @members[person].client }
}

fn World.pair(self, trio: Trio) -> Pair {
  community.pair_of(@subject_ids[trio.subject], @members[trio.speaker], @members[trio.learner])
}

// Returns whether the server allowed it.
fn World.send(edit self, plain: Model, action: Action) -> Bool {
  @try_send(plain, action) catch e {
    expect e.kind is :invalid | :forbidden | :not_found | :signed_out
    return false
  }

  true
}

fn World.try_send(edit self, plain: Model, action: Action) {
  office = copy @archive.coordinator
  match action {
    :offer(person, subject, is_open) =>
      @client(person).send(Server.teaching.set_open(@subject_ids[subject], is_open))
    :withdraw(person, subject) => {
      open_pairings = plain.pairings.count(it => {
        it.trio.speaker == person
          and it.trio.subject == subject
          and it.stage is :waiting | :learning
      })

      @members[person].withdraw(@subject_ids[subject], open_pairings: open_pairings)
    }
    :set_places(person, places) => @members[person].set_places(Capacity.of(places) else never)
    :tick(person, subject, is_ticked) =>
      @client(person).send(Server.learning.set_interest(@subject_ids[subject], is_ticked))
    :introduce(trio) => @pairing_ids.push(office.send(Server.introductions.introduce(@pair(trio))))
    :follow(trio) => @pairing_ids.push(office.send(Server.suggestions.follow(@pair(trio))))
    :step(person, pairing, step) =>
      @client(person).send(Server.progress.take_step(@pairing_ids[pairing], step))
    :cut_ties(person, pairing) =>
      @client(person).send(Server.progress.stop_keeping_in_touch(@pairing_ids[pairing]))
    :set_aside(trio) => office.send(Server.suggestions.set_aside(@pair(trio)))
    :put_back(trio) => office.send(Server.suggestions.put_back(@pair(trio)))
    :depart(person, true) => office.send(Server.people.record_death(@members[person].id))
    :depart(person, false) => office.send(Server.people.record_leaving(@members[person].id))
    :restore(person) => {
      @archive.restore(@members[person])
      @members[person].client = signed_in(names[person])
    }
    :record(person, at, day, minutes) => @client(person)
      .send(Server.lessons.record(@pairing_ids[at], date(day), Minutes.of(minutes) else never))
    :remove_lesson(person, at, day) => {
      minutes = Minutes.of(plain.pairings[at].lessons.get(day) else 5) else never
      lesson = Lesson { pairing_id: @pairing_ids[at], day: date(day), minutes }
      @client(person).send(Server.lessons.remove(Seen.of(lesson)))
    }
    :set_limit(person, limit) => @members[person].set_limit(StudyLimit.of(limit) else never)
    :tell(person, at) => {
      (everyone, pair) = (office.send(Server.people.list()), @pair(plain.pairings[at].trio))
      news = News {
        pairing_id: @pairing_ids[at],
        speaker: everyone.first_where(it => it.id == pair.speaker_id)?.departure,
        learner: everyone.first_where(it => it.id == pair.learner_id)?.departure,
      }

      @client(person).send(Server.follow_up.mark_told(Seen.of(news)))
    }
    :merge(person, duplicate, kept) => {
      @client(person).send(@archive.merge_call(@subject_ids[duplicate], @subject_ids[kept]))
      @subject_ids[duplicate] =
        @archive.add_subject(Title.of("After {@subject_ids[duplicate]}") else never)
    }
    :pass(count) => {
      move_clock(24h * count)
      @archive = @archive.again()
      for person in 0..model.people {
        if not plain.gone.has(person) { @members[person] = @members[person].again() }
      }
    }
  }
}

fn World.expect_figures(self, plain: Model) {
  office = @archive.coordinator
  all = office.send(Server.pairings.all()).reversed()
  expect all.map(it => (it.stage, it.has_cut_ties, it.status is :quiet))
    == plain.pairings.map(it => (it.stage, it.is_cut, plain.is_quiet(it)))
  expect all.map(it => copy it.subject_id)
    == plain.pairings.map(it => copy @subject_ids[it.trio.subject])
  expect all.map(it => (it.latest_lesson, it.total_minutes)) == plain.pairings.map(
    it => (it.lessons.keys().max().map(day => date(day)), it.lessons.values().sum())
  )
  for shown in office.send(Server.subjects.list()) {
    subject = @subject_ids.find(shown.id) else never
    expect (shown.teachers, shown.learners, shown.hopefuls) == plain.counts(subject)
  }
}

// Returns the suggestions.
fn World.checked_board(self, plain: Model) -> List<Trio> {
  board = @archive.coordinator.send(Server.suggestions.board())
  var suggested = List<Trio>(), unmatched = List<(Text, Text, Holdup)>()
  var wishes = plain.wishes()
  while not wishes.is_empty() {
    tick = plain.next(wishes, suggested)
    wishes.retain(other => other != tick)
    best = plain.best(tick, suggested)
    if best.is_empty() {
      unmatched.push((@subject_ids[tick.1], names[tick.0], holdup(plain, tick, suggested)))
      continue
    }

    expect board.suggestions.size > suggested.size
    shown = board.suggestions[suggested.size]
    expect best.map(trio => @pair(trio)).has(shown.pair)
    trio = best.first_where(trio => @pair(trio) == shown.pair) else never
    expect (shown.speaker.name, shown.learner.name) == (names[trio.speaker], names[trio.learner])
    expect shown.free_places == plain.free_places(trio.speaker, [])
    suggested.push(trio)
  }

  expect board.suggestions.size == suggested.size
  expect board.unmatched.map(it => (copy it.subject_id, copy it.learner.name, it.holdup))
    == unmatched
  suggested
}

// Any pair who could be suggested may still be on someone's screen.
fn World.expect_other_presses_refused(edit self, plain: Model) {
  for trio in plain.wishes().flat_map(tick => plain.candidates(tick)) {
    if plain.suggested.has(trio) { continue }
    for press in [Action.follow(trio), :set_aside(trio)] {
      expect (press, @send(plain, press)) == (press, false)
    }
  }
}

fn holdup(plain: Model, tick: (Int, Int), suggested: [Trio]) -> Holdup {
  if plain.counts(tick.1).0 == 0 { return :no_teacher }
  if plain.candidates(tick).is_empty() { return :nobody_available }
  if plain.is_at_limit(tick, suggested) { :at_limit } else { :no_place }
}

fn World.expect_follow_ups(self, plain: Model) {
  expect @archive.coordinator.send(Server.follow_up.list())
      .map(it => (copy it.pairing_id, it.since))
    == plain.follow_ups().map(((at, day)) => (copy @pairing_ids[at], date(day)))
}
