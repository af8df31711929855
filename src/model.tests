// A plain model of NOTES.md, which agreement.tests compares the server with. People, subjects
// and days are numbers. It calls none of the server's functions, so keep it that way.
import ../share/stages { Stage, Step }
import ./records { Offer }

pub const people = 6
pub const subject_count = 3
pub const coordinator = people  // who is none of those

pub data Trio { subject: Int, speaker: Int, learner: Int }

pub data Pairing {
  trio: Trio,
  stage: Stage,
  introduced: Int,
  moved: Int = 0,                  // the day of its latest step
  lessons: Map<Int, Int> = Map(),  // minutes, by day
  is_cut: Bool = false,
  is_told: Bool = false,
}

pub type Action =
  | offer(person: Int, subject: Int, is_open: Bool)
  | withdraw(person: Int, subject: Int)
  | set_places(person: Int, places: Int)
  | tick(person: Int, subject: Int, is_ticked: Bool)
  | introduce(Trio)
  | follow(Trio)
  | step(person: Int, pairing: Int, step: Step)
  | cut_ties(person: Int, pairing: Int)
  | set_aside(Trio)
  | put_back(Trio)
  | depart(person: Int, has_died: Bool)
  | restore(person: Int)
  | record(person: Int, pairing: Int, day: Int, minutes: Int)
  | remove_lesson(person: Int, pairing: Int, day: Int)
  | set_limit(person: Int, limit: Int)
  | tell(person: Int, pairing: Int)
  | merge(person: Int, duplicate: Int, kept: Int)  // A new subject gets the duplicate's number.
  | pass(days: Int)

pub data Model {
  fluent: Set<Int>,
  offers: Map<(Int, Int), Offer> = Map(),  // by person and subject
  ticks: List<(Int, Int)> = [],            // the same, oldest first
  places: Map<Int, Int> = Map(),
  pairings: List<Pairing> = [],
  aside: List<Trio> = [],
  gone: Set<Int> = Set(),
  limits: Map<Int, Int> = Map(),
  today: Int = 0,

  // The rules leave a tie between teachers open, so this is the server's list, once it's been
  // checked.
  suggested: List<Trio> = [],
}

fn Trio.has_same_two(self, other: Trio) -> Bool {
  Set.of([@speaker, @learner]) == Set.of([other.speaker, other.learner])
}

fn Pairing.is_open(self) -> Bool { @stage is :waiting | :learning }

fn Pairing.lets_change_lessons(self, person: Int) -> Bool {
  @stage is :learning and (person == @trio.speaker or person == @trio.learner)
}

// For one that's learning, whose latest step was its acceptance.
fn Pairing.quiet_day(self) -> Int { (@lessons.keys().max() else @moved) + 60 }

pub fn Model.is_quiet(self, pairing: Pairing) -> Bool {
  pairing.stage is :learning and @today >= pairing.quiet_day()
}

// Returns false, and changes nothing, if the server should refuse it.
pub fn Model.apply(edit self, action: Action) -> Bool {
  match action {
    :offer(person, subject, is_open) => {
      was = @offers.get((person, subject))
      if @gone.has(person) or was == :withdrawn or (was is none and not @fluent.has(person)) {
        return false
      }

      @offers[(person, subject)] = if is_open { :open } else { :paused }
    }
    :withdraw(person, subject) => {
      if @gone.has(person) or not @offers.has((person, subject)) { return false }
      @offers[(person, subject)] = :withdrawn
      @end_where(:withdrawn, trio => trio.speaker == person and trio.subject == subject)
    }
    :set_places(person, places) => {
      if @gone.has(person) { return false }
      @places[person] = places
    }
    :tick(person, subject, is_ticked) =>
      return not @gone.has(person) and @tick(person, subject, is_ticked)
    :introduce(trio) => {
      if not @may_introduce(trio)
          or not @has_room(trio, [])
          or @is_at_limit((trio.learner, trio.subject), []) {
        return false
      }

      @pairings.push(Pairing { trio, stage: :waiting, introduced: @today })
    }
    :follow(trio) => {
      if not @suggested.has(trio) { return false }
      @pairings.push(Pairing { trio, stage: :waiting, introduced: @today })
    }
    :step(person, pairing, step) =>
      return not @gone.has(person) and @take_step(person, pairing, step)
    :cut_ties(person, pairing) => return not @gone.has(person) and @cut_ties(person, pairing)
    :set_aside(trio) => {
      if not @suggested.has(trio) { return false }
      @aside.push(trio)
    }
    :put_back(trio) => @aside.retain(other => other != trio)
    :depart(person, _) => {
      @gone.add(person)
      @end_where(:departed, trio => trio.speaker == person or trio.learner == person)
    }
    :restore(person) => { @gone.swap_remove(person) }
    :record(person, at, day, minutes) => {
      edit pairing = @pairings[at]
      if not pairing.lets_change_lessons(person) or pairing.lessons.has(day) { return false }
      if day < pairing.moved or day > @today { return false }
      pairing.lessons[day] = minutes
    }
    :remove_lesson(person, at, day) => {
      if not @pairings[at].lets_change_lessons(person) { return false }
      _ = @pairings[at].lessons.swap_remove(day)
    }
    :set_limit(person, limit) => {
      if @gone.has(person) { return false }
      @limits[person] = limit
    }
    :tell(person, at) => {
      if person != coordinator or @pairings[at].stage is not :departed { return false }
      @pairings[at].is_told = true
    }
    :merge(person, duplicate, kept) => return person == coordinator and @merge(duplicate, kept)
    :pass(days) => @today += days
  }

  true
}

fn Model.end_where(edit self, stage: Stage, is_affected: fn(Trio) -> Bool) {
  for edit pairing in @pairings {
    if pairing.is_open() and is_affected(pairing.trio) {
      pairing.stage = stage
      pairing.moved = @today
    }
  }
}

fn Model.tick(edit self, person: Int, subject: Int, is_ticked: Bool) -> Bool {
  if is_ticked {
    if @offers.has((person, subject)) { return false }
    if not @ticks.has((person, subject)) { @ticks.push((person, subject)) }
  } else {
    if @is_at(person, subject, :waiting) or @is_at(person, subject, :learning) { return false }
    @ticks.retain(tick => tick != (person, subject))
  }

  true
}

fn Model.take_step(edit self, person: Int, at: Int, step: Step) -> Bool {
  Pairing { trio, stage, .. } = copy @pairings[at]
  @pairings[at].stage = match (step, stage) {
    (:accept, :waiting) if person == trio.speaker => :learning
    (:decline, :waiting) if person == trio.speaker => :declined
    (:declare_ready, :learning) if person == trio.speaker => :ready
    (:stop, :learning) if person == trio.speaker => :stopped
    (:leave, :waiting | :learning) if person == trio.learner => :left
    (:cancel, :waiting) if person == coordinator => :canceled
    else => return false
  }

  @pairings[at].moved = @today
  key = (trio.learner, trio.subject)
  if step is :declare_ready and not @offers.has(key) { @offers[key] = :paused }
  true
}

fn Model.cut_ties(edit self, person: Int, at: Int) -> Bool {
  Pairing { trio, stage, is_cut, .. } = copy @pairings[at]
  if stage is not :ready or is_cut or (person != trio.speaker and person != trio.learner) {
    return false
  }

  if @pairings.any(it => it.trio.has_same_two(trio) and it.is_open()) { return false }
  for edit pairing in @pairings {
    if pairing.trio.has_same_two(trio) and pairing.stage is :ready { pairing.is_cut = true }
  }

  true
}

fn Model.merge(edit self, duplicate: Int, kept: Int) -> Bool {
  if duplicate == kept { return false }
  var merged = copy self
  for person in 0..people {
    theirs = [duplicate, kept].filter_map(subject => @offers.get((person, subject)))
    is_torn = theirs.has(:withdrawn) and (theirs.has(:open) or theirs.has(:paused))
    if is_torn and not @gone.has(person) { return false }
    _ = merged.offers.swap_remove((person, duplicate))
    if [Offer.withdrawn, :open, :paused].first_where(it => theirs.has(it)) is some(offer) {
      merged.offers[(person, kept)] = offer
    }
  }

  // A Set keeps the first of two that are the same, which is the older.
  merged.ticks =
    Set.of(@ticks.map(tick => if tick.1 == duplicate { (tick.0, kept) } else { tick })).keys()
  for edit trio in merged.aside {
    if trio.subject == duplicate { trio.subject = kept }
  }

  for edit pairing in merged.pairings {
    if pairing.trio.subject == duplicate { pairing.trio.subject = kept }
  }

  open = merged.holding([])
  if Set.of(open).size < open.size { return false }
  self = merged
  true
}

fn Model.is_at(self, person: Int, subject: Int, stage: Stage) -> Bool {
  @pairings.any(
    it => it.trio.learner == person and it.trio.subject == subject and it.stage == stage
  )
}

fn Model.is_current(self, person: Int, subject: Int) -> Bool {
  @pairings.any(it => {
    it.trio.learner == person
      and it.trio.subject == subject
      and it.stage is :learning
      and not @is_quiet(it)
  })
}

fn Model.may_introduce(self, trio: Trio) -> Bool {
  @offers.get((trio.speaker, trio.subject)) == :open
    and @ticks.has((trio.learner, trio.subject))
    and not @offers.has((trio.learner, trio.subject))
    and not (@gone.has(trio.speaker) or @gone.has(trio.learner))
    and not @pairings.any(it => it.trio == trio and it.is_open())
}

fn Model.holding(self, extra: [Trio]) -> List<Trio> {
  @pairings.filter(it => it.is_open()).map(it => it.trio) + extra
}

// This is below 0 for a speaker who has more learners than they want. `extra` hold places too.
pub fn Model.free_places(self, speaker: Int, extra: [Trio]) -> Int {
  learners = Set.of(@holding(extra).filter(it => it.speaker == speaker).map(it => it.learner))
  (@places.get(speaker) else 1) - learners.size
}

fn Model.has_room(self, trio: Trio, extra: [Trio]) -> Bool {
  @free_places(trio.speaker, extra + [trio]) >= 0
}

// Whether this tick's subject would be one too many. `extra` count too.
pub fn Model.is_at_limit(self, tick: (Int, Int), extra: [Trio]) -> Bool {
  studied = Set.of(@holding(extra).filter(it => it.learner == tick.0).map(it => it.subject))
  not studied.has(tick.1) and studied.size >= (@limits.get(tick.0) else 3)
}

// ## What should be shown

// Returns how many teachers, learners and hopefuls the subject has.
pub fn Model.counts(self, subject: Int) -> (Int, Int, Int) {
  var teachers = 0, learners = 0
  for person in 0..people {
    if @gone.has(person) { continue }
    if @offers.get((person, subject)) is some(:open | :paused) {
      teachers += 1
    } else if @is_current(person, subject) {
      learners += 1
    }
  }

  (teachers, learners, @ticks.count(tick => tick.1 == subject and @is_hoping(tick)))
}

fn Model.is_hoping(self, tick: (Int, Int)) -> Bool {
  not @gone.has(tick.0)
    and not @offers.has(tick)
    and not @is_at(tick.0, tick.1, :waiting)
    and not @is_at(tick.0, tick.1, :learning)
}

// The pairs that could be suggested for this tick, if the speaker had a place.
pub fn Model.candidates(self, tick: (Int, Int)) -> List<Trio> {
  List
    .filled_by(people, speaker => Trio { subject: tick.1, speaker, learner: tick.0 })
    .filter(trio => {
      @may_introduce(trio)
        and not @aside.has(trio)
        and not @pairings.any(it => it.is_cut and it.trio.has_same_two(trio))
        and not @pairings.any(it => it.trio == trio and it.stage is :declined | :stopped | :left)
    })
}

// The ticks that need a teacher, oldest first.
pub fn Model.wishes(self) -> List<(Int, Int)> { @ticks.filter(tick => @is_hoping(tick)) }

// The one of these to serve next. The sort is stable, so a tie goes to the oldest.
pub fn Model.next(self, wishes: [(Int, Int)], suggested: [Trio]) -> (Int, Int) {
  wishes.sorted_by(tick => (@number(tick.1, suggested), @counts(tick.1).0))[0]
}

// The subject's rarity, plus those who are waiting or suggested, each person once.
fn Model.number(self, subject: Int, suggested: [Trio]) -> Int {
  List.filled_by(people, person => person).count(person => {
    (not @gone.has(person) and @offers.get((person, subject)) is some(:open | :paused))
      or @is_current(person, subject)
      or @is_at(person, subject, :waiting)
      or suggested.any(it => it.subject == subject and it.learner == person)
  })
}

// Those of a tick's candidates who have the most free places, from among the learner's own speakers
// if any of them has room. NOTES.md lets any of these be chosen.
pub fn Model.best(self, tick: (Int, Int), suggested: [Trio]) -> List<Trio> {
  if @is_at_limit(tick, suggested) { return [] }
  roomy = @candidates(tick).filter(trio => @has_room(trio, suggested))
  own = roomy.filter(trio => {
    @holding(suggested).any(it => it.speaker == trio.speaker and it.learner == trio.learner)
  })

  choices = if own.is_empty() { roomy } else { own }
  most = choices.map(trio => @free_places(trio.speaker, suggested)).max()
  choices.filter(trio => @free_places(trio.speaker, suggested) == most)
}

// The pairings on Follow up, each with the day on which it came there.
pub fn Model.follow_ups(self) -> List<(Int, Int)> {
  var listed = List<(Int, Int)>()
  for at, it in @pairings {
    are_both_gone = @gone.has(it.trio.speaker) and @gone.has(it.trio.learner)
    if @is_quiet(it) { listed.push((at, it.quiet_day())) }
    if it.stage is :waiting and @today >= it.introduced + 14 {
      listed.push((at, it.introduced + 14))
    }

    if it.stage is :departed and not it.is_told and not are_both_gone {
      listed.push((at, it.moved))
    }
  }

  listed.sorted_by(((at, _)) => {
    (teachers, learners, _) = @counts(@pairings[at].trio.subject)
    (teachers + learners, teachers, at)
  })
}
