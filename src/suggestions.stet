// The pairs that are suggested to coordinators. Nothing is saved until one is introduced, so they
// always follow what people offer and want now.
import calls
import server/backend { Now, Staff, Tx, User }
import server/members { Members }
import ./access
import ./account { Identity }
import ./count_proof
import ./days { Calendar }
import ./fairness
import ./introductions
import ./matching { Match, Wish }
import ./places
import ./plan_proof
import ./records { Pair }
import ./state { State, database }
import ./subjects { Subject }
import ./terms
import ./wishes

pub data Suggestion {
  key pair: Pair,
  speaker: Identity,
  learner: Identity,
  about_learner: Text,
  free_places: Int,
  ticked_at: Moment,
}

// Why nobody is suggested for a learner.
pub type Holdup = no_teacher | nobody_available | at_limit | no_place

pub data Unmatched { subject_id: Text, learner: Identity, holdup: Holdup }
pub data SetAside { key pair: Pair, subject: Text, speaker: Identity, learner: Identity }

// The subjects have the rarest first, and the suggestions are in the order that they were served.
pub data Board {
  subjects: List<Subject>,
  suggestions: List<Suggestion>,
  unmatched: List<Unmatched>,
  set_aside: List<SetAside>,
}

// The board shows email addresses, which are kept with the accounts and not in the State. A query
// with a `db: State` parameter isn't allowed to read those, so this one gets both from `database`.
export query board(staff: Staff, now: Now) -> Board {
  db = database.state()
  board_of(db, days.calendar(db, now), database.members(), User.of_staff(staff))
}

fn board_of(db: State, calendar: Calendar, accounts: Members, user: User) -> Board {
  claim succeeds and identical(pairs_on(result), being_made(db, calendar))

  // Among other things, this rules out a subject that its speaker has withdrawn or paused, and
  // anyone who has left or died.
  claim succeeds and every pair in pairs_on(result) { terms.may_be_suggested(db, pair) }

  claim succeeds and fairness.are_rarest_first(db, calendar, pairs_on(result))
  claim succeeds and fairness.fit_the_places(db, pairs_on(result))
  claim succeeds and fairness.fit_the_limits(db, pairs_on(result))
  claim succeeds and fairness.miss_nobody(db, pairs_on(result))
  claim succeeds and fairness.give_places_to_the_rarest(db, calendar, pairs_on(result))
  claim succeeds and fairness.give_limits_to_the_rarest(db, calendar, pairs_on(result))
  claim succeeds and fairness.waste_no_place(db, pairs_on(result))

  // The screen puts each suggestion under its subject, so this is the order that it shows.
  claim succeeds and subjects.has_every_subject(db, calendar, result.subjects)
  claim succeeds and subjects.is_rarest_first(db, calendar, result.subjects)

  plan = wishes.plan(db, calendar)
  var suggestions = List<Suggestion>(), unmatched = List<Unmatched>()
  for done, found in plan {
    invariant identical(suggestions.map(it => it.pair), plan_proof.pairs_of(plan[..done]))

    match found.speaker_id {
      some(speaker_id) => suggestions.push(suggestion(db, accounts, user, found.wish, speaker_id))
      none => unmatched.push(explain(db, accounts, found))
    }
  }

  Board {
    subjects: subjects.rarest_first(db, calendar),
    suggestions,
    unmatched,
    set_aside: db.set_aside.all().keys().map(key => shown_aside(db, accounts, key)),
  }
}

// This is what the board shows, so all that's claimed of that holds for a press too.
spec fn being_made(db: State, calendar: Calendar) -> [Pair] {
  plan_proof.pairs_of(wishes.plan(db, calendar))
}

spec fn pairs_on(shown: Board) -> [Pair] { shown.suggestions.map(it => it.pair) }

fn suggestion(db: State, accounts: Members, user: User, wish: Wish, speaker_id: Str) -> Suggestion {
  Suggestion {
    pair: Pair { subject_id: wish.subject_id, speaker_id, learner_id: wish.learner_id },
    speaker: account.identity(db, accounts, speaker_id),
    learner: account.identity(db, accounts, wish.learner_id),
    about_learner: access.profile(db, user, wish.learner_id).about,
    free_places: places.of(db, speaker_id).free(),
    ticked_at: wish.ticked_at,
  }
}

fn explain(db: State, accounts: Members, unmet: Match) -> Unmatched {
  wish = unmet.wish
  holdup: Holdup = if wish.rarity.teachers == 0 {
    :no_teacher
  } else if wish.speaker_ids.is_empty() {
    :nobody_available
  } else if unmet.is_at_limit {
    :at_limit
  } else {
    :no_place
  }

  Unmatched {
    subject_id: wish.subject_id,
    learner: account.identity(db, accounts, wish.learner_id),
    holdup,
  }
}

fn shown_aside(db: State, accounts: Members, key: (Text, Text, Text)) -> SetAside {
  (subject_id, speaker_id, learner_id) = key
  SetAside {
    pair: Pair { subject_id, speaker_id, learner_id },
    subject: db.subjects.get(subject_id)?.title else panic("removing a subject removes these"),
    speaker: account.identity(db, accounts, speaker_id),
    learner: account.identity(db, accounts, learner_id),
  }
}

// The screen may be out of date. A change to anyone's wishes or places can move a suggestion, so
// this works them all out again.
fn check_is_being_made(db: State, calendar: Calendar, pair: Pair) {
  claim succeeds == being_made(db, calendar).has(pair)

  is_found = wishes.plan(db, calendar).any(found => {
    found.wish.subject_id == pair.subject_id
      and found.wish.learner_id == pair.learner_id
      and found.speaker_id == pair.speaker_id
  })

  if not is_found {
    fail calls.invalid("The suggestions have changed, and that pair is no longer among them.")
  }
}

export mutation follow(_: Staff, edit db: State, edit tx: Tx, pair: Pair) -> Text {
  claim succeeds == being_made(old db, days.calendar(old db, old tx.now)).has(pair)
  claim if succeeds {
    terms.may_be_suggested(old db, pair)
      and terms.has_place_for(old db, pair.speaker_id, pair.learner_id)
      and terms.has_time_for(old db, pair.subject_id, pair.learner_id)
  }

  claim if succeeds {
    db.pairings.row(result) is some(saved) and saved.pair == pair and saved.stage is :waiting
  }

  calendar = days.calendar(db, tx.now)
  check_is_being_made(db, calendar, pair)
  proof count_proof.each_fits_alone(db, being_made(db, calendar), pair)
  introductions.add(edit db, edit tx, pair)
}

// Stops suggesting this pair, so that its place is offered to the next in line.
export mutation set_aside(_: Staff, edit db: State, edit tx: Tx, pair: Pair) {
  claim succeeds == being_made(old db, days.calendar(old db, old tx.now)).has(pair)

  check_is_being_made(db, days.calendar(db, tx.now), pair)
  db.set_aside.put(pair.key(), tx.now)
}

export mutation put_back(_: Staff, edit db: State, pair: Pair) {
  access.check_not_merged(db, pair.subject_id)
  db.set_aside.remove(pair.key())
}
