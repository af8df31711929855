// The pairings whose people a coordinator should get in touch with. Nothing here changes a pairing.
import calls { Seen }
import time { Date }
import server/backend { Now, Staff, Tx, User }
import server/members { Members }
import ../share/periods { days_to_answer }
import ./access
import ./account { Identity }
import ./days { Calendar }
import ./languages
import ./quiet
import ./rarity
import ./records { Departure, Pair, Pairing }
import ./state { State, database }
import ./terms

pub type Reason = quiet | unanswered | someone_to_tell

// `since` is the day from which it has been due.
pub data Due { id: Text, pairing: Pairing, reason: Reason, since: Date }

// It has the pairings that need following up, and no others.
spec fn are_all_due(db: State, calendar: Calendar, listed: [Due]) -> Bool {
  (every it in listed {
    db.pairings.row(it.id) == it.pairing and terms.needs_follow_up(db, calendar, it.id, it.pairing)
  })
    and every id, pairing in db.pairings.contents() {
      if terms.needs_follow_up(db, calendar, id, pairing) {
        any it in listed { it.id == id }
      }
    }
}

pub fn all_due(db: State, calendar: Calendar) -> List<Due> {
  claim are_all_due(db, calendar, result)

  rows = db.pairings.all().to_list()
  prove every id, pairing in db.pairings.contents() { rows.has((id, pairing)) }
  var found = List<Due>()
  for done, (id, pairing) in rows {
    invariant every (earlier_id, earlier) in rows[..done] {
      if terms.needs_follow_up(db, calendar, earlier_id, earlier) {
        any it in found { it.id == earlier_id }
      }
    }

    if due(db, calendar, id, pairing) is some(entry) { found.push(entry) }
  }

  found
}

fn due(db: State, calendar: Calendar, id: Str, pairing: Pairing) -> Due? {
  claim (result is not none) == terms.needs_follow_up(db, calendar, id, pairing)
  claim if result is some(found) { found.id == id and found.pairing == pairing }

  (reason, since): (Reason, Date) = match pairing.stage {
    :learning => (:quiet, try quiet.since(db, calendar, id, pairing))
    :waiting =>
      (:unanswered, try calendar.reached(calendar.day_of(pairing.introduced_at), days_to_answer))
    :departed if not db.told.has(id) and is_either_here(db, pairing.pair) =>
      (:someone_to_tell, calendar.day_of(pairing.ended_at else panic("it has ended")))
    else => return none
  }

  Due { id, pairing, reason, since }
}

fn is_either_here(db: State, pair: Pair) -> Bool {
  db.is_present(pair.speaker_id) or db.is_present(pair.learner_id)
}

// Its subject is rarer, or else as rare and it was introduced no later.
spec fn may_precede(db: State, calendar: Calendar, first: Pairing, second: Pairing) -> Bool {
  (first_id, second_id) = (first.pair.subject_id, second.pair.subject_id)
  terms.is_as_rare(db, calendar, first_id, second_id)
    and if terms.is_as_rare(db, calendar, second_id, first_id) {
      first.introduced_at <= second.introduced_at
    }
}

fn rarest_first(db: State, calendar: Calendar) -> List<Due> {
  claim are_all_due(db, calendar, result)
  claim every j, later in result {
    every i in 0..j { may_precede(db, calendar, result[i].pairing, later.pairing) }
  }

  found = all_due(db, calendar)
  subject_ids = Set.of(found.map(it => copy it.pairing.pair.subject_id)).keys()
  rarities = Map.of(subject_ids, id => (copy id, rarity.of(db, calendar, id)))
  prove every id, counted in rarities {
    counted.teachers == terms.teacher_count(db, id)
      and counted.people() == terms.people_count(db, calendar, id)
  }

  found.sorted_by(it => {
    counted = rarities[it.pairing.pair.subject_id]
    (counted.people(), counted.teachers, it.pairing.introduced_at)
  })
}

pub data Person { identity: Identity, contact: Text, departure: Departure? }

pub data Entry {
  key pairing_id: Text,
  subject: Text,
  language: Text,
  reason: Reason,
  since: Date,
  introduced_on: Date,
  speaker: Person,
  learner: Person,
}

export query list(staff: Staff, now: Now) -> List<Entry> {
  (db, accounts, user) = (database.state(), database.members(), User.of_staff(staff))
  calendar = days.calendar(db, now)
  rarest_first(db, calendar).map(found => {
    subject = access.subject(db, found.pairing.pair.subject_id)
    Entry {
      pairing_id: found.id,
      subject: subject.title,
      language: languages.name_of(db, subject.language_id),
      reason: found.reason,
      since: found.since,
      introduced_on: calendar.day_of(found.pairing.introduced_at),
      speaker: person(db, accounts, user, found.pairing.pair.speaker_id),
      learner: person(db, accounts, user, found.pairing.pair.learner_id),
    }
  })
}

fn person(db: State, accounts: Members, user: User, id: Str) -> Person {
  Person {
    identity: account.identity(db, accounts, id),
    contact: access.profile(db, user, id).contact,
    departure: db.departures.get(id),
  }
}

// What there was to tell: which of the two has gone, and how.
pub data News { key pairing_id: Text, speaker: Departure?, learner: Departure? }

export mutation mark_told(staff: Staff, edit db: State, edit tx: Tx, seen: Seen<News>) {
  pairing_id = seen.value.pairing_id
  saved = access.pairing(db, User.of_staff(staff), pairing_id)
  if saved.stage is not :departed {
    fail calls.invalid("That pairing wasn't ended by a death or a leaving.")
  }

  if db.told.has(pairing_id) { return }
  seen.check_unchanged(News {
    pairing_id,
    speaker: db.departures.get(saved.pair.speaker_id),
    learner: db.departures.get(saved.pair.learner_id),
  })

  db.told.insert(pairing_id, tx.now)
}
