// What a teacher offers: their subjects, and how many learners they can take.
import calls { Edit, Seen }
import server/backend { Now, Tx, User }
import ./access
import ./days
import ./places
import ./progress
import ./records { Capacity, Offer }
import ./state { State }
import ./subjects { Subject }
import ./terms

// What withdrawing a subject would end.
pub data Commitment { key subject_id: Text, open_pairings: Int }

// `offer` is none for a subject that they could offer, but haven't.
pub data OwnSubject { subject: Subject, offer: Offer?, commitment: Commitment }
pub data Teaching { capacity: Capacity, places_taken: Int, subjects: List<OwnSubject> }

export query own(user: User, db: State, now: Now) -> Teaching {
  claim succeeds and result.places_taken == terms.places_taken(db, user.id)
  claim succeeds and every own in result.subjects {
    subjects.is_counted(db, days.calendar(db, now), own.subject)
  }

  Teaching {
    capacity: db.capacity_of(user.id),
    places_taken: places.of(db, user.id).learners.size,
    subjects: subjects.by_title(db, days.calendar(db, now))
      .filter_map(subject => own_subject(db, user, subject)),
  }
}

fn own_subject(db: State, user: User, subject: Subject) -> OwnSubject? {
  offer = db.offers.get((subject.id, user.id))
  if offer is none and not db.is_fluent(user.id, subject.language_id) { return none }
  OwnSubject { subject, offer, commitment: commitment(db, user, subject.id) }
}

fn commitment(db: State, user: User, subject_id: Str) -> Commitment {
  Commitment { subject_id, open_pairings: open_pairings(db, user, subject_id).size }
}

fn open_pairings(db: State, user: User, subject_id: Str) -> List<Text> {
  claim every id: Text {
    result.has(id)
      == (db.pairings.row(id) is some(saved)
        and saved.pair.subject_id == subject_id
        and saved.pair.speaker_id == user.id
        and saved.stage is :waiting | :learning)
  }

  db.pairings.all_by(it => it.open).under((subject_id, user.id)).keys()
}

// Offers a subject, or pauses it. A pause stops new introductions, and leaves the rest as it is.
export mutation set_open(user: User, edit db: State, subject_id: Text, is_open: Bool) {
  access.check_may_offer(db, user, subject_id)
  db.offers.put((subject_id, user.id), if is_open { :open } else { :paused })
}

// Ends the user's pairings in this subject too. If they have more than they were warned of, they're
// asked again.
export mutation withdraw(user: User, edit db: State, edit tx: Tx, seen: Seen<Commitment>) {
  claim if succeeds {
    db.offers.row((seen.value.subject_id, user.id)) == :withdrawn
  }

  subject_id = seen.value.subject_id
  access.check_not_merged(db, subject_id)
  offer =
    db.offers.get((subject_id, user.id)) else fail calls.not_found("You don't teach that subject.")
  if offer == :withdrawn { return }
  seen.check_unchanged(commitment(db, user, subject_id))
  db.offers.put((subject_id, user.id), :withdrawn)
  progress.end_each(edit db, edit tx, open_pairings(db, user, subject_id), :withdrawn)

  // None is left open, as `State.invariants` asks.
  prove every id: Text {
    if db.pairings.row(id) is some(saved)
        and saved.pair.subject_id == subject_id
        and saved.pair.speaker_id == user.id {
      not saved.stage.is_open()
    }
  }
}

export mutation set_capacity(user: User, edit db: State, change: Edit<Capacity>) -> Capacity {
  capacity = change.over(db.capacity_of(user.id))
  db.capacities.put(user.id, capacity)
  capacity
}
