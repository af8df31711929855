// What a teacher offers: their subjects, and how many learners they can take.
import calls { Edit }
import server/backend { User }
import ./access
import ./records { Capacity, Offer }
import ./state { State }
import ./subjects { Subject }

// `offer` is none for a subject that they could offer, but haven't.
pub data OwnSubject { subject: Subject, offer: Offer? }
pub data Teaching { capacity: Capacity, subjects: List<OwnSubject> }

export query own(user: User, db: State) -> Teaching {
  Teaching {
    capacity: db.capacity_of(user.id),
    subjects: subjects.in_order(db).filter_map(subject => own_subject(db, user, subject)),
  }
}

fn own_subject(db: State, user: User, subject: Subject) -> OwnSubject? {
  offer = db.offers.get((subject.id, user.id))
  if offer is none and not db.is_fluent(user.id, subject.language_id) { return none }
  OwnSubject { subject, offer }
}

// Offers a subject, or pauses it. A pause stops new introductions, and leaves the rest as it is.
export mutation set_open(user: User, edit db: State, subject_id: Text, is_open: Bool) {
  access.check_may_offer(db, user, subject_id)
  db.offers.put((subject_id, user.id), if is_open { :open } else { :paused })
}

export mutation withdraw(user: User, edit db: State, subject_id: Text) {
  offer =
    db.offers.get((subject_id, user.id)) else fail calls.not_found("You don't teach that subject.")
  if offer != :withdrawn { db.offers.put((subject_id, user.id), :withdrawn) }
}

export mutation set_capacity(user: User, edit db: State, change: Edit<Capacity>) -> Capacity {
  capacity = change.over(db.capacity_of(user.id))
  db.capacities.put(user.id, capacity)
  capacity
}
