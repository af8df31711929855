// The subjects that a learner would like to learn.
import calls { Edit }
import server/backend { Now, Tx, User }
import ./access
import ./days
import ./records { Capacity, StudyLimit }
import ./state { State }
import ./studies
import ./subjects { Subject }

pub data Choice { subject: Subject, is_ticked: Bool }

// Leaves out the subjects that the user teaches, or once taught.
export query choices(user: User, db: State, now: Now) -> List<Choice> {
  claim succeeds and every choice in result {
    subjects.is_counted(db, days.calendar(db, now), choice.subject)
  }

  subjects.rarest_first(db, days.calendar(db, now))
    .filter(subject => not db.offers.has((subject.id, user.id)))
    .map(subject => Choice { subject, is_ticked: db.interests.has((subject.id, user.id)) })
}

export mutation set_interest(
  user: User,
  edit db: State,
  edit tx: Tx,
  subject_id: Text,
  is_ticked: Bool,
) {
  _ = access.subject(db, subject_id)
  key = (subject_id, user.id)
  if not is_ticked {
    if studies.of(db, user.id).subjects.has(subject_id) {
      fail calls.invalid("You have a teacher for this subject. Leave that pairing first.")
    }

    return db.interests.remove(key)
  }

  if db.offers.has(key) {
    fail calls.invalid("You already know this subject well enough to teach it.")
  }

  // Ticking it again mustn't send them to the back of the line.
  if not db.interests.has(key) { db.interests.insert(key, tx.now) }
}

pub data Load { limit: StudyLimit, subjects: Int }

export query own_load(user: User, db: State) -> Load {
  Load { limit: db.study_limit_of(user.id), subjects: studies.of(db, user.id).subjects.size }
}

// Lowering it ends nothing. It comes as a Capacity, since the page has one form for both.
export mutation set_limit(user: User, edit db: State, change: Edit<Capacity>) -> Capacity {
  limit = change.over(db.study_limit_of(user.id))
  db.study_limits.put(user.id, limit)
  limit
}
