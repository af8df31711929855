// The lessons that a pair have had. Either of the two records them, and coordinators can see them.
import calls { Seen }
import time { Date }
import server/backend { Now, Tx, User }
import ./access
import ./days
import ./records { Minutes }
import ./roles { Role }
import ./state { State }
import ./terms

pub data Lesson { pairing_id: Text, key day: Date, minutes: Minutes }
pub data Diary { lessons: List<Lesson>, may_change: Bool, today: Date }

// Gives the newest lessons first.
export query of_pairing(user: User, db: State, now: Now, pairing_id: Text) -> Diary {
  claim succeeds
    == (access.is_one_of_pair(db, user, pairing_id)
      or (user.role >= Role.coordinator.rank() and db.pairings.row(pairing_id) is not none))
  claim if succeeds { are_all_lessons(db, pairing_id, result.lessons) }

  saved = access.pairing(db, user, pairing_id)
  oldest_first = db.lessons.all().under(pairing_id).to_list()
  Diary {
    lessons: oldest_first.reversed()
      .map(((key, minutes)) => Lesson { pairing_id, day: key.1, minutes }),
    may_change: access.lesson_refusal(user, saved) is none,
    today: days.calendar(db, now).today,
  }
}

spec fn are_all_lessons(db: State, pairing_id: Text, listed: [Lesson]) -> Bool {
  (every lesson in listed { db.lessons.row((pairing_id, lesson.day)) == lesson.minutes })
    and (every day: Date {
      if db.lessons.row((pairing_id, day)) is not none {
        any lesson in listed { lesson.day == day }
      }
    })
    and every i in 1..listed.size { listed[i].day < listed[i - 1].day }
}

export mutation record(
  user: User,
  edit db: State,
  edit tx: Tx,
  pairing_id: Text,
  day: Date,
  minutes: Minutes,
) {
  // The rules would all hold if every lesson were refused, so this says exactly which are saved.
  spec local = days.calendar(old db, old tx.now)
  claim succeeds == terms.may_record_lesson(old db, local, user.id, pairing_id, day)
  claim if succeeds { db.lessons.row((pairing_id, day)) == minutes }

  // A pair who have just met are never taken to have stopped.
  claim if succeeds and day == local.today {
    db.pairings.row(pairing_id) is some(met) and not terms.is_quiet(db, local, pairing_id, met)
  }

  saved = access.pairing(db, user, pairing_id)
  access.check_may_change_lessons(user, saved)
  calendar = days.calendar(db, tx.now)
  accepted_at = saved.accepted_at else panic("a pairing that's learning has been accepted")
  if day < calendar.day_of(accepted_at) {
    fail calls.invalid("That's before the day on which the speaker accepted.", field: "day")
  }

  if day > calendar.today {
    fail calls.invalid("That day hasn't come yet.", field: "day")
  }

  if db.lessons.has((pairing_id, day)) {
    fail calls.invalid("A lesson is already recorded for that day.", field: "day")
  }

  db.lessons.insert((pairing_id, day), minutes)
}

// The other of the two may have just corrected it, by removing it and recording it afresh.
export mutation remove(user: User, edit db: State, seen: Seen<Lesson>) {
  Lesson { pairing_id, day, .. } = seen.value
  access.check_may_change_lessons(user, access.pairing(db, user, pairing_id))
  minutes = db.lessons.get((pairing_id, day)) else return
  seen.check_unchanged(Lesson { pairing_id, day, minutes })
  db.lessons.remove((pairing_id, day))
}
