// A learning pairing goes quiet if it has no lessons for a while. That's worked out whenever it's
// needed and never saved, so it needs nobody to act, and changes nothing else.
import time { Date }
import ../share/periods { days_until_quiet }
import ../share/stages { Status }
import ./days { Calendar }
import ./records { Pairing }
import ./state { State }
import ./terms

// Returns the day on which it went quiet, or none if it isn't.
pub fn since(db: State, calendar: Calendar, id: Str, pairing: Pairing) -> Date? {
  claim (result is not none) == terms.is_quiet(db, calendar, id, pairing)

  if pairing.stage is not :learning { return none }
  accepted_at = try pairing.accepted_at
  var last_active = db.latest_lesson(id) else calendar.day_of(accepted_at)

  // A pair who were already under way had no way to record their lessons.
  if db.lessons_began_at is some(began_at) {
    last_active = max(last_active, calendar.day_of(began_at))
  }

  calendar.reached(last_active, days_until_quiet)
}

pub fn status(db: State, calendar: Calendar, id: Str, pairing: Pairing) -> Status {
  pairing.stage.status(since(db, calendar, id, pairing) is not none)
}
