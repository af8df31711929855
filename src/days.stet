// Days, which go by one time zone for the whole archive. The setting TIME_ZONE names it.
import settings
import time { Date }
import tzdata
import zone { Zone }
import server/rules
import ./state { State, database }

// Finding a zone takes a while, so a request makes one of these and passes it on.
pub data Calendar { zone: Zone, today: Date }

pub fn calendar(db: State, now: Moment) -> Calendar {
  local = tzdata.load(db.time_zone) else panic("a start only saves a zone that it has found")
  Calendar { today: local.to_local(now).date, zone: local }
}

pub fn Calendar.day_of(self, moment: Moment) -> Date { @zone.to_local(moment).date }

// Returns the day that's this many after `from`, or none if that's still to come.
pub fn Calendar.reached(self, from: Date, count: Size) -> Date? {
  if time.days_between(from, @today) < count { none } else { from.plus_days(count) }
}

pub fn zone_setting() -> Text {
  name = settings.parsed("TIME_ZONE", known_zone, "a time zone such as Europe/London")
  name else "UTC"
}

fn known_zone(name: Str) -> Text? {
  _ = try tzdata.load(name)
  Text(name)
}

// The zone is saved so that `State.rules` can go by it too. Most starts have nothing to save.
pub fn set_up(time_zone: Text) {
  saved = database.state()
  if saved.time_zone == time_zone and saved.lessons_began_at is not none { return }
  database.change(rules.no_caller(), (db, tx) => {
    db.time_zone = time_zone
    if db.lessons_began_at is none { db.lessons_began_at = tx.now }
  })
}
