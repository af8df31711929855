// Pairings as the screens show them.
import fields
import time { Date }
import server/backend { Now, Staff, User }
import ../share/stages { Side, Stage, Status, Step }
import ./access
import ./account
import ./days { Calendar }
import ./languages
import ./quiet
import ./records { Profile }
import ./roles { Role }
import ./state { State, database }

// One of a pair. Whatever the user may not see of them is blank.
pub data Partner { name: Text, about: Text, contact: Text }

pub Partner is fields.Fields

// `side`, `steps` and `may_cut_ties` are those of the user who asked.
pub data Pairing {
  key id: Text,
  subject_id: Text,
  subject: Text,
  language: Text,
  speaker: Partner,
  learner: Partner,
  stage: Stage,
  status: Status,
  introduced_at: Moment,  // for sorting
  introduced_on: Date,
  accepted_on: Date?,
  ended_on: Date?,
  latest_lesson: Date?,
  total_minutes: Int,
  has_cut_ties: Bool,
  side: Side?,
  steps: List<Step>,
  may_cut_ties: Bool,
}

pub Pairing is fields.Fields

// The user is one of the two or a coordinator, and is shown no more of either than they may see.
// Once its ties are cut, it gives neither any of the other's profile, whatever else they share.
spec fn may_be_shown(db: State, user: User, pairing: Pairing) -> Bool {
  (speaker, learner) = (pairing.speaker, pairing.learner)
  db.pairings.row(pairing.id) is some(saved)
    and (access.is_one_of_pair(db, user, pairing.id) or user.role >= Role.coordinator.rank())
    and access.may_be_shown(db, user, saved.pair.speaker_id, speaker.about, speaker.contact)
    and access.may_be_shown(db, user, saved.pair.learner_id, learner.about, learner.contact)
    and if saved.has_cut_ties and saved.pair.speaker_id != saved.pair.learner_id {
      (user.id != saved.pair.learner_id or (speaker.about == "" and speaker.contact == ""))
        and (user.id != saved.pair.speaker_id or (learner.about == "" and learner.contact == ""))
    }
}

fn shown(db: State, calendar: Calendar, user: User, id: Str) -> Pairing {
  claim if succeeds { result.id == id and may_be_shown(db, user, result) }

  saved = access.pairing(db, user, id)
  subject = access.subject(db, saved.pair.subject_id)
  Pairing {
    id,
    subject_id: saved.pair.subject_id,
    subject: subject.title,
    language: languages.name_of(db, subject.language_id),
    speaker: partner(db, user, saved, saved.pair.speaker_id),
    learner: partner(db, user, saved, saved.pair.learner_id),
    stage: saved.stage,
    status: quiet.status(db, calendar, id, saved),
    introduced_at: saved.introduced_at,
    introduced_on: calendar.day_of(saved.introduced_at),
    accepted_on: saved.accepted_at.map(at => calendar.day_of(at)),
    ended_on: saved.ended_at.map(at => calendar.day_of(at)),
    latest_lesson: db.latest_lesson(id),
    total_minutes: db.lessons.all().under(id).values().sum(minutes => Int(minutes)),
    has_cut_ties: saved.has_cut_ties,
    side: access.side_of(user, saved.pair),
    steps: Step.all.filter(step => access.step_refusal(user, saved, step) is none),
    may_cut_ties: access.cut_refusal(db, user, saved) is none,
  }
}

fn partner(db: State, user: User, saved: records.Pairing, person_id: Str) -> Partner {
  name = account.name_of(db, person_id)
  if access.hides_profile(user, saved, person_id) {
    return Partner { name, about: "", contact: "" }
  }

  Profile { about, contact } = access.profile(db, user, person_id)
  Partner { name, about, contact }
}

// Ids sort by when they were made.
fn newest_first(db: State, now: Moment, user: User, ids: [Text]) -> List<Pairing> {
  claim if succeeds {
    every pairing in result { may_be_shown(db, user, pairing) }
  }

  calendar = days.calendar(db, now)
  ids.reversed().map(id => shown(db, calendar, user, id))
}

export query one(user: User, db: State, now: Now, id: Text) -> Pairing {
  claim if succeeds { result.id == id and may_be_shown(db, user, result) }

  shown(db, days.calendar(db, now), user, id)
}

export query as_speaker(user: User, db: State, now: Now) -> List<Pairing> {
  claim if succeeds {
    every pairing in result { may_be_shown(db, user, pairing) }
  }

  newest_first(db, now, user, db.pairings.all_with_key(it => it.speaker, user.id).keys())
}

export query as_learner(user: User, db: State, now: Now) -> List<Pairing> {
  claim if succeeds {
    every pairing in result { may_be_shown(db, user, pairing) }
  }

  newest_first(db, now, user, db.pairings.all_with_key(it => it.learner, user.id).keys())
}

export query all(staff: Staff, db: State, now: Now) -> List<Pairing> {
  newest_first(db, now, User.of_staff(staff), db.pairings.all().keys())
}

// These aren't part of a Pairing, since members are sent those too.
pub data Addresses { speaker: Text, learner: Text }

export query addresses(staff: Staff, id: Text) -> Addresses {
  (pair, accounts) =
    (access.pairing(database.state(), User.of_staff(staff), id).pair, database.members())
  Addresses {
    speaker: account.email_of(accounts, pair.speaker_id),
    learner: account.email_of(accounts, pair.learner_id),
  }
}
