// The people behind a subject's counts, as coordinators see them. Nobody else may.
import server/backend { Now, Staff }
import server/members { Members }
import ../share/stages { Status }
import ./access
import ./account { Identity }
import ./days { Calendar }
import ./places
import ./quiet
import ./state { State, database }
import ./subject_people

// Only the first two are counted.
pub type Standing = open | paused | withdrawn | left | died

pub data Teacher {
  key id: Text,
  person: Identity,
  standing: Standing,
  free_places: Int,
  taught_by: List<Identity>,  // whoever declared them ready
}

// The lists are of the speakers in their open pairings in this subject.
pub data Learner {
  key id: Text,
  person: Identity,
  learning_from: List<Identity>,
  quiet_with: List<Identity>,
  waiting_for: List<Identity>,
}

// Each person is only in the first list that fits them.
pub data Keepers {
  teachers: List<Teacher>,
  current: List<Learner>,
  quiet: List<Learner>,
  waiting: List<Learner>,
  hoping: List<Learner>,
}

export query of_subject(_: Staff, now: Now, subject_id: Text) -> Keepers {
  (db, accounts) = (database.state(), database.members())
  _ = access.subject(db, subject_id)
  calendar = days.calendar(db, now)
  teachers = db.offers.all()
    .under(subject_id)
    .keys()
    .map(key => teacher(db, calendar, accounts, subject_id, key.1))
  counted = subject_people.counted(db, calendar, subject_id)
  quiet_ids = subject_people.quiet_learners(db, subject_id, counted)
  waiting_ids = subject_people.waiting_learners(db, subject_id)
  hoping_ids = subject_people.hopefuls(db, subject_id)
  Keepers {
    teachers: teachers.sorted_by(it => Int(it.standing)),
    current: learners(db, calendar, accounts, subject_id, counted.learners.keys()),
    quiet: learners(db, calendar, accounts, subject_id, quiet_ids),
    waiting: learners(db, calendar, accounts, subject_id, waiting_ids),
    hoping: learners(db, calendar, accounts, subject_id, hoping_ids),
  }
}

fn teacher(db: State, calendar: Calendar, accounts: Members, subject_id: Str, id: Str) -> Teacher {
  Teacher {
    id,
    person: account.identity(db, accounts, id),
    standing: standing_of(db, subject_id, id),
    free_places: places.of(db, id).free(),
    taught_by: at(speakers_of(db, calendar, accounts, subject_id, id), :ready),
  }
}

fn standing_of(db: State, subject_id: Str, id: Str) -> Standing {
  match (db.departures.get(id), db.offers.get((subject_id, id))) {
    (some(:died), _) => :died
    (some(:left), _) => :left
    (none, some(:open)) => :open
    (none, some(:paused)) => :paused
    else => :withdrawn
  }
}

fn learners(
  db: State,
  calendar: Calendar,
  accounts: Members,
  subject_id: Str,
  ids: [Text],
) -> List<Learner> {
  ids.map(id => {
    speakers = speakers_of(db, calendar, accounts, subject_id, id)
    Learner {
      id,
      person: account.identity(db, accounts, id),
      learning_from: at(speakers, :learning),
      quiet_with: at(speakers, :quiet),
      waiting_for: at(speakers, :waiting),
    }
  })
}

// Returns the speaker in each of this learner's pairings in the subject.
fn speakers_of(
  db: State,
  calendar: Calendar,
  accounts: Members,
  subject_id: Str,
  learner_id: Str,
) -> List<(Status, Identity)> {
  db.pairings
    .all_with_key(it => it.learner, learner_id)
    .to_list()
    .filter(((_, pairing)) => pairing.pair.subject_id == subject_id)
    .map(((id, pairing)) => {
      (
        quiet.status(db, calendar, id, pairing),
        account.identity(db, accounts, pairing.pair.speaker_id),
      )
    })
}

// After a merge, one speaker may have declared a learner ready twice.
fn at(speakers: [(Status, Identity)], status: Status) -> List<Identity> {
  Set.of(speakers.filter(it => it.0 == status).map(it => copy it.1)).keys()
}
