// The people behind a subject's counts, which only coordinators see.
import server/backend { Now, Staff }
import server/members { Members }
import ../share/stages { Stage }
import ./access
import ./account { Identity }
import ./days
import ./places
import ./rarity
import ./state { State, database }

// Only the first two are counted.
pub type Standing = open | paused | withdrawn | left | died

pub data Teacher {
  key id: Text,
  person: Identity,
  standing: Standing,
  free_places: Int,
  taught_by: List<Identity>,  // whoever declared them ready
}

// `speakers` are those they're learning from, or for a hopeful, those who have yet to answer.
pub data Learner { key id: Text, person: Identity, speakers: List<Identity> }

pub data Keepers { teachers: List<Teacher>, learners: List<Learner>, hopefuls: List<Learner> }

export query of_subject(_: Staff, now: Now, subject_id: Text) -> Keepers {
  (db, accounts) = (database.state(), database.members())
  _ = access.subject(db, subject_id)
  teachers =
    db.offers.all().under(subject_id).keys().map(key => teacher(db, accounts, subject_id, key.1))
  var learners = List<Learner>()
  for id in rarity.keepers(db, days.calendar(db, now), subject_id).learners {
    learners.push(learner(db, accounts, subject_id, id, :learning))
  }

  Keepers {
    teachers: teachers.sorted_by(it => Int(it.standing)),
    learners,
    hopefuls: rarity.hopefuls(db, subject_id)
      .map(id => learner(db, accounts, subject_id, id, :waiting)),
  }
}

fn teacher(db: State, accounts: Members, subject_id: Str, id: Str) -> Teacher {
  Teacher {
    id,
    person: account.identity(db, accounts, id),
    standing: standing_of(db, subject_id, id),
    free_places: places.of(db, id).free(),
    taught_by: speakers_at(db, accounts, subject_id, id, :ready),
  }
}

fn standing_of(db: State, subject_id: Str, id: Str) -> Standing {
  match (db.departures.get(id), db.offers.get((subject_id, id))) {
    (some(:died), _) => :died
    (some(:left), _) => :left
    (none, some(:open)) => :open
    (none, some(:paused)) => :paused
    else => :withdrawn
  }
}

fn learner(db: State, accounts: Members, subject_id: Str, id: Str, stage: Stage) -> Learner {
  Learner {
    id,
    person: account.identity(db, accounts, id),
    speakers: speakers_at(db, accounts, subject_id, id, stage),
  }
}

// Returns the speakers with whom this learner is at this stage.
fn speakers_at(
  db: State,
  accounts: Members,
  subject_id: Str,
  learner_id: Str,
  stage: Stage,
) -> List<Identity> {
  db.pairings
    .all_with_key(it => it.learner, learner_id)
    .values()
    .filter(pairing => pairing.pair.subject_id == subject_id and pairing.stage == stage)
    .map(pairing => account.identity(db, accounts, pairing.pair.speaker_id))
}
