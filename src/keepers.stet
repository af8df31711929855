// The people behind a subject's counts, which only coordinators see.
import server/backend { Staff }
import ../share/stages { Stage }
import ./access
import ./account
import ./places
import ./rarity
import ./state { State }

// Only the first two are counted.
pub type Standing = open | paused | withdrawn | left | died

pub data Teacher {
  key id: Text,
  name: Text,
  standing: Standing,
  free_places: Int,
  taught_by: List<Text>,  // whoever declared them ready
}

// `speakers` are those they're learning from, or for a hopeful, those who have yet to answer.
pub data Learner { key id: Text, name: Text, speakers: List<Text> }

pub data Keepers { teachers: List<Teacher>, learners: List<Learner>, hopefuls: List<Learner> }

export query of_subject(_: Staff, db: State, subject_id: Text) -> Keepers {
  _ = access.subject(db, subject_id)
  teachers = db.offers.all().under(subject_id).keys().map(key => teacher(db, subject_id, key.1))
  var learners = List<Learner>()
  for id in rarity.keepers(db, subject_id).learners {
    learners.push(learner(db, subject_id, id, :learning))
  }

  Keepers {
    teachers: teachers.sorted_by(it => Int(it.standing)),
    learners,
    hopefuls: rarity.hopefuls(db, subject_id).map(id => learner(db, subject_id, id, :waiting)),
  }
}

fn teacher(db: State, subject_id: Str, id: Str) -> Teacher {
  Teacher {
    id,
    name: account.name_of(db, id),
    standing: standing_of(db, subject_id, id),
    free_places: places.of(db, id).free(),
    taught_by: speakers_at(db, subject_id, id, :ready),
  }
}

fn standing_of(db: State, subject_id: Str, id: Str) -> Standing {
  match (db.departures.get(id), db.offers.get((subject_id, id))) {
    (some(:died), _) => :died
    (some(:left), _) => :left
    (none, some(:open)) => :open
    (none, some(:paused)) => :paused
    else => :withdrawn
  }
}

fn learner(db: State, subject_id: Str, id: Str, stage: Stage) -> Learner {
  Learner { id, name: account.name_of(db, id), speakers: speakers_at(db, subject_id, id, stage) }
}

// Returns the names of the speakers with whom this learner is at this stage.
fn speakers_at(db: State, subject_id: Str, learner_id: Str, stage: Stage) -> List<Text> {
  db.pairings
    .all_with_key(it => it.learner, learner_id)
    .values()
    .filter(pairing => pairing.pair.subject_id == subject_id and pairing.stage == stage)
    .map(pairing => account.name_of(db, pairing.pair.speaker_id))
}
