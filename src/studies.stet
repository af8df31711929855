// A learner's subjects. Each counts once toward their limit, however many teachers they have for
// it.
import ./count_proof
import ./state { State }
import ./terms

pub data Studies { limit: Int, subjects: Set<Text> }

// A second teacher adds no subject, so that's allowed even past the limit.
pub fn Studies.has_room_for(self, subject_id: Str) -> Bool {
  @subjects.has(subject_id) or @subjects.size < @limit
}

// A subject counts from the introduction until the pairing is over, even if it's quiet.
pub fn of(db: State, learner_id: Str) -> Studies {
  claim result.limit == terms.study_limit(db, learner_id)
  claim every subject_id: Text {
    result.subjects.has(subject_id) == terms.studies(db, subject_id, learner_id)
  }

  claim result.subjects.size == terms.subjects_studied(db, learner_id)

  subjects = Set.of(open_subjects(db, learner_id))
  proof count_proof.size_is_count(
    subjects,
    terms.every_subject(db),
    id => terms.studies(db, id, learner_id),
  )
  Studies { limit: db.study_limit_of(learner_id), subjects }
}

// A subject with two teachers is listed twice.
fn open_subjects(db: State, learner_id: Str) -> List<Text> {
  claim every subject_id: Text {
    result.has(subject_id) == terms.studies(db, subject_id, learner_id)
  }

  db.pairings
    .all_with_key(it => it.learner, learner_id)
    .values()
    .filter(it => it.pair.learner_id == learner_id and it.stage.is_open())
    .map(it => copy it.pair.subject_id)
}
