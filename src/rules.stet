// The tests behind `State.rules`. Each compares the State before a change with the State after it.
import ./places
import ./records { Pair }
import ./state { State }

// All that a member can do about fluency is to claim it for themselves.
pub fn only_claims_fluency(before: State, after: State, user_id: Str) -> Bool {
  after.speakers.all_changes(before.speakers, (key, was, now) => {
    key.0 == user_id and was is none and now == :claimed
  })
}

pub fn only_adds_subjects_as_speaker(before: State, after: State, user_id: Str) -> Bool {
  after.subjects.all_changes(before.subjects, (_, was, now) => {
    was is none and now is some(subject) and before.is_fluent(user_id, subject.language_id)
  })
}

pub fn offers_are_own(before: State, after: State, user_id: Str) -> Bool {
  after.offers.all_changes(before.offers, (key, was, _) => {
    (subject_id, teacher_id) = key
    is_fluent = after.subjects.get(subject_id) is some(subject)
      and before.is_fluent(teacher_id, subject.language_id)
    teacher_id == user_id and (was is not none or is_fluent)
  })
}

pub fn is_wanted(db: State, pair: Pair) -> Bool {
  db.offers.get((pair.subject_id, pair.speaker_id)) == :open
    and db.interests.has((pair.subject_id, pair.learner_id))
    and pair.speaker_id != pair.learner_id
}

pub fn is_within_capacity(db: State, speaker_id: Str) -> Bool {
  places.of(db, speaker_id).learners.size <= db.capacity_of(speaker_id)
}
