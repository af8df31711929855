// Lemmas about the counts of people and subjects that terms.stet and fairness.stet define. None of
// this runs.
import ./fairness
import ./records { Pair }
import ./state { State }
import ./terms

// A Set of just the people who fit is as large as the count of them.
pub proof fn size_is_count(found: Set<Text>, people: [Text], fits: fn(Text) -> Bool) {
  require people.all_distinct(id => id)
  require every id: Text { found.has(id) == (people.has(id) and fits(id)) }
  claim found.size == people.count(fits)

  pigeonhole(found.keys(), id => id, people.filter(fits))
  pigeonhole(people.filter(fits), id => id, found.keys())
}

// If only this learner has joined those who hold a place, then the place that they had was enough.
pub proof fn takes_one_place(before: State, after: State, speaker_id: Str, learner_id: Text) {
  require terms.has_place_for(before, speaker_id, learner_id)
  require every id: Text {
    if terms.holds_place(after, speaker_id, id) {
      id == learner_id or terms.holds_place(before, speaker_id, id)
    }
  }

  claim terms.places_taken(after, speaker_id) <= terms.capacity(before, speaker_id)

  held = terms.everyone(before).filter(id => terms.holds_place(before, speaker_id, id))
  holding = terms.everyone(after).filter(id => terms.holds_place(after, speaker_id, id))
  if terms.holds_place(before, speaker_id, learner_id) {
    pigeonhole(holding, id => id, held)
  } else {
    pigeonhole(holding, id => id, held + [learner_id])
  }
}

// If this is the only subject that the learner has gained, they've one more at most.
pub proof fn adds_one_subject(before: State, after: State, subject_id: Text, id: Str) {
  require every other: Text {
    if terms.studies(after, other, id) { other == subject_id or terms.studies(before, other, id) }
  }

  claim terms.subjects_studied(after, id) <= terms.subjects_studied(before, id) + 1

  had = terms.every_subject(before).filter(other => terms.studies(before, other, id))
  has = terms.every_subject(after).filter(other => terms.studies(after, other, id))
  pigeonhole(has, it => it, had + [subject_id])
}

// If they'd all fit, then any one of them fits now.
pub proof fn each_fits_alone(db: State, pairs: [Pair], pair: Pair) {
  require pairs.has(pair), terms.may_be_suggested(db, pair)
  require fairness.fit_the_places(db, pairs), fairness.fit_the_limits(db, pairs)
  claim terms.has_place_for(db, pair.speaker_id, pair.learner_id)
  claim terms.has_time_for(db, pair.subject_id, pair.learner_id)

  Pair { subject_id, speaker_id, learner_id } = pair
  holding = terms.everyone(db).filter(id => terms.holds_place(db, speaker_id, id))
  would_hold = terms.everyone(db).filter(id => fairness.would_hold_place(db, pairs, speaker_id, id))
  if terms.holds_place(db, speaker_id, learner_id) {
    pigeonhole(holding, id => id, would_hold)
  } else {
    pigeonhole(holding + [learner_id], id => id, would_hold)
  }

  studying = terms.every_subject(db).filter(id => terms.studies(db, id, learner_id))
  would_study = terms.every_subject(db)
    .filter(id => terms.studies(db, id, learner_id) or fairness.is_suggested(pairs, id, learner_id))
  prove terms.every_subject(db).has(subject_id)
    and fairness.is_suggested(pairs, subject_id, learner_id)
  prove would_study.has(subject_id) and not studying.has(subject_id)
  prove every id in studying { would_study.has(id) }
  pigeonhole(studying + [subject_id], id => id, would_study)
}
