// What is waiting for the user, for the navigation and the first screen.
import server/backend { Now, User }
import ./access
import ./days
import ./follow_up
import ./state { State }
import ./wishes

// The last three are 0 for anyone but a coordinator.
pub data Attention {
  is_new: Bool,  // They've neither ticked a subject nor said that they're fluent.
  requests: Int,
  suggestions: Int = 0,
  follow_ups: Int = 0,
  fluency_claims: Int = 0,
}

export query own(user: User, db: State, now: Now) -> Attention {
  taught = db.pairings.all_with_key(it => it.speaker, user.id).values()
  var waiting = Attention {
    is_new: is_new(db, user.id),
    requests: taught.count(pairing => pairing.stage is :waiting),
  }

  if access.is_coordinator(user) {
    calendar = days.calendar(db, now)
    waiting.suggestions = wishes.plan(db, calendar).count(found => found.speaker_id is not none)
    waiting.follow_ups = follow_up.all_due(db, calendar).size
    waiting.fluency_claims = db.speakers.all()
      .to_list()
      .count(((key, fluency)) => fluency is :claimed and db.is_present(key.0))
  }

  waiting
}

fn is_new(db: State, id: Str) -> Bool {
  db.speakers.count_under(id) == 0
    and db.pairings.count_by(it => it.learner, id) == 0
    and not db.subjects.all().keys().any(subject_id => db.interests.has((subject_id, id)))
}
