// The tests behind `State.rules`. Each compares the State before a change with the State after it.
import ./state { State }

// All that a member can do about fluency is to claim it for themselves.
pub fn only_claims_fluency(before: State, after: State, user_id: Str) -> Bool {
  after.speakers.all_changes(before.speakers, (key, was, now) => {
    key.0 == user_id and was is none and now == :claimed
  })
}
