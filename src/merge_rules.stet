// The test that `State.rules` makes of a merge. It says what becomes of every row, without using
// merging.stet.
import ./records { Pair, Pairing, Subject }
import ./state { State }

pub fn is_whole(before: State, after: State) -> Bool {
  leaves_the_rest(before, after)
    and after.merges.all_changes(before.merges, (duplicate_id, was, now) => {
      kept_id = now else return false
      was is none
        and joins_subjects(before, after, duplicate_id, kept_id)
        and moves_offers(before, after, duplicate_id, kept_id)
        and moves_interests(before, after, duplicate_id, kept_id)
        and moves_pairings(before, after, duplicate_id, kept_id)
        and moves_set_aside(before, after, duplicate_id, kept_id)
    })
}

fn leaves_the_rest(before: State, after: State) -> Bool {
  // A new table won't compile until it's listed here. If its rows name a subject, move them.
  State {
    merges: _,
    subjects: _,
    offers: _,
    interests: _,
    pairings: _,
    set_aside: _,
    names,
    profiles,
    departures,
    languages,
    speakers,
    capacities,
    study_limits,
    notes,
    lessons,
    told,
    time_zone,
    lessons_began_at,
  } = after

  names.all_changes(before.names, (_, _, _) => false)
    and profiles.all_changes(before.profiles, (_, _, _) => false)
    and departures.all_changes(before.departures, (_, _, _) => false)
    and languages.all_changes(before.languages, (_, _, _) => false)
    and speakers.all_changes(before.speakers, (_, _, _) => false)
    and capacities.all_changes(before.capacities, (_, _, _) => false)
    and study_limits.all_changes(before.study_limits, (_, _, _) => false)
    and notes.all_changes(before.notes, (_, _, _) => false)
    and lessons.all_changes(before.lessons, (_, _, _) => false)
    and told.all_changes(before.told, (_, _, _) => false)
    and time_zone == before.time_zone
    and lessons_began_at == before.lessons_began_at
}

fn joins_subjects(before: State, after: State, duplicate_id: Str, kept_id: Str) -> Bool {
  duplicate = before.subjects.get(duplicate_id) else return false
  kept = before.subjects.get(kept_id) else return false
  former_titles = kept.former_titles + duplicate.former_titles + [duplicate.title]
  duplicate.language_id == kept.language_id
    and not after.subjects.has(duplicate_id)
    and after.subjects.get(kept_id) == Subject { ..kept, former_titles }
    and after.subjects.all_changes(
      before.subjects,
      (id, _, _) => id == duplicate_id or id == kept_id,
    )
}

// Nobody's withdrawal is undone. Only someone who has left or died can lose a subject to one.
fn moves_offers(before: State, after: State, duplicate_id: Str, kept_id: Str) -> Bool {
  after.offers.count_under(duplicate_id) == 0
    and after.offers.all_changes(before.offers, (key, _, _) => {
      moved = before.offers.get((duplicate_id, key.1)) else return false
      own = before.offers.get((kept_id, key.1)) else moved
      kept = after.offers.get((kept_id, key.1))
      (key.0 == duplicate_id or key.0 == kept_id) and match (moved, own) {
        (:withdrawn, :withdrawn) => kept == :withdrawn
        (:withdrawn, _) | (_, :withdrawn) => kept == :withdrawn and before.departures.has(key.1)
        (:open, _) | (_, :open) => kept == :open
        (:paused, :paused) => kept == :paused
      }
    })
}

fn moves_interests(before: State, after: State, duplicate_id: Str, kept_id: Str) -> Bool {
  after.interests.count_under(duplicate_id) == 0
    and after.interests.all_changes(before.interests, (key, _, _) => {
      moved = before.interests.get((duplicate_id, key.1)) else return false
      own = before.interests.get((kept_id, key.1)) else moved
      (key.0 == duplicate_id or key.0 == kept_id)
        and after.interests.get((kept_id, key.1)) == min(moved, own)
    })
}

fn moves_pairings(before: State, after: State, duplicate_id: Str, kept_id: Str) -> Bool {
  left_behind = after.pairings.all_with_key(it => it.subject, duplicate_id).values()
  not left_behind.any(it => it.pair.subject_id == duplicate_id)
    and after.pairings.all_changes(before.pairings, (_, was, now) => {
      earlier = was else return false
      earlier.pair.subject_id == duplicate_id
        and now == Pairing { ..earlier, pair: Pair { ..earlier.pair, subject_id: kept_id } }
    })
}

fn moves_set_aside(before: State, after: State, duplicate_id: Str, kept_id: Str) -> Bool {
  after.set_aside.count_under(duplicate_id) == 0
    and after.set_aside.all_changes(before.set_aside, (key, _, _) => {
      (key.0 == duplicate_id or key.0 == kept_id)
        and before.set_aside.has((duplicate_id, key.1, key.2))
        and after.set_aside.has((kept_id, key.1, key.2))
    })
}
