// Merging a duplicate into the subject that's kept, so that neither looks rarer than it is.
import calls { Seen }
import server/backend { Staff }
import ./access
import ./account
import ./records { Pair, Pairing, Subject }
import ./state { State }

// The two subjects, as the warning named them.
pub data Merge { duplicate_id: Text, duplicate_title: Text, kept_id: Text, kept_title: Text }

// Lessons, notes and "Told them" are saved under a pairing's id, so they needn't move.
export mutation merge(_: Staff, edit db: State, seen: Seen<Merge>) {
  Merge { duplicate_id, kept_id, .. } = seen.value
  (duplicate, kept) = (access.subject(db, duplicate_id), access.subject(db, kept_id))
  if duplicate_id == kept_id { fail calls.invalid("A subject can't be merged into itself.") }
  if duplicate.language_id != kept.language_id {
    fail calls.invalid("Only subjects in the same language can be merged.")
  }

  seen.check_unchanged(
    Merge { duplicate_id, duplicate_title: duplicate.title, kept_id, kept_title: kept.title },
    message: "One of these subjects has just been renamed. Check that they're still the same.",
  )
  check_withdrawals_agree(db, duplicate_id, kept_id)
  check_nobody_is_paired_twice(db, duplicate_id, kept_id)

  move_offers(edit db, duplicate_id, kept_id)
  move_interests(edit db, duplicate_id, kept_id)
  move_pairings(edit db, duplicate_id, kept_id)
  move_set_aside(edit db, duplicate_id, kept_id)
  former_titles = kept.former_titles + duplicate.former_titles + [duplicate.title]
  db.subjects.put(kept_id, Subject { ..kept, former_titles })
  db.subjects.remove(duplicate_id)
  db.merges.insert(duplicate_id, kept_id)
}

// Otherwise the merge would have to undo someone's withdrawal, or make one for them. That goes for
// someone who has left or died too, since restoring them brings back their subjects.
fn check_withdrawals_agree(db: State, duplicate_id: Str, kept_id: Str) {
  for ((_, teacher_id), offer) in db.offers.all().under(duplicate_id).to_list() {
    other = db.offers.get((kept_id, teacher_id)) else continue
    if (offer is :withdrawn) != (other is :withdrawn) {
      fail calls.invalid(
        "These can't be merged, since {account.name_of(db, teacher_id)} has withdrawn one and teaches the other."
      )
    }
  }
}

// A pair has one open pairing in a subject at most, and a merge may neither end nor drop one.
fn check_nobody_is_paired_twice(db: State, duplicate_id: Str, kept_id: Str) {
  for pairing in db.pairings.all_with_key(it => it.subject, duplicate_id).values() {
    pair = Pair { ..pairing.pair, subject_id: kept_id }
    if pairing.stage.is_open() and db.has_open_pairing(pair) {
      (speaker, learner) =
        (account.name_of(db, pair.speaker_id), account.name_of(db, pair.learner_id))
      fail calls.invalid(
        "These can't be merged while {speaker} and {learner} have an open pairing in each. One of those has to end first."
      )
    }
  }
}

fn move_offers(edit db: State, duplicate_id: Str, kept_id: Str) {
  for (key, offer) in db.offers.all().under(duplicate_id).to_list() {
    db.offers.remove(key)
    if db.offers.get((kept_id, key.1)) != :open { db.offers.put((kept_id, key.1), offer) }
  }
}

fn move_interests(edit db: State, duplicate_id: Str, kept_id: Str) {
  for (key, ticked_at) in db.interests.all().under(duplicate_id).to_list() {
    db.interests.remove(key)
    other = db.interests.get((kept_id, key.1)) else ticked_at
    db.interests.put((kept_id, key.1), min(ticked_at, other))
  }
}

fn move_pairings(edit db: State, duplicate_id: Str, kept_id: Str) {
  for (id, pairing) in db.pairings.all_with_key(it => it.subject, duplicate_id).to_list() {
    db.pairings.put(id, Pairing { ..pairing, pair: Pair { ..pairing.pair, subject_id: kept_id } })
  }
}

fn move_set_aside(edit db: State, duplicate_id: Str, kept_id: Str) {
  for (key, set_aside_at) in db.set_aside.all().under(duplicate_id).to_list() {
    db.set_aside.remove(key)
    if not db.set_aside.has((kept_id, key.1, key.2)) {
      db.set_aside.put((kept_id, key.1, key.2), set_aside_at)
    }
  }
}
