// Merging a duplicate into the subject that's kept, so that neither looks rarer than it is.
import calls { Seen }
import server/backend { Staff }
import ./access
import ./account
import ./records { Offer, Pair, Pairing, Subject }
import ./state { State }
import ./terms

// The two subjects, as the warning named them.
pub data Merge { duplicate_id: Text, duplicate_title: Text, kept_id: Text, kept_title: Text }

// Lessons, notes and "Told them" are saved under a pairing's id, so they needn't move.
export mutation merge(_: Staff, edit db: State, seen: Seen<Merge>) {
  // The rules would all hold if every merge were refused, so this says exactly which are made.
  spec was = old db
  spec asked = seen.value
  claim succeeds
    == (terms.may_merge(was, asked.duplicate_id, asked.kept_id)
      and was.subjects.row(asked.duplicate_id)?.title == asked.duplicate_title
      and was.subjects.row(asked.kept_id)?.title == asked.kept_title)
  claim if succeeds { db.merges.row(asked.duplicate_id) == asked.kept_id }

  // Nobody loses a pairing, a lesson or a note.
  claim identical(db.lessons, was.lessons) and identical(db.notes, was.notes)
  claim if succeeds {
    every id, earlier in was.pairings.contents() {
      db.pairings.row(id) is some(later)
        and later.pair.subject_id != asked.duplicate_id
        and Pairing { ..later, pair: Pair { ..later.pair, subject_id: earlier.pair.subject_id } }
          == earlier
    }
  }

  // Nobody can be asked to teach what they withdrew, and nobody who is here loses a subject.
  claim if succeeds {
    every id: Text {
      every subject_id in [asked.duplicate_id, asked.kept_id] {
        (if was.offers.row((subject_id, id)) == :withdrawn {
          db.offers.row((asked.kept_id, id)) == :withdrawn
        }) and if terms.is_teacher(was, subject_id, id) { terms.is_teacher(db, asked.kept_id, id) }
      }
    }
  }

  // Even someone who has left or died only loses a subject if they had withdrawn one of the two.
  claim if succeeds {
    every id: Text {
      if db.offers.row((asked.kept_id, id)) == :withdrawn {
        was.offers.row((asked.duplicate_id, id)) == :withdrawn
          or was.offers.row((asked.kept_id, id)) == :withdrawn
      }
    }
  }

  Merge { duplicate_id, kept_id, .. } = seen.value
  (duplicate, kept) = (access.subject(db, duplicate_id), access.subject(db, kept_id))
  if duplicate_id == kept_id { fail calls.invalid("A subject can't be merged into itself.") }
  if duplicate.language_id != kept.language_id {
    fail calls.invalid("Only subjects in the same language can be merged.")
  }

  seen.check_unchanged(
    Merge { duplicate_id, duplicate_title: duplicate.title, kept_id, kept_title: kept.title },
    message: "One of these subjects has just been renamed. Check that they're still the same.",
  )
  check_withdrawals_agree(db, duplicate_id, kept_id)
  check_nobody_is_paired_twice(db, duplicate_id, kept_id)
  if not (speakers_teach(db, duplicate_id) and speakers_teach(db, kept_id)) {
    panic("an open pairing's speaker is here, and teaches its subject")
  }

  move_offers(edit db, duplicate_id, kept_id)
  move_interests(edit db, duplicate_id, kept_id)
  move_pairings(edit db, duplicate_id, kept_id)
  move_set_aside(edit db, duplicate_id, kept_id)
  former_titles = kept.former_titles + duplicate.former_titles + [duplicate.title]
  db.subjects.put(kept_id, Subject { ..kept, former_titles })
  db.subjects.remove(duplicate_id)
  db.merges.insert(duplicate_id, kept_id)
}

// Otherwise the merge would have to undo someone's withdrawal, or make one for them. It does make
// one for someone who has left or died, since they can't be asked.
fn check_withdrawals_agree(db: State, duplicate_id: Str, kept_id: Str) {
  claim succeeds == terms.withdrawals_agree(db, duplicate_id, kept_id)

  for ((_, teacher_id), offer) in db.offers.all().under(duplicate_id).to_list() {
    other = db.offers.get((kept_id, teacher_id)) else continue
    if (offer is :withdrawn) != (other is :withdrawn) and db.is_present(teacher_id) {
      fail calls.invalid(
        "These can't be merged, since {account.name_of(db, teacher_id)} has withdrawn one and teaches the other."
      )
    }
  }
}

// A pair has one open pairing in a subject at most, and a merge may neither end nor drop one.
fn check_nobody_is_paired_twice(db: State, duplicate_id: Str, kept_id: Str) {
  claim succeeds == not terms.is_paired_twice(db, duplicate_id, kept_id)

  moving = db.pairings.all_with_key(it => it.subject, duplicate_id).values()
  for done, pairing in moving {
    invariant every earlier in moving[..done] {
      every _, other in db.pairings.contents() {
        not (earlier.stage.is_open()
          and other.stage.is_open()
          and other.pair == Pair { ..earlier.pair, subject_id: kept_id })
      }
    }

    pair = Pair { ..pairing.pair, subject_id: kept_id }
    if pairing.stage.is_open() and db.has_open_pairing(pair) {
      (speaker, learner) =
        (account.name_of(db, pair.speaker_id), account.name_of(db, pair.learner_id))
      fail calls.invalid(
        "These can't be merged while {speaker} and {learner} have an open pairing in each. One of those has to end first."
      )
    }
  }
}

// This is always true, but the proofs start from any rows at all.
fn speakers_teach(db: State, subject_id: Str) -> Bool {
  claim if result {
    every _, pairing in db.pairings.contents() {
      if pairing.pair.subject_id == subject_id and pairing.stage is :waiting | :learning {
        terms.is_teacher(db, subject_id, pairing.pair.speaker_id)
      }
    }
  }

  db.pairings.all_with_key(it => it.subject, subject_id).values().all(it => {
    not it.stage.is_open()
      or (db.is_present(it.pair.speaker_id)
        and db.offers.get((subject_id, it.pair.speaker_id)) is some(:open | :paused))
  })
}

// What becomes of someone's offer of the duplicate, and of the kept subject if they have one.
fn joined(moved: Offer, own: Offer?) -> Offer {
  if moved is :withdrawn or own == :withdrawn { return :withdrawn }
  if own == :open { :open } else { moved }
}

fn move_offers(edit db: State, duplicate_id: Str, kept_id: Str) {
  proved require duplicate_id != kept_id
  spec was = old db.offers
  claim db.offers.count_in(:under(duplicate_id)) == 0
  claim every other: (Text, Text) {
    if other.0 != duplicate_id and other.0 != kept_id { db.offers.row(other) == was.row(other) }
  }

  claim every id: Text {
    (moved, own) = (was.row((duplicate_id, id)), was.row((kept_id, id)))
    db.offers.row((duplicate_id, id)) is none
      and db.offers.row((kept_id, id))
        == if moved is some(offer) { some(joined(offer, own)) } else { own }
  }

  rows = db.offers.all().under(duplicate_id).to_list()
  for done, (key, offer) in rows {
    invariant every (moved, _) in rows[..done] { db.offers.row(moved) is none }
    invariant every id: Text {
      (moved, own) = (was.row((duplicate_id, id)), was.row((kept_id, id)))
      if db.offers.row((duplicate_id, id)) == moved {
        db.offers.row((kept_id, id)) == own
      } else {
        db.offers.row((duplicate_id, id)) is none
          and moved is some(earlier)
          and db.offers.row((kept_id, id)) == joined(earlier, own)
      }
    }

    db.offers.remove(key)
    db.offers.put((kept_id, key.1), joined(offer, db.offers.get((kept_id, key.1))))
  }
}

fn move_interests(edit db: State, duplicate_id: Str, kept_id: Str) {
  proved require duplicate_id != kept_id
  spec was = old db.interests
  claim db.interests.count_in(:under(duplicate_id)) == 0
  claim every other: (Text, Text) {
    if other.0 != duplicate_id and other.0 != kept_id { db.interests.row(other) == was.row(other) }
  }

  claim every id: Text {
    own = was.row((kept_id, id))
    db.interests.row((duplicate_id, id)) is none
      and if was.row((duplicate_id, id)) is some(moved) {
        db.interests.row((kept_id, id)) == min(moved, own else moved)
      } else {
        db.interests.row((kept_id, id)) == own
      }
  }

  rows = db.interests.all().under(duplicate_id).to_list()
  for done, (key, ticked_at) in rows {
    invariant every (moved, _) in rows[..done] { db.interests.row(moved) is none }
    invariant every id: Text {
      (moved, own) = (was.row((duplicate_id, id)), was.row((kept_id, id)))
      if db.interests.row((duplicate_id, id)) == moved {
        db.interests.row((kept_id, id)) == own
      } else {
        db.interests.row((duplicate_id, id)) is none
          and moved is some(at)
          and db.interests.row((kept_id, id)) == min(at, own else at)
      }
    }

    db.interests.remove(key)
    other = db.interests.get((kept_id, key.1)) else ticked_at
    db.interests.put((kept_id, key.1), min(ticked_at, other))
  }
}

fn move_pairings(edit db: State, duplicate_id: Str, kept_id: Str) {
  proved require duplicate_id != kept_id
  spec was = old db.pairings
  claim every id: Text {
    if was.row(id) is some(earlier) and earlier.pair.subject_id == duplicate_id {
      db.pairings.row(id)
        == Pairing { ..earlier, pair: Pair { ..earlier.pair, subject_id: kept_id } }
    } else {
      db.pairings.row(id) == was.row(id)
    }
  }

  for (id, pairing) in db.pairings.all_with_key(it => it.subject, duplicate_id).to_list() {
    db.pairings.put(id, Pairing { ..pairing, pair: Pair { ..pairing.pair, subject_id: kept_id } })
  }
}

fn move_set_aside(edit db: State, duplicate_id: Str, kept_id: Str) {
  proved require duplicate_id != kept_id
  spec was = old db.set_aside
  claim db.set_aside.count_in(:under(duplicate_id)) == 0
  claim every other: (Text, Text, Text) {
    db.set_aside.row(other) == was.row(other)
      or ((other.0 == duplicate_id or other.0 == kept_id)
        and was.row((duplicate_id, other.1, other.2)) is not none
        and db.set_aside.row((kept_id, other.1, other.2)) is not none)
  }

  rows = db.set_aside.all().under(duplicate_id).to_list()
  for done, (key, set_aside_at) in rows {
    invariant every (moved, _) in rows[..done] { db.set_aside.row(moved) is none }
    invariant every other: (Text, Text, Text) {
      db.set_aside.row(other) == was.row(other)
        or ((other.0 == duplicate_id or other.0 == kept_id)
          and was.row((duplicate_id, other.1, other.2)) is not none
          and db.set_aside.row((duplicate_id, other.1, other.2)) is none
          and db.set_aside.row((kept_id, other.1, other.2)) is not none)
    }

    db.set_aside.remove(key)
    if not db.set_aside.has((kept_id, key.1, key.2)) {
      db.set_aside.put((kept_id, key.1, key.2), set_aside_at)
    }
  }
}
