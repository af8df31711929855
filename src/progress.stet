// Moving a pairing from one stage to the next.
import calls
import server/backend { Tx, User }
import ../share/stages { Stage, Step }
import ./access
import ./notices
import ./records { Pairing }
import ./state { State }
import ./terms

// A pairing's people and subject never change, and each step says which stage it follows. So an id
// is enough to tell that the screen is out of date.
export mutation take_step(user: User, edit db: State, edit tx: Tx, id: Text, step: Step) {
  // The rules would all hold if the speaker were refused too, or if their word did nothing.
  spec was = (old db).pairings.row(id)
  spec is_speaker = was?.pair.speaker_id == user.id
  claim if step is :accept {
    succeeds == (is_speaker and was?.stage == :waiting)
      and if succeeds { db.pairings.row(id)?.stage == :learning }
  }

  claim if step is :declare_ready {
    succeeds == (is_speaker and was?.stage == :learning)
      and if succeeds {
        db.pairings.row(id) is some(now)
          and now.stage is :ready
          and db.offers.row((now.pair.subject_id, now.pair.learner_id)) is not none
      }
  }

  saved = access.pairing(db, user, id)
  if access.step_refusal(user, saved, step) is some(reason) { fail calls.forbidden(reason) }

  if step is :accept {
    db.pairings.put(id, Pairing { ..saved, stage: :learning, accepted_at: tx.now })
    notices.add(edit tx, id, :learning)
  } else {
    end(edit db, edit tx, id, step.leads_to)
  }

  // A new teacher starts paused, since taking learners is their own choice. If they already have
  // the subject, it stays as they left it, even if that's withdrawn.
  learner_key = (saved.pair.subject_id, saved.pair.learner_id)
  if step is :declare_ready and not db.offers.has(learner_key) {
    db.offers.put(learner_key, :paused)
  }
}

// Covers every pairing between the two that's ready, whichever of them taught. Nobody is mailed.
export mutation stop_keeping_in_touch(user: User, edit db: State, id: Text) {
  // The rules would all hold if this were always refused, or did nothing.
  claim succeeds == terms.may_cut_ties(old db, user.id, id)
  claim if succeeds { db.pairings.row(id)?.has_cut_ties == true }

  saved = access.pairing(db, user, id)
  if access.cut_refusal(db, user, saved) is some(reason) { fail calls.forbidden(reason) }
  shared = db.pairings_between(saved.pair.speaker_id, saved.pair.learner_id)
  for done, (other_id, other) in shared {
    // Those so far that were ready have been cut, and no other has changed.
    invariant every key: Text {
      if (old db).pairings.row(key) is some(was)
          and was.stage is :ready
          and shared[..done].has((key, was)) {
        db.pairings.row(key) == Pairing { ..was, has_cut_ties: true }
      } else {
        db.pairings.row(key) == (old db).pairings.row(key)
      }
    }

    if other.stage is :ready and not other.has_cut_ties {
      db.pairings.put(other_id, Pairing { ..other, has_cut_ties: true })
    }
  }
}

// Does nothing to a pairing that's already over.
fn end(edit db: State, edit tx: Tx, id: Str, stage: Stage) {
  saved = db.pairings.get(id) else return
  if not saved.stage.is_open() { return }
  db.pairings.put(id, Pairing { ..saved, stage, ended_at: tx.now })
  notices.add(edit tx, id, stage)
}

// For someone who is no longer with the archive, whether they were teaching or learning.
pub fn end_all_of(edit db: State, edit tx: Tx, person_id: Str) {
  taught = db.pairings.all_with_key(it => it.speaker, person_id).keys()
  learned = db.pairings.all_with_key(it => it.learner, person_id).keys()
  end_each(edit db, edit tx, taught + learned, :departed)
}

pub fn end_each(edit db: State, edit tx: Tx, ids: [Text], stage: Stage) {
  spec before = db
  for done, id in ids {
    // Those so far that were open have ended, and no other has changed.
    invariant every other: Text {
      if before.pairings.row(other) is some(was)
          and was.stage.is_open()
          and ids[..done].has(other) {
        db.pairings.row(other) is some(now) and now.pair == was.pair and now.stage == stage
      } else {
        db.pairings.row(other) == before.pairings.row(other)
      }
    }

    end(edit db, edit tx, id, stage)
  }
}
