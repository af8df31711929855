// A coordinator introduces a learner to a speaker, who then decides whether to take them.
import calls
import server/backend { Staff, Tx }
import ./count_proof
import ./notices
import ./places
import ./records { Pair, Pairing }
import ./state { State }
import ./studies
import ./terms

// Returns why these two can't be introduced, whatever the speaker's places and the learner's limit.
pub fn obstacle(db: State, pair: Pair) -> Str? {
  claim (result is none) == terms.may_be_introduced(db, pair)

  if not db.is_present(pair.speaker_id) or not db.is_present(pair.learner_id) {
    return "One of these two is no longer with the archive."
  }

  offer = db.offers.get((pair.subject_id, pair.speaker_id))
  if offer == :withdrawn { return "That speaker has withdrawn this subject." }
  if offer != :open {
    return "That speaker isn't taking learners for this subject."
  }

  learner_key = (pair.subject_id, pair.learner_id)
  if db.offers.has(learner_key) {
    return "That learner knows this subject well enough to teach it."
  }

  if not db.interests.has(learner_key) { return "That learner hasn't ticked this subject." }
  if db.has_open_pairing(pair) { return "These two are already paired for this subject." }
  none
}

// By hand, a coordinator may also choose a pair who wouldn't be suggested.
export mutation introduce(_: Staff, edit db: State, edit tx: Tx, pair: Pair) -> Text {
  // The rules would all hold if everyone were refused, so this says exactly who is introduced.
  claim succeeds
    == (terms.may_be_introduced(old db, pair)
      and terms.has_place_for(old db, pair.speaker_id, pair.learner_id)
      and terms.has_time_for(old db, pair.subject_id, pair.learner_id))
  claim if succeeds {
    db.pairings.row(result) is some(saved) and saved.pair == pair and saved.stage is :waiting
  }

  add(edit db, edit tx, pair)
}

// The coordinator's screen may be out of date, so everything is tested again here.
pub fn add(edit db: State, edit tx: Tx, pair: Pair) -> Text {
  if obstacle(db, pair) is some(reason) { fail calls.invalid(reason) }
  theirs = studies.of(db, pair.learner_id)
  if not theirs.has_room_for(pair.subject_id) {
    fail calls.invalid(
      "That learner has reached their limit of {theirs.limit.with_noun("subject", "subjects")} at once."
    )
  }

  if not places.of(db, pair.speaker_id).has_room_for(pair.learner_id) {
    fail calls.invalid("That speaker has no free place.")
  }

  id = tx.new_id()
  db.pairings.insert(id, Pairing { pair, stage: :waiting, introduced_at: tx.now })
  notices.add(edit tx, id, :waiting)
  proof count_proof.takes_one_place(old db, db, pair.speaker_id, pair.learner_id)
  proof count_proof.adds_one_subject(old db, db, pair.subject_id, pair.learner_id)
  id
}
