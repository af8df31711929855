// A speaker's places. Each is for one person, however many subjects they take with that speaker.
import ./count_proof
import ./state { State }
import ./terms

pub data Places { capacity: Int, learners: Set<Text> }

// A learner who already holds a place needs no other, unless the speaker has more learners than
// they now want.
pub fn Places.has_room_for(self, learner_id: Str) -> Bool {
  claim result == (@learners.size + (if @learners.has(learner_id) { 0 } else { 1 }) <= @capacity)

  if @learners.has(learner_id) { @learners.size <= @capacity } else { @learners.size < @capacity }
}

pub fn Places.free(self) -> Int { max(0, @capacity - @learners.size) }

// An introduction holds a place from the start, so that a speaker isn't asked more than they can
// say yes to.
pub fn of(db: State, speaker_id: Str) -> Places {
  claim result.capacity == terms.capacity(db, speaker_id)
  claim every id: Text {
    result.learners.has(id) == terms.holds_place(db, speaker_id, id)
  }

  claim result.learners.size == terms.places_taken(db, speaker_id)

  learners = Set.of(holders(db, speaker_id))
  proof count_proof.size_is_count(
    learners,
    terms.everyone(db),
    id => terms.holds_place(db, speaker_id, id),
  )
  Places { capacity: db.capacity_of(speaker_id), learners }
}

// Someone who takes two subjects with this speaker is listed twice.
fn holders(db: State, speaker_id: Str) -> List<Text> {
  claim every id: Text { result.has(id) == terms.holds_place(db, speaker_id, id) }

  pairings = db.pairings.all_with_key(it => it.speaker, speaker_id).values()

  // The index misses none of this speaker's pairings. The filter below tests the speaker again,
  // since the prover can't tell that the index has no others.
  prove every key, pairing in db.pairings.contents() {
    if pairing.pair.speaker_id == speaker_id {
      db.pairings.rows_with(it => it.speaker, speaker_id).has(key)
    }
  }

  prove every _, pairing in db.pairings.rows_with(it => it.speaker, speaker_id) {
    pairings.has(pairing)
  }

  pairings
    .filter(it => it.pair.speaker_id == speaker_id and it.stage.is_open())
    .map(it => copy it.pair.learner_id)
}
