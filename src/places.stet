// A speaker's places. Each is for one person, however many subjects they take with that speaker.
import ./state { State }

pub data Places { capacity: Int, learners: Set<Text> }

// A learner who already holds a place needs no other, unless the speaker has more learners than
// they now want.
pub fn Places.has_room_for(self, learner_id: Str) -> Bool {
  if @learners.has(learner_id) { @learners.size <= @capacity } else { @learners.size < @capacity }
}

pub fn Places.free(self) -> Int { max(0, @capacity - @learners.size) }

// An introduction holds a place from the start, so that a speaker isn't asked more than they can
// say yes to.
pub fn of(db: State, speaker_id: Str) -> Places {
  open =
    db.pairings.all_with_key(it => it.speaker, speaker_id).values().filter(it => it.stage.is_open())
  Places {
    capacity: db.capacity_of(speaker_id),
    learners: Set.of(open.map(pairing => pairing.pair.learner_id)),
  }
}
