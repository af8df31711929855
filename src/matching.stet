// Shares the speakers' free places among those who hope to learn, starting with the rarest
// subjects. This works on plain values. wishes.stet finds them in the State.
import ./places { Places }
import ./rarity { Rarity }

// One person's wish to learn one subject.
pub data Wish {
  subject_id: Text,
  learner_id: Text,
  rarity: Rarity,
  turn: Int,  // how many people are ahead of them for this subject
  ticked_at: Moment,
  speaker_ids: List<Text>,  // those whom they could be introduced to, given a place
}

// `speaker_id` is none if none of the wish's speakers had a place left.
pub data Match { wish: Wish, speaker_id: Text? }

// Going by turn lets subjects that are equally rare share a speaker, and not one take every place.
fn Wish.priority(self) -> (Int, Int, Int, Moment) {
  (@rarity.people(), @rarity.teachers, @turn, @ticked_at)
}

// Returns a Match for each wish, in the order that they were served, and fills the places it gives.
pub fn assign(wishes: [Wish], edit places: Map<Text, Places>) -> List<Match> {
  claim result.size == wishes.size
  claim every found in result { wishes.has(found.wish) }
  claim every found in result {
    if found.speaker_id is some(id) { found.wish.speaker_ids.has(id) }
  }

  claim every i in 1..result.size {
    people_in(result[i - 1].wish.rarity) <= people_in(result[i].wish.rarity)
  }

  var matches = List<Match>()
  for wish in wishes.sorted_by(wish => wish.priority()) {
    speaker_id = freest_speaker(wish, places)
    if speaker_id is some(id) and edit places.get(id) is some(theirs) {
      theirs.learners.add(wish.learner_id)
    }

    matches.push(Match { wish, speaker_id })
  }

  matches
}

spec fn people_in(counted: Rarity) -> Int { counted.teachers + counted.learners }

// Choosing the one with the most free places spreads the load, and keeps a busy speaker's last
// place for a subject that only they can teach.
fn freest_speaker(wish: Wish, places: Map<Text, Places>) -> Text? {
  claim if result is some(id) {
    wish.speaker_ids.has(id) and has_room(places, id, wish.learner_id)
  }

  claim if result is none {
    every id in wish.speaker_ids { not has_room(places, id, wish.learner_id) }
  }

  wish.speaker_ids
    .filter(id => has_room(places, id, wish.learner_id))
    .max_by(id => places.get(id)?.free() else 0)
}

fn has_room(places: Map<Text, Places>, speaker_id: Str, learner_id: Str) -> Bool {
  places.get(speaker_id) is some(theirs) and theirs.has_room_for(learner_id)
}
