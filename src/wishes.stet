// Finds who is hoping for a teacher in each subject, and which speakers could be suggested to them.
import ./introductions
import ./matching { Match, Wish }
import ./places { Places }
import ./rarity
import ./records { Pair }
import ./state { State }

// Returns every wish, rarest first, with the speaker to suggest for it if there is one.
pub fn plan(db: State) -> List<Match> {
  claim every found in result { is_offered(db, found.wish) }
  claim every found in result {
    if found.speaker_id is some(id) { found.wish.speaker_ids.has(id) }
  }

  var free = Map<Text, Places>()
  for (_, id) in db.offers.all().keys() {
    if not free.has(id) { free[id] = places.of(db, id) }
  }

  matching.assign(db.subjects.all().keys().flat_map(id => for_subject(db, id)), edit free)
}

spec fn is_offered(db: State, wish: Wish) -> Bool {
  every id in wish.speaker_ids { db.offers.row((wish.subject_id, id)) == :open }
}

fn for_subject(db: State, subject_id: Str) -> List<Wish> {
  claim every wish in result { is_offered(db, wish) }

  (counted, teachers) = (rarity.of(db, subject_id), rarity.teachers_of(db, subject_id))
  hopefuls = rarity.hopefuls(db, subject_id)
  introduced = introduced_to(db, subject_id)

  // Those who are waiting for an answer have had their turn, so the order doesn't shift as a
  // coordinator works down the list.
  var wishes = List<Wish>(), turn = hopefuls.count(id => introduced.has(id))
  for learner_id in hopefuls {
    if introduced.has(learner_id) { continue }
    speaker_ids =
      teachers.filter(speaker_id => may_suggest(db, Pair { subject_id, speaker_id, learner_id }))
    ticked_at = db.interests.get((subject_id, learner_id)) else panic("a hopeful has ticked it")
    wishes.push(Wish { subject_id, learner_id, rarity: counted, turn, ticked_at, speaker_ids })
    if not speaker_ids.is_empty() { turn += 1 }
  }

  wishes
}

// The learners who are waiting for a speaker's answer.
fn introduced_to(db: State, subject_id: Str) -> Set<Text> {
  pairings = db.pairings.all_with_key(it => it.subject, subject_id).values()
  Set.of(pairings.filter(it => it.stage is :waiting).map(it => copy it.pair.learner_id))
}

fn may_suggest(db: State, pair: Pair) -> Bool {
  claim if result { db.offers.row((pair.subject_id, pair.speaker_id)) == :open }

  introductions.obstacle(db, pair) is none
    and not db.set_aside.has(pair.key())
    and db.pairings.count_by(it => it.parted, pair.key()) == 0
}
