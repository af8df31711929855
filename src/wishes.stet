// Finds who is hoping for a teacher in each subject, and which speakers could be suggested to them.
import ./fairness
import ./introductions
import ./matching { Match, Wish }
import ./places { Places }
import ./plan_proof
import ./rarity
import ./records { Pair }
import ./state { State }
import ./terms

// Returns every wish, rarest first, with the speaker to suggest for it if there is one.
pub fn plan(db: State) -> List<Match> {
  spec pairs = pairs_of(result)
  claim every found in result { is_true(db, found.wish) }
  claim every pair in pairs { terms.may_be_suggested(db, pair) }
  claim fairness.are_rarest_first(db, pairs)
  claim fairness.fit_the_places(db, pairs)
  claim fairness.miss_nobody(db, pairs)
  claim fairness.give_places_to_the_rarest(db, pairs)

  var free = all_places(db)
  spec before = free
  wishes = all(db)
  matches = matching.assign(wishes, edit free)
  proof {
    permutation_has_same_items(matches.map(found => found.wish), wishes)
    permutation_all(matches.map(found => found.wish), wishes, wish => is_true(db, wish))
    plan_proof.keeps_order(db, matches)
    plan_proof.shares_fairly(db, matches, before, free)
  }

  matches
}

pub spec fn pair_of(found: Match, speaker_id: Text) -> Pair {
  Pair { subject_id: found.wish.subject_id, speaker_id, learner_id: found.wish.learner_id }
}

pub spec fn pairs_of(matches: [Match]) -> [Pair] {
  matches
    .filter(found => found.speaker_id is not none)
    .map(found => pair_of(found, found.speaker_id else ""))
}

// The places of everyone who has an offer.
fn all_places(db: State) -> Map<Text, Places> {
  claim are_all_places(db, result)

  var free = Map<Text, Places>()
  for (_, id) in db.offers.all().keys() {
    if not free.has(id) { free[id] = places.of(db, id) }
  }

  free
}

pub spec fn are_all_places(db: State, free: Map<Text, Places>) -> Bool {
  (every key, _ in db.offers.contents() { free.has(key.1) }) and every speaker_id, theirs in free {
    theirs.capacity == terms.capacity(db, speaker_id) and every id: Text {
      theirs.learners.has(id) == terms.holds_place(db, speaker_id, id)
    }
  }
}

fn all(db: State) -> List<Wish> {
  claim are_all_wishes(db, result)

  subject_ids = db.subjects.all().keys()
  var wishes = List<Wish>()
  for done, subject_id in subject_ids {
    invariant every pair: Pair {
      if subject_ids[..done].has(pair.subject_id) and terms.may_be_suggested(db, pair) {
        any wish in wishes {
          wish.subject_id == pair.subject_id and wish.learner_id == pair.learner_id
        }
      }
    }

    wishes.append(for_subject(db, subject_id))
  }

  wishes
}

pub spec fn are_all_wishes(db: State, wishes: [Wish]) -> Bool {
  (every wish in wishes { is_true(db, wish) }) and every pair: Pair {
    if terms.may_be_suggested(db, pair) {
      any wish in wishes {
        wish.subject_id == pair.subject_id and wish.learner_id == pair.learner_id
      }
    }
  }
}

// It has its subject's true counts, and just the speakers who may be suggested for it.
pub spec fn is_true(db: State, wish: Wish) -> Bool {
  opaque
  wish.rarity.teachers == terms.teacher_count(db, wish.subject_id)
    and wish.rarity.learners == terms.learner_count(db, wish.subject_id)
    and every speaker_id: Text {
      wish.speaker_ids.has(speaker_id) == terms.may_be_suggested(db, Pair {
        subject_id: wish.subject_id,
        speaker_id,
        learner_id: wish.learner_id,
      })
    }
}

fn for_subject(db: State, subject_id: Str) -> List<Wish> {
  proved require db.subjects.row(subject_id) is not none
  claim every wish in result { wish.subject_id == subject_id and is_true(db, wish) }
  claim every pair: Pair {
    if pair.subject_id == subject_id and terms.may_be_suggested(db, pair) {
      any wish in result { wish.learner_id == pair.learner_id }
    }
  }

  (counted, teachers) = (rarity.of(db, subject_id), rarity.teachers_of(db, subject_id))
  hopefuls = rarity.hopefuls(db, subject_id)
  introduced = Set.of(rarity.learners_at(db, subject_id, :waiting))

  // Those who are waiting for an answer have had their turn, so the order doesn't shift as a
  // coordinator works down the list.
  var wishes = List<Wish>(), turn = hopefuls.count(id => introduced.has(id))
  for done, learner_id in hopefuls {
    invariant every id in hopefuls[..done] {
      introduced.has(id) or any wish in wishes { wish.learner_id == id }
    }

    if introduced.has(learner_id) { continue }
    speaker_ids =
      teachers.filter(speaker_id => may_suggest(db, Pair { subject_id, speaker_id, learner_id }))
    ticked_at = db.interests.get((subject_id, learner_id)) else panic("a hopeful has ticked it")
    wishes.push(Wish { subject_id, learner_id, rarity: counted, turn, ticked_at, speaker_ids })
    if not speaker_ids.is_empty() { turn += 1 }
  }

  wishes
}

fn may_suggest(db: State, pair: Pair) -> Bool {
  claim result
    == (terms.may_be_introduced(db, pair)
      and db.set_aside.row((pair.subject_id, pair.speaker_id, pair.learner_id)) is none
      and not terms.have_parted(db, pair))

  introductions.obstacle(db, pair) is none
    and not db.set_aside.has(pair.key())
    and db.pairings.count_by(it => it.parted, pair.key()) == 0
}
