// Finds who is hoping for a teacher in each subject, and which speakers could be suggested to them.
import ./days { Calendar }
import ./fairness
import ./introductions
import ./matching { Match, Wish }
import ./places { Places }
import ./plan_proof {
  agrees_with_state, are_all_allowances, are_all_lines, are_all_places, pairs_of,
}
import ./queue_proof { are_lines, is_line }
import ./rarity
import ./records { Pair }
import ./state { State }
import ./studies
import ./subject_people
import ./terms

// Returns every wish, in the order that it's served, with the speaker to suggest for it if there is
// one.
pub fn plan(db: State, calendar: Calendar) -> List<Match> {
  spec pairs = pairs_of(result)
  claim every found in result { agrees_with_state(db, calendar, found.wish) }
  claim every pair in pairs { terms.may_be_suggested(db, pair) }
  claim fairness.are_rarest_first(db, calendar, pairs)
  claim fairness.fit_the_places(db, pairs)
  claim fairness.fit_the_limits(db, pairs)
  claim fairness.miss_nobody(db, pairs)
  claim fairness.give_places_to_the_rarest(db, calendar, pairs)
  claim fairness.give_limits_to_the_rarest(db, calendar, pairs)
  claim fairness.waste_no_place(db, pairs)

  var free = all_places(db)
  spec before = free
  lines = all_lines(db, calendar)
  matches = matching.assign(lines, edit free)
  proof {
    prove plan_proof.are_distinct_and_eligible(db, calendar, matches)
    prove plan_proof.are_all_wishes(db, calendar, matches.map(found => found.wish))
    plan_proof.keeps_order(db, calendar, matches)
    plan_proof.gives_free_places_rightly(db, calendar, matches, before)
    plan_proof.shares_fairly(db, calendar, matches, before, free)
    plan_proof.keeps_limits(db, calendar, matches)
  }

  matches
}

// The places of everyone who has an offer.
fn all_places(db: State) -> Map<Text, Places> {
  claim are_all_places(db, result)

  var free = Map<Text, Places>()
  for (_, id) in db.offers.all().keys() {
    if not free.has(id) { free[id] = places.of(db, id) }
  }

  free
}

// How many more subjects each person who has ticked one can be introduced for.
fn all_allowances(db: State) -> Map<Text, Int> {
  claim are_all_allowances(db, result)

  var allowances = Map<Text, Int>()
  for (_, id) in db.interests.all().keys() {
    if allowances.has(id) { continue }
    theirs = studies.of(db, id)
    allowances[id] = theirs.limit - theirs.subjects.size
  }

  allowances
}

// Each subject's wishes.
fn all_lines(db: State, calendar: Calendar) -> List<List<Wish>> {
  claim are_lines(result) and are_all_lines(db, calendar, result)

  allowances = all_allowances(db)
  db.subjects.all().keys().map(subject_id => for_subject(db, calendar, allowances, subject_id))
}

fn for_subject(
  db: State,
  calendar: Calendar,
  allowances: Map<Text, Int>,
  subject_id: Str,
) -> List<Wish> {
  proved require db.subjects.row(subject_id) is not none
  proved require are_all_allowances(db, allowances)
  claim is_line(result)
  claim every wish in result {
    wish.subject_id == subject_id and agrees_with_state(db, calendar, wish)
  }

  claim every pair: Pair {
    if pair.subject_id == subject_id and terms.may_be_suggested(db, pair) {
      any wish in result { wish.learner_id == pair.learner_id }
    }
  }

  (counted, number) = (rarity.of(db, calendar, subject_id), rarity.number(db, calendar, subject_id))
  teachers = subject_people.teachers_of(db, subject_id)
  hopefuls = subject_people.hopefuls(db, subject_id)

  var wishes = List<Wish>()
  for done, learner_id in hopefuls {
    invariant is_line(wishes)
    invariant every wish in wishes {
      hopefuls[..done].has(wish.learner_id)
        and db.interests.row((subject_id, wish.learner_id)) == wish.ticked_at
        and wish.number == number
        and allowances.get(wish.learner_id) == wish.allowance
        and wish.rarity == counted
    }

    invariant every id in hopefuls[..done] {
      any wish in wishes { wish.learner_id == id }
    }

    speaker_ids =
      teachers.filter(speaker_id => may_suggest(db, Pair { subject_id, speaker_id, learner_id }))
    ticked_at = db.interests.get((subject_id, learner_id)) else panic("a hopeful has ticked it")
    wishes.push(Wish {
      subject_id,
      learner_id,
      rarity: counted,
      number,
      ticked_at,
      allowance: allowances[learner_id],
      speaker_ids,
    })
  }

  wishes
}

fn may_suggest(db: State, pair: Pair) -> Bool {
  claim result
    == (terms.may_be_introduced(db, pair)
      and db.set_aside.row((pair.subject_id, pair.speaker_id, pair.learner_id)) is none
      and not terms.have_parted(db, pair)
      and not terms.have_cut_ties(db, pair))

  introductions.obstacle(db, pair) is none
    and not db.set_aside.has(pair.key())
    and db.pairings.count_by(it => it.parted, pair.key()) == 0
    and db.pairings.count_by(it => it.cut, (pair.speaker_id, pair.learner_id)) == 0
}
