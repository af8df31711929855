// The tests behind `State.rules`. Each compares the State before a change with the State after it.
// They're in the same groups as the rules in state.stet.
import ../share/stages { Stage }
import ./days
import ./naming
import ./places
import ./records { Pair, Pairing, most_notes, most_subjects }
import ./state { State }
import ./studies
import ./terms

// ## Members

pub fn new_member_names_are_fit_for_mail(before: State, after: State) -> Bool {
  after.names.all_changes(before.names, (_, was, now) => {
    name = now else return true
    was == now or naming.is_fit_for_mail(name)
  })
}

// Otherwise a speaker could accept one person, believing that they were another.
pub fn waiting_learners_keep_names(before: State, after: State) -> Bool {
  after.names.all_changes(before.names, (id, was, now) => {
    was is none or now is none or was == now or not before.awaits_answer(id)
  })
}

// ## Languages and subjects

// All that a member can do about fluency is to claim it for themselves.
pub fn only_claims_fluency(before: State, after: State, user_id: Str) -> Bool {
  after.speakers.all_changes(before.speakers, (key, was, now) => {
    key.0 == user_id and was is none and now == :claimed
  })
}

pub fn only_adds_subjects_as_speaker(before: State, after: State, user_id: Str) -> Bool {
  after.subjects.all_changes(before.subjects, (_, was, now) => {
    was is none and now is some(subject) and before.is_fluent(user_id, subject.language_id)
  })
}

pub fn subjects_are_within_limit(before: State, after: State) -> Bool {
  after.subjects.all_new_values(
    before.subjects,
    subject => subject.language_id,
    id => after.subjects.count_by(it => it.language, id) <= most_subjects,
  )
}

pub fn new_language_names_are_free(before: State, after: State) -> Bool {
  after.languages.all_new_values(
    before.languages,
    language => naming.key(language.name),
    name => after.languages.count_by(it => it.name, name) == 1,
  )
}

pub fn new_subject_titles_are_free(before: State, after: State) -> Bool {
  after.subjects.all_new_values(
    before.subjects,
    subject => (subject.language_id, naming.key(subject.title)),
    name => after.subjects.count_by(it => it.title, name) == 1,
  )
}

// Otherwise a withdrawal could be undone by adding the subject afresh, or someone could be left
// teaching in a language that they weren't confirmed in.
pub fn offered_subjects_stay(before: State, after: State) -> Bool {
  after.subjects.all_changes(before.subjects, (id, was, now) => {
    was is none or was?.language_id == now?.language_id or after.offers.count_under(id) == 0
  })
}

pub fn withdrawn_subjects_keep_names(before: State, after: State) -> Bool {
  after.subjects.all_changes(before.subjects, (id, was, now) => {
    earlier = was else return true
    not after.has_been_withdrawn(id)
      or (now is some(later) and earlier.name_keys().all(name => later.name_keys().has(name)))
  })
}

pub fn former_titles_stay(before: State, after: State) -> Bool {
  after.subjects.all_changes(before.subjects, (_, was, now) => {
    (some(earlier), some(later)) = (was, now) else return true
    earlier.former_titles.all(title => later.former_titles.has(title))
  })
}

// ## Choices

// The one exception is that declaring a learner ready gives them the subject, paused.
pub fn offers_are_own(before: State, after: State, user_id: Str) -> Bool {
  after.offers.all_changes(before.offers, (key, was, now) => {
    (subject_id, teacher_id) = key
    pair = Pair { subject_id, speaker_id: user_id, learner_id: teacher_id }
    if was is none and now == :paused and has_become_ready(before, after, pair) { return true }

    is_fluent = after.subjects.get(subject_id) is some(subject)
      and before.is_fluent(teacher_id, subject.language_id)
    teacher_id == user_id and (was is not none or is_fluent)
  })
}

fn has_become_ready(before: State, after: State, pair: Pair) -> Bool {
  before.pairings.find(it => it.open, pair.key()) is some((id, _))
    and after.pairings.get(id)?.stage == :ready
}

// ## Pairings

pub fn is_wanted(db: State, pair: Pair) -> Bool {
  db.offers.get((pair.subject_id, pair.speaker_id)) == :open
    and db.interests.has((pair.subject_id, pair.learner_id))
    and pair.speaker_id != pair.learner_id
    and db.is_present(pair.speaker_id)
    and db.is_present(pair.learner_id)
}

// An offer that's paused or withdrawn counts too.
pub fn is_new_to_learner(db: State, pair: Pair) -> Bool {
  not db.offers.has((pair.subject_id, pair.learner_id))
}

pub fn is_within_capacity(db: State, speaker_id: Str) -> Bool {
  claim result == (terms.places_taken(db, speaker_id) <= terms.capacity(db, speaker_id))

  places.of(db, speaker_id).learners.size <= db.capacity_of(speaker_id)
}

// A second teacher for a subject that they already have is allowed, even past the limit.
pub fn is_within_study_limit(before: State, after: State, pair: Pair) -> Bool {
  claim result
    == (terms.studies(before, pair.subject_id, pair.learner_id)
      or terms.subjects_studied(after, pair.learner_id)
        <= terms.study_limit(after, pair.learner_id))

  theirs = studies.of(after, pair.learner_id)
  theirs.subjects.size <= theirs.limit
    or studies.of(before, pair.learner_id).subjects.has(pair.subject_id)
}

// These stages are the speaker's word, so nobody else can put a pairing in one.
pub fn only_speakers_decide(before: State, after: State, user_id: Str) -> Bool {
  after.pairings.all_new_values(
    before.pairings,
    pairing => (pairing.stage, pairing.pair.speaker_id),
    ((stage, speaker_id)) => speaker_id == user_id or stage is not :learning | :ready | :declined,
  )
}

// The other ways that a pairing ends. Each tells the pair who ended it and why, so it has to be
// true.
pub fn endings_are_true(before: State, after: State, user_id: Str, is_coordinator: Bool) -> Bool {
  after.pairings.all_new_values(
    before.pairings,
    pairing => (pairing.stage, pairing.pair),
    ((stage, pair)) => match stage {
      :stopped => user_id == pair.speaker_id
      :left => user_id == pair.learner_id
      :canceled => is_coordinator
      :withdrawn => user_id == pair.speaker_id
        and after.offers.get((pair.subject_id, pair.speaker_id)) == :withdrawn
      :departed => is_coordinator
        and not (after.is_present(pair.speaker_id) and after.is_present(pair.learner_id))
      :waiting | :learning | :ready | :declined => true  // Other rules say who may choose these.
    },
  )
}

// All that can change in a pairing that's over is that its ties are cut, and that only once.
pub fn stages_are_in_order(before: State, after: State) -> Bool {
  after.pairings.all_changes(before.pairings, (_, was, now) => {
    pairing = now else return false
    earlier = was else return pairing.stage is :waiting
    if not earlier.has_cut_ties and pairing.has_cut_ties {
      return Pairing { ..pairing, has_cut_ties: false } == earlier
    }

    pairing.pair == earlier.pair and can_become(earlier.stage, pairing.stage)
  })
}

// No stage can become itself, so a pairing's dates only change when someone moves it on.
table can_become(earlier: Stage, later: Stage) -> Bool {
  :waiting              | :learning or :declined or :canceled => true
  :learning             | :ready or :stopped                  => true
  :waiting or :learning | :left or :withdrawn or :departed    => true
  _                     | _                                   => false
}

pub fn ties_are_cut_whole(before: State, after: State, user_id: Str) -> Bool {
  after.pairings.all_changes(before.pairings, (_, _, now) => {
    pairing = now else return true
    if not pairing.has_cut_ties { return true }
    Pair { speaker_id, learner_id, .. } = pairing.pair
    (user_id == speaker_id or user_id == learner_id)
      and after.pairings_between(speaker_id, learner_id).all(((_, other)) => {
        other.has_cut_ties or other.stage is not :waiting | :learning | :ready
      })
  })
}

// ## Notes

pub fn notes_are_own(before: State, after: State, user_id: Str) -> Bool {
  after.notes.all_changes(before.notes, (key, was, now) => {
    before.pairings.get(key.0) is some(pairing)
      and (user_id == pairing.pair.speaker_id or user_id == pairing.pair.learner_id)
      and (was is none or was?.owner == user_id)
      and (now is none or now?.owner == user_id)
  })
}

pub fn notes_follow_acceptance(before: State, after: State) -> Bool {
  after.notes.all_changes(before.notes, (key, _, now) => {
    now is none
      or (before.pairings.get(key.0) is some(pairing)
        and pairing.stage is :learning | :ready
        and not pairing.has_cut_ties)
  })
}

pub fn notes_are_within_limit(before: State, after: State) -> Bool {
  after.notes.all_changes(before.notes, (key, _, now) => {
    note = now else return true
    after.notes.count_by(it => it.author, (key.0, note.owner)) <= most_notes
  })
}

// ## Lessons

pub fn lessons_are_own(before: State, after: State, user_id: Str) -> Bool {
  after.lessons.all_changes(before.lessons, (key, _, _) => {
    before.pairings.get(key.0) is some(pairing)
      and (user_id == pairing.pair.speaker_id or user_id == pairing.pair.learner_id)
      and pairing.stage is :learning
  })
}

pub fn lessons_are_on_free_days(before: State, after: State, changed_at: Moment) -> Bool {
  after.lessons.all_changes(before.lessons, (key, was, now) => {
    if now is none { return true }
    calendar = days.calendar(before, changed_at)
    was is none
      and before.pairings.get(key.0)?.accepted_at is some(accepted_at)
      and calendar.day_of(accepted_at) <= key.1 <= calendar.today
  })
}

// ## Invariants

pub fn withdrawals_end_pairings(before: State, after: State) -> Bool {
  after.offers.all_changes(before.offers, (key, _, now) => {
    if now != :withdrawn { return true }
    taught = after.pairings.all_with_key(it => it.speaker, key.1).values()
    not taught.any(pairing => pairing.pair.subject_id == key.0 and pairing.stage.is_open())
  })
}

pub fn departures_end_pairings(before: State, after: State) -> Bool {
  after.departures.all_changes(before.departures, (id, _, now) => {
    taught = after.pairings.all_with_key(it => it.speaker, id).values()
    learned = after.pairings.all_with_key(it => it.learner, id).values()
    now is none or not (taught + learned).any(pairing => pairing.stage.is_open())
  })
}

// The same two rules, tested on every pairing.
pub fn open_pairings_can_go_on(db: State) -> Bool {
  claim result == db.is_valid()

  db.pairings.all()
    .values()
    .all(pairing => not pairing.stage.is_open() or can_go_on(db, pairing.pair))
}

fn can_go_on(db: State, pair: Pair) -> Bool {
  db.is_present(pair.speaker_id)
    and db.is_present(pair.learner_id)
    and db.offers.get((pair.subject_id, pair.speaker_id)) != :withdrawn
}
