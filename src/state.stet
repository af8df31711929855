// What the server saves, and the rules that it follows. Rows are held in memory, and each change is
// synced to a log on disk before the reply is sent.
import time { Date }
import server/members
import server/private_rows { Private }
import server/saved_state
import server/store
import ./merge_rules
import ./records {
  Capacity, Departure, Fluency, Language, LanguageIndexes, Minutes, Note, NoteIndexes, Offer,
  OfferIndexes, Pair, Pairing, PairingIndexes, Profile, StudyLimit, Subject, SubjectIndexes,
  UserName,
}
import ./roles { Role }
import ./rules
import ./terms

pub type State {
  // By user id. Show these to others, and not email addresses.
  pub names: store.Table<Text, UserName> = store.Table(),
  pub profiles: store.Table<Text, Private<Profile>> = store.Table(),  // by user id
  pub departures: store.Table<Text, Departure> = store.Table(),       // by user id
  pub languages: store.Table<Text, Language, store.InMemory, LanguageIndexes> = store.Table(),
  pub speakers: store.Table<(Text, Text), Fluency> = store.Table(),  // by person and language
  pub subjects: store.Table<Text, Subject, store.InMemory, SubjectIndexes> = store.Table(),
  pub merges: store.Table<Text, Text> = store.Table(),  // the kept subject's id, by the duplicate's

  // By subject and teacher.
  pub offers: store.Table<(Text, Text), Offer, store.InMemory, OfferIndexes> = store.Table(),
  pub capacities: store.Table<Text, Capacity> = store.Table(),  // by teacher

  // When each subject was ticked, by subject and learner.
  pub interests: store.Table<(Text, Text), Moment> = store.Table(),
  pub study_limits: store.Table<Text, StudyLimit> = store.Table(),  // by learner
  pub pairings: store.Table<Text, Pairing, store.InMemory, PairingIndexes> = store.Table(),

  // When a coordinator chose not to have a pair suggested, by `Pair.key`.
  pub set_aside: store.Table<(Text, Text, Text), Moment> = store.Table(),

  // By pairing and id. A note's owner is its author.
  pub notes: store.Table<(Text, Text), Private<Note>, store.InMemory, NoteIndexes> = store.Table(),
  pub lessons: store.Table<(Text, Date), Minutes> = store.Table(),  // by pairing and day

  // When a coordinator passed on the news of a death or a leaving, by the pairing that it ended.
  pub told: store.Table<Text, Moment> = store.Table(),

  pub time_zone: Text = "UTC",
  pub lessons_began_at: Moment? = none,  // the first start at which lessons could be recorded
}

pub State is store.Tables

// The rules and the code both call these four, so only their claims would notice a mistake in
// them.
pub fn State.is_present(self, person_id: Str) -> Bool {
  claim result == (@departures.row(person_id) is none)

  not @departures.has(person_id)
}

pub fn State.is_fluent(self, person_id: Str, language_id: Str) -> Bool {
  claim result == (@speakers.row((person_id, language_id)) is some(:confirmed))

  @speakers.get((person_id, language_id)) == :confirmed
}

pub fn State.awaits_answer(self, learner_id: Str) -> Bool {
  claim result == any _, pairing in @pairings.contents() {
    pairing.pair.learner_id == learner_id and pairing.stage is :waiting
  }

  @pairings.all_with_key(it => it.learner, learner_id).values().any(it => it.stage is :waiting)
}

// Whichever of the two taught.
pub fn State.pairings_between(self, first_id: Str, second_id: Str) -> List<(Text, Pairing)> {
  claim every (id, saved) in result {
    @pairings.row(id) == saved and terms.is_between(saved.pair, first_id, second_id)
  }

  claim every id, saved in @pairings.contents() {
    if terms.is_between(saved.pair, first_id, second_id) { result.has((id, saved)) }
  }

  @taught_by(first_id, second_id) + @taught_by(second_id, first_id)
}

fn State.taught_by(self, speaker_id: Str, learner_id: Str) -> List<(Text, Pairing)> {
  @pairings
    .all_with_key(it => it.learner, learner_id)
    .to_list()
    .filter(((_, it)) => it.pair.speaker_id == speaker_id and it.pair.learner_id == learner_id)
}

// Someone who offers a subject has a place for one learner, until they say otherwise.
pub fn State.capacity_of(self, teacher_id: Str) -> Capacity { @capacities.get(teacher_id) else 1 }

pub fn State.study_limit_of(self, learner_id: Str) -> StudyLimit {
  @study_limits.get(learner_id) else 3
}

pub fn State.latest_lesson(self, pairing_id: Str) -> Date? {
  claim if result is some(latest) { @lessons.row((pairing_id, latest)) is not none }
  claim every day: Date {
    if @lessons.row((pairing_id, day)) is not none { result is some(latest) and day <= latest }
  }

  @lessons.all().under(pairing_id).reversed().limit(1).keys().first().map(key => key.1)
}

pub fn State.has_been_withdrawn(self, subject_id: Str) -> Bool {
  @offers.all().under(subject_id).values().has(:withdrawn)
}

pub fn State.has_open_pairing(self, pair: Pair) -> Bool {
  claim result == any _, pairing in @pairings.contents() {
    pairing.pair == pair and pairing.stage is :waiting | :learning
  }

  @pairings.find(it => it.open, pair.key()) is not none
}

// Every open pairing is between two people who are still here, in a subject that isn't withdrawn.
pub spec fn State.is_valid(self) -> Bool {
  every id: Text {
    if @pairings.row(id) is some(saved) and saved.stage is :waiting | :learning {
      @departures.row(saved.pair.speaker_id) is none
        and @departures.row(saved.pair.learner_id) is none
        and @offers.row((saved.pair.subject_id, saved.pair.speaker_id)) != :withdrawn
    }
  }
}

pub proof fn new_state_is_valid() { claim State {}.is_valid() }

pub const database = saved_state.Database<State>.new()

// Users sign in with an email address that they've shown is theirs. Their session is in a cookie.
pub const store_options: saved_state.Options = saved_state.Options {
  members: members.Options {
    token_transport: :cookie,
    names: :confirmed_emails,
    top_role: Role.admin.rank(),  // so that an admin who leaves can be removed by another
  },
}

pub State is saved_state.Stored {
  keeps_members = true
  keeps_jobs = true
  staff_role = Role.coordinator.rank()  // The lowest rank for an export that takes `Staff`.

  // This runs after every change, whichever mutation, job or sign-up made it. If a rule is broken,
  // nothing is saved. Each `proved require` shows that no mutation can break the rule above it.
  fn rules(before: State, after: State, edit tx: saved_state.Tx) {
    // A new table won't compile until it's listed here. Give it a rule in one of the groups below.
    State {
      names: _,
      profiles: _,
      departures: _,
      languages: _,
      speakers: _,
      subjects: _,
      merges,
      offers: _,
      capacities: _,
      interests: _,
      study_limits: _,
      pairings: _,
      set_aside: _,
      notes: _,
      lessons: _,
      told: _,
      time_zone: _,
      lessons_began_at: _,
    } = after

    is_coordinator = tx.role >= Role.coordinator.rank()

    // A merge moves other people's rows, which the groups below forbid. So it has its own two
    // rules, which say everything that it changes.
    is_merge = not merges.all_changes(before.merges, (_, _, _) => false)
    if is_merge {
      kept_mergers = tx.keeps_rule("only a coordinator merges subjects", is_coordinator)
      proved require kept_mergers

      kept_merges = tx.keeps_rule(
        "a merge is made whole, and changes nothing else",
        merge_rules.is_whole(before, after),
      )
      proved require kept_merges
      return
    }

    guard_calendar(before, after, edit tx)
    guard_members(before, after, edit tx, is_coordinator)
    guard_languages_and_subjects(before, after, edit tx, is_coordinator)
    guard_choices(before, after, edit tx)
    guard_pairings(before, after, edit tx, is_coordinator)
    guard_notes(before, after, edit tx)
    guard_lessons(before, after, edit tx)
  }

  // These are about how the rows agree. A new release also tests them on the rows that it finds.
  fn invariants(before: State, after: State, edit checks: saved_state.Checks) {
    kept_withdrawn = checks.keeps_rule(
      "nobody is paired in a subject that its speaker has withdrawn",
      rules.withdrawals_end_pairings(before, after),
    )
    proved require kept_withdrawn

    kept_departed = checks.keeps_rule(
      "someone who has left or died has no open pairing",
      rules.departures_end_pairings(before, after),
    )
    proved require kept_departed

    // Those two only look at the rows that changed. A start, whose `before` is empty, tests them
    // all.
    starts_valid = before.pairings.size() > 0 or rules.open_pairings_can_go_on(after)
    checks.guard_rule(
      "a pairing is only open if both are still here and its subject isn't withdrawn",
      starts_valid,
    )

    // So the State is valid at a start, and every change keeps it so.
    proved require if before.is_valid() and starts_valid and checks.have_passed() {
      after.is_valid()
    }
  }
}

// ## The rules for every change but a merge

fn guard_calendar(before: State, after: State, edit tx: saved_state.Tx) {
  kept_calendar = tx.keeps_rule(
    "no member changes the archive's calendar",
    tx.user_id == ""
      or (after.time_zone == before.time_zone
        and after.lessons_began_at == before.lessons_began_at),
  )
  proved require kept_calendar

  kept_beginning = tx.keeps_rule(
    "the time at which lessons began is only set once",
    before.lessons_began_at is none or after.lessons_began_at == before.lessons_began_at,
  )
  proved require kept_beginning
}

fn guard_members(before: State, after: State, edit tx: saved_state.Tx, is_coordinator: Bool) {
  only_own_name =
    after.names.all_changes(before.names, (member_id, _, _) => member_id == tx.user_id)
  tx.guard_rule("only a coordinator sets someone else's name", only_own_name or is_coordinator)

  kept_names = tx.keeps_rule(
    "no new or changed name has a line break or a link",
    rules.new_member_names_are_fit_for_mail(before, after),
  )
  proved require kept_names

  kept_introduced_names = tx.keeps_rule(
    "a learner keeps their name until their introduction is answered",
    rules.waiting_learners_keep_names(before, after),
  )
  proved require kept_introduced_names

  kept_profiles = tx.keeps_rule(
    "only you change your profile",
    after.profiles.all_changes(before.profiles, (member_id, _, _) => member_id == tx.user_id),
  )
  proved require kept_profiles

  kept_departures = tx.keeps_rule(
    "only a coordinator records that someone has left or died",
    after.departures.all_changes(before.departures, (_, _, _) => is_coordinator),
  )
  proved require kept_departures
}

fn guard_languages_and_subjects(
  before: State,
  after: State,
  edit tx: saved_state.Tx,
  is_coordinator: Bool,
) {
  kept_languages = tx.keeps_rule(
    "only a coordinator changes the languages",
    after.languages.all_changes(before.languages, (_, _, _) => is_coordinator),
  )
  proved require kept_languages

  kept_fluency = tx.keeps_rule(
    "only a coordinator says who is fluent",
    is_coordinator or rules.only_claims_fluency(before, after, tx.user_id),
  )
  proved require kept_fluency

  kept_speakers = tx.keeps_rule(
    "nobody who has left or died is confirmed as a speaker",
    after.speakers.all_changes(before.speakers, (key, _, now) => {
      now != :confirmed or after.is_present(key.0)
    }),
  )
  proved require kept_speakers

  kept_subjects = tx.keeps_rule(
    "only a coordinator edits a subject, though a speaker may add one",
    is_coordinator or rules.only_adds_subjects_as_speaker(before, after, tx.user_id),
  )
  proved require kept_subjects

  tx.guard_rule(
    "a speaker doesn't take a language past its limit on subjects",
    is_coordinator or rules.subjects_are_within_limit(before, after),
  )

  tx.guard_rule(
    "no language, or subject in one language, is given another's name",
    rules.new_language_names_are_free(before, after)
      and rules.new_subject_titles_are_free(before, after),
  )

  kept_offered = tx.keeps_rule(
    "a subject that anyone has offered stays, in its own language",
    rules.offered_subjects_stay(before, after),
  )
  proved require kept_offered

  tx.guard_rule(
    "a subject that anyone has withdrawn keeps its names from other subjects",
    rules.withdrawn_subjects_keep_names(before, after),
  )

  kept_former_titles = tx.keeps_rule(
    "a subject never gives up a name that it keeps from the others",
    rules.former_titles_stay(before, after),
  )
  proved require kept_former_titles
}

// What each person teaches and would like to learn, and how much of it.
fn guard_choices(before: State, after: State, edit tx: saved_state.Tx) {
  // The rules on which subjects have to stay, and on who may be a learner, both go by these rows.
  kept_history = tx.keeps_rule(
    "an offer is paused or withdrawn, and never removed",
    after.offers.all_changes(before.offers, (_, _, now) => now is not none),
  )
  proved require kept_history

  kept_withdrawals = tx.keeps_rule(
    "a withdrawn subject stays withdrawn",
    after.offers.all_old_rows(before.offers, offer => offer != :withdrawn),
  )
  proved require kept_withdrawals

  kept_offers = tx.keeps_rule(
    "only you choose what you teach, from the subjects that you're trusted with",
    rules.offers_are_own(before, after, tx.user_id),
  )
  proved require kept_offers

  kept_capacities = tx.keeps_rule(
    "only you say how many learners you can take",
    after.capacities.all_changes(before.capacities, (teacher_id, _, _) => teacher_id == tx.user_id),
  )
  proved require kept_capacities

  kept_interests = tx.keeps_rule(
    "only you tick your interests",
    after.interests.all_changes(before.interests, (key, _, _) => key.1 == tx.user_id),
  )
  proved require kept_interests

  kept_study_limits = tx.keeps_rule(
    "only you say how many subjects you can study at once",
    after.study_limits.all_changes(
      before.study_limits,
      (learner_id, _, _) => learner_id == tx.user_id,
    ),
  )
  proved require kept_study_limits
}

// These follow a pairing from its suggestion to its end. That a withdrawal, a leaving or a death
// does end it is in `State.invariants`.
fn guard_pairings(before: State, after: State, edit tx: saved_state.Tx, is_coordinator: Bool) {
  kept_set_aside = tx.keeps_rule(
    "only a coordinator sets a suggestion aside",
    after.set_aside.all_changes(before.set_aside, (_, _, _) => is_coordinator),
  )
  proved require kept_set_aside

  kept_introductions = tx.keeps_rule(
    "only a coordinator introduces a pair, and only if both have asked for it",
    after.pairings.all_new_values(
      before.pairings,
      pairing => pairing.pair,
      pair => is_coordinator and rules.is_wanted(after, pair),
    ),
  )
  proved require kept_introductions

  kept_learners = tx.keeps_rule(
    "someone who teaches a subject, or once did, isn't introduced as its learner",
    after.pairings.all_new_values(
      before.pairings,
      pairing => pairing.pair,
      pair => rules.is_new_to_learner(after, pair),
    ),
  )
  proved require kept_learners

  kept_places = tx.keeps_rule(
    "nobody is introduced to a speaker who has no place for them",
    after.pairings.all_new_values(
      before.pairings,
      pairing => pairing.pair,
      pair => rules.is_within_capacity(after, pair.speaker_id),
    ),
  )
  proved require kept_places

  kept_studies = tx.keeps_rule(
    "no introduction takes a learner past their limit",
    after.pairings.all_new_values(
      before.pairings,
      pairing => pairing.pair,
      pair => rules.is_within_study_limit(before, after, pair),
    ),
  )
  proved require kept_studies

  kept_decisions = tx.keeps_rule(
    "only the speaker accepts a learner, declines them or declares them ready",
    rules.only_speakers_decide(before, after, tx.user_id),
  )
  proved require kept_decisions

  kept_endings = tx.keeps_rule(
    "a pairing is only ended by whoever its last stage names, and for that reason",
    rules.endings_are_true(before, after, tx.user_id, is_coordinator),
  )
  proved require kept_endings

  kept_order = tx.keeps_rule(
    "a learner is accepted before they're ready, and a pairing that's over stays over",
    rules.stages_are_in_order(before, after),
  )
  proved require kept_order

  kept_ties = tx.keeps_rule(
    "only one of a pair cuts their ties, and that leaves nothing open or shared between them",
    rules.ties_are_cut_whole(before, after, tx.user_id),
  )
  proved require kept_ties

  kept_told = tx.keeps_rule(
    "only a coordinator says that they've told of a death or a leaving, and that's never undone",
    after.told.all_changes(before.told, (id, was, _) => {
      is_coordinator and was is none and after.pairings.get(id)?.stage == :departed
    }),
  )
  proved require kept_told
}

fn guard_notes(before: State, after: State, edit tx: saved_state.Tx) {
  kept_notes = tx.keeps_rule(
    "only a pair write in their notebook, and each changes only their own notes",
    rules.notes_are_own(before, after, tx.user_id),
  )
  proved require kept_notes

  kept_notebooks = tx.keeps_rule(
    "a note is only written once the speaker has accepted, and not after an early end or cut ties",
    rules.notes_follow_acceptance(before, after),
  )
  proved require kept_notebooks

  kept_note_limit = tx.keeps_rule(
    "nobody goes past their limit on notes in a notebook",
    rules.notes_are_within_limit(before, after),
  )
  proved require kept_note_limit
}

fn guard_lessons(before: State, after: State, edit tx: saved_state.Tx) {
  kept_lessons = tx.keeps_rule(
    "only the two in a pairing change its lessons, and only while it's learning",
    rules.lessons_are_own(before, after, tx.user_id),
  )
  proved require kept_lessons

  kept_lesson_days = tx.keeps_rule(
    "a lesson is on a day from the acceptance to today, and doesn't replace another",
    rules.lessons_are_on_free_days(before, after, tx.now),
  )
  proved require kept_lesson_days
}
