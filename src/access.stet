// Who may see and do what. An export either reads rows that are under the user's own id, or asks
// these functions. One that takes `Staff` is only for coordinators and admins.
import calls
import server/backend { User }
import server/private_rows { Private }
import ../share/stages { Side, Stage, Step }
import ./records { Language, Note, Pair, Pairing, Profile, Subject, most_subjects }
import ./roles { Role }
import ./state { State }
import ./terms

pub fn is_coordinator(user: User) -> Bool { user.role >= Role.coordinator.rank() }

// Every member may see every language and subject.
pub fn language(db: State, id: Str) -> Language {
  db.languages.get(id) else fail calls.not_found("That language isn't in the archive.")
}

pub fn subject(db: State, id: Str) -> Subject {
  if db.subjects.get(id) is some(saved) { return saved }
  check_not_merged(db, id)
  fail calls.not_found("That subject isn't in the archive.")
}

// For a screen that still shows the duplicate. What the user meant to change is now elsewhere.
pub fn check_not_merged(db: State, subject_id: Str) {
  if db.merges.has(subject_id) {
    fail calls.not_found("That subject has been merged into another.")
  }
}

pub fn may_add_subject(db: State, user: User, language_id: Str) -> Bool {
  is_coordinator(user) or db.is_fluent(user.id, language_id)
}

pub fn has_room_for_subject(db: State, user: User, language_id: Str) -> Bool {
  is_coordinator(user) or db.subjects.count_by(it => it.language, language_id) < most_subjects
}

// Refuses unless the user may open or pause this subject.
pub fn check_may_offer(db: State, user: User, subject_id: Str) {
  language_id = subject(db, subject_id).language_id
  match db.offers.get((subject_id, user.id)) {
    some(:withdrawn) => fail calls.forbidden("You withdrew this subject, and that can't be undone.")
    some(_) => {}
    none => if not db.is_fluent(user.id, language_id) {
      fail calls.forbidden("A coordinator has to confirm that you speak this language first.")
    }
  }
}

pub fn check_person_exists(db: State, id: Str) {
  if not db.names.has(id) { fail calls.not_found("That person isn't in the archive.") }
}

// Returns none for someone who has nothing to do with this pair.
pub fn side_of(user: User, pair: Pair) -> Side? {
  claim (result == :speaker) == (user.id == pair.speaker_id)
  claim if result == :learner { user.id == pair.learner_id }
  claim if result == :coordinator { user.role >= Role.coordinator.rank() }

  if user.id == pair.speaker_id { return :speaker }
  if user.id == pair.learner_id { return :learner }
  if is_coordinator(user) { :coordinator } else { none }
}

// A stranger can't tell a pairing that isn't theirs from one that doesn't exist.
pub fn pairing(db: State, user: User, id: Str) -> Pairing {
  if db.pairings.get(id) is some(saved) and side_of(user, saved.pair) is not none { return saved }
  fail calls.not_found("That pairing doesn't exist, or isn't yours.")
}

// The same, for what's only for the two people in it.
pub fn own_pairing(db: State, user: User, id: Str) -> Pairing {
  saved = pairing(db, user, id)
  if side_of(user, saved.pair) == :coordinator { fail calls.forbidden(only_for_the_pair) }
  saved
}

const only_for_the_pair = "That's only for the speaker and the learner."

// Returns why the user may not take this step, or none if they may. The screens ask this too, so
// they offer only what the server would allow.
pub fn step_refusal(user: User, saved: Pairing, step: Step) -> Str? {
  // The rules would all hold if every step were refused, so these say exactly when the two that
  // matter most are allowed.
  spec is_speaker = user.id == saved.pair.speaker_id
  claim if step is :accept { (result is none) == (is_speaker and saved.stage is :waiting) }
  claim if step is :declare_ready {
    (result is none) == (is_speaker and saved.stage is :learning)
  }

  if side_of(user, saved.pair) != step.side { return only_for(step.side) }
  if step.can_follow(saved.stage) { none } else { too_late(saved.stage) }
}

table only_for(side: Side) -> Str {
  :speaker     => "Only the speaker can do that."
  :learner     => "Only the learner can do that."
  :coordinator => "Only a coordinator can do that."
}

// What someone whose screen is out of date is told.
table too_late(stage: Stage) -> Str {
  :waiting   => "The speaker hasn't accepted this learner yet."
  :learning  => "The speaker has already accepted this learner."
  :ready     => "This learner has already been declared ready."
  :declined  => "The speaker has already declined."
  :stopped   => "The speaker has already ended these lessons."
  :left      => "The learner has already left this pairing."
  :canceled  => "A coordinator has taken this introduction back."
  :withdrawn => "The speaker has withdrawn this subject."
  :departed  => "This pairing has ended, since one of the two is no longer with the archive."
}

// Returns why the user may not stop keeping in touch from this pairing, or none if they may.
pub fn cut_refusal(db: State, user: User, saved: Pairing) -> Str? {
  if side_of(user, saved.pair) is not some(:speaker | :learner) { return only_for_the_pair }
  if saved.stage is not :ready { return "That's only for a pairing whose learner is ready." }
  if saved.has_cut_ties {
    return "One of you has already stopped keeping in touch in this pairing."
  }

  shared = db.pairings_between(saved.pair.speaker_id, saved.pair.learner_id)
  if shared.any(((_, other)) => other.stage.is_open()) {
    return "You can't stop keeping in touch while the two of you have an open pairing."
  }

  none
}

// Returns why the user may not record or remove this pairing's lessons, or none if they may.
pub fn lesson_refusal(user: User, saved: Pairing) -> Str? {
  if side_of(user, saved.pair) is not some(:speaker | :learner) { return only_for_the_pair }
  if saved.stage is :learning { none } else { too_late(saved.stage) }
}

pub fn check_may_change_lessons(user: User, saved: Pairing) {
  if lesson_refusal(user, saved) is some(reason) { fail calls.forbidden(reason) }
}

// A later pairing can share the two's profiles again, but one whose ties are cut never does.
pub fn hides_profile(user: User, saved: Pairing, person_id: Str) -> Bool {
  saved.has_cut_ties and person_id != user.id and side_of(user, saved.pair) != :coordinator
}

// ## Private rows
// main.stet lets nothing but these functions look inside one.

// Returns as much of someone's profile as the user may see, with the rest left blank.
pub fn profile(db: State, user: User, person_id: Str) -> Profile {
  claim may_be_shown(db, user, person_id, result.about, result.contact)

  // Each part is the saved one or blank, so one can't be shown in the other's place.
  spec saved = saved_profile(db, person_id)
  claim result.about == saved.about or result.about == ""
  claim result.contact == saved.contact or result.contact == ""
  claim if user.id == person_id or user.role >= Role.coordinator.rank() { result == saved }
  claim if terms.are_in_touch(db, user.id, person_id) { result == saved }
  claim if terms.have_unanswered_introduction(db, user.id, person_id) {
    result.about == saved.about
  }

  stored = db.profiles.get(person_id) else return Profile {}
  whole = stored.read(private_rows.read_as(person_id)) else return Profile {}
  if user.id == person_id or is_coordinator(user) { return whole }

  shared = db.pairings_between(user.id, person_id)
  if shared.any(((_, pairing)) => pairing.is_in_touch()) { return whole }
  is_unanswered = shared.any(((_, pairing)) => pairing.stage is :waiting)
  if is_unanswered { Profile { about: whole.about } } else { Profile {} }
}

spec fn saved_profile(db: State, person_id: Str) -> Profile {
  stored = db.profiles.row(person_id) else return Profile {}
  stored.read(private_rows.read_as(person_id)) else Profile {}
}

// These parts of someone's profile are blank, unless the user may see them.
pub spec fn may_be_shown(db: State, user: User, person_id: Str, about: Str, contact: Str) -> Bool {
  user.id == person_id
    or user.role >= Role.coordinator.rank()
    or terms.are_in_touch(db, user.id, person_id)
    or (contact == ""
      and (about == "" or terms.have_unanswered_introduction(db, user.id, person_id)))
}

pub data FoundNote { id: Text, author_id: Text, note: Note }

// Returns the notes in one pairing's notebook, oldest first.
pub fn notes(db: State, user: User, pairing_id: Str) -> List<FoundNote> {
  claim succeeds == is_one_of_pair(db, user, pairing_id)

  // No note is even opened for anyone else, so a refusal can't quote one.
  claim before private_rows.read_as(_) { is_one_of_pair(db, user, pairing_id) }
  claim if succeeds {
    every found in result {
      db.notes.row((pairing_id, found.id)) is some(stored)
        and stored.owner == found.author_id
        and is_note_in(stored, found.note)
    }
  }

  _ = own_pairing(db, user, pairing_id)
  db.notes.all().under(pairing_id).to_list().map(((key, stored)) => {
    note = stored.read(private_rows.read_as(stored.owner)) else panic("that's its owner")
    FoundNote { id: key.1, author_id: stored.owner, note }
  })
}

spec fn is_note_in(stored: Private<Note>, note: Note) -> Bool {
  stored.read(private_rows.read_as(stored.owner)) is some(saved) and saved == note
}

pub spec fn is_one_of_pair(db: State, user: User, pairing_id: Str) -> Bool {
  db.pairings.row(pairing_id) is some(saved)
    and (user.id == saved.pair.speaker_id or user.id == saved.pair.learner_id)
}

pub fn check_is_author(user: User, stored: Private<Note>) {
  if stored.owner != user.id { fail calls.forbidden("You can only remove your own notes.") }
}
