// Who may see and do what. Queries and mutations get their rows from these functions, and don't
// test the user themselves. An export that takes `Staff` is only for coordinators and admins.
import calls
import server/backend { User }
import ./records { Language, Subject }
import ./roles { Role }
import ./state { State }

pub fn is_coordinator(user: User) -> Bool { user.role >= Role.coordinator.rank() }

// Every member may see every language and subject.
pub fn language(db: State, id: Str) -> Language {
  db.languages.get(id) else fail calls.not_found("That language isn't in the archive.")
}

pub fn subject(db: State, id: Str) -> Subject {
  db.subjects.get(id) else fail calls.not_found("That subject isn't in the archive.")
}

pub fn may_add_subject(db: State, user: User, language_id: Str) -> Bool {
  is_coordinator(user) or db.is_fluent(user.id, language_id)
}

// Refuses unless the user may open or pause this subject.
pub fn check_may_offer(db: State, user: User, subject_id: Str) {
  language_id = subject(db, subject_id).language_id
  match db.offers.get((subject_id, user.id)) {
    some(:withdrawn) => fail calls.forbidden("You withdrew this subject, and that can't be undone.")
    some(_) => {}
    none => if not db.is_fluent(user.id, language_id) {
      fail calls.forbidden("A coordinator has to confirm that you speak this language first.")
    }
  }
}

pub fn check_person_exists(db: State, id: Str) {
  if not db.names.has(id) { fail calls.not_found("That person isn't in the archive.") }
}
