// Who may see and do what. Queries and mutations get their rows from these functions, and don't
// test the user themselves. An export that takes `Staff` is only for coordinators and admins.
import calls
import server/backend { User }
import ./records { Language, Subject }
import ./roles { Role }
import ./state { State }

pub fn is_coordinator(user: User) -> Bool { user.role >= Role.coordinator.rank() }

// Every member may see every language and subject.
pub fn language(db: State, id: Str) -> Language {
  db.languages.get(id) else fail calls.not_found("That language isn't in the archive.")
}

pub fn subject(db: State, id: Str) -> Subject {
  db.subjects.get(id) else fail calls.not_found("That subject isn't in the archive.")
}

pub fn may_add_subject(db: State, user: User, language_id: Str) -> Bool {
  is_coordinator(user) or db.is_fluent(user.id, language_id)
}

pub fn check_person_exists(db: State, id: Str) {
  if not db.names.has(id) { fail calls.not_found("That person isn't in the archive.") }
}
