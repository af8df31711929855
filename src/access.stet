// Who may see and do what. Queries and mutations get their rows from these functions, and don't
// test the user themselves. An export that takes `Staff` is only for coordinators and admins.
import calls
import ./records { Language }
import ./state { State }

// Every member may see every language.
pub fn language(db: State, id: Str) -> Language {
  db.languages.get(id) else fail calls.not_found("That language isn't in the archive.")
}

pub fn check_person_exists(db: State, id: Str) {
  if not db.names.has(id) { fail calls.not_found("That person isn't in the archive.") }
}
