// The server's routes.
import server/backend
import server/http
import ./account
import ./account_mail
import ./attention
import ./follow_up
import ./introductions
import ./keepers
import ./languages
import ./learning
import ./lessons
import ./merging
import ./notebook
import ./notices
import ./pairings
import ./people
import ./profiles
import ./progress
import ./reset
import ./speakers
import ./state { database }
import ./subjects
import ./suggestions
import ./teaching

pub fn config() -> http.Config {
  http.Config {
    logged_params: ["id"],  // The log shows each mutation's id, so it mustn't be a secret.
  }
}

// A file's add_routes serves its queries and mutations.
pub fn add(edit router: backend.Router) {
  account.add_routes(edit router)
  attention.add_routes(edit router)
  follow_up.add_routes(edit router)
  introductions.add_routes(edit router)
  keepers.add_routes(edit router)
  languages.add_routes(edit router)
  learning.add_routes(edit router)
  lessons.add_routes(edit router)
  merging.add_routes(edit router)
  notebook.add_routes(edit router)
  pairings.add_routes(edit router)
  people.add_routes(edit router)
  profiles.add_routes(edit router)
  progress.add_routes(edit router)
  reset.add_routes(edit router)
  speakers.add_routes(edit router)
  subjects.add_routes(edit router)
  suggestions.add_routes(edit router)
  teaching.add_routes(edit router)
  backend.add_sign_out(edit router, database)
  router.background(() => account_mail.send_codes(database))
  router.background(() => account_mail.send_links(database))
  router.background(() => notices.send_all())
}

// Says who sent each request.
pub fn identify(request: backend.Credentials) -> backend.Identity {
  backend.identify(request, database.members())
}
