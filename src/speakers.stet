// Who is fluent in each language. A member says so, and a coordinator confirms it.
import calls
import extra/text_order
import server/backend { Staff, User }
import ./access
import ./account
import ./languages { Language }
import ./records { Fluency }
import ./state { State, database }

pub data OwnLanguage { key id: Text, name: Text, fluency: Fluency? }

export query own_languages(user: User, db: State) -> List<OwnLanguage> {
  languages.by_name(db).map(language => OwnLanguage {
    id: language.id,
    name: language.name,
    fluency: db.speakers.get((user.id, language.id)),
  })
}

export mutation claim_fluency(user: User, edit db: State, language_id: Text) {
  _ = access.language(db, language_id)
  if not db.speakers.has((user.id, language_id)) {
    db.speakers.put((user.id, language_id), :claimed)
  }
}

// Anyone can take any name, so a coordinator is shown the address that they proved is theirs.
pub data Speaker { key id: Text, name: Text, email: Text, is_confirmed: Bool }
pub data Roster { language: Language, speakers: List<Speaker> }

export query rosters(_: Staff) -> List<Roster> {
  db = database.state()
  languages.by_name(db).map(language => Roster { language, speakers: speakers_of(db, language.id) })
}

// Those who are waiting to be confirmed come first.
fn speakers_of(db: State, language_id: Str) -> List<Speaker> {
  var speakers = List<Speaker>()
  for (id, spoken) in db.speakers.all().keys() {
    if spoken != language_id or not db.is_present(id) { continue }
    is_confirmed = db.is_fluent(id, language_id)
    email = account.email_of(database.members(), id)
    speakers.push(Speaker { id, name: account.name_of(db, id), email, is_confirmed })
  }

  speakers.sort_by(speaker => (speaker.is_confirmed, text_order.sort_key(speaker.name)))
  speakers
}

export mutation confirm(_: Staff, edit db: State, language_id: Text, person_id: Text) {
  _ = access.language(db, language_id)
  access.check_person_exists(db, person_id)
  if not db.is_present(person_id) {
    fail calls.invalid("That person is no longer with the archive.")
  }

  db.speakers.put((person_id, language_id), :confirmed)
}

export mutation remove(_: Staff, edit db: State, language_id: Text, person_id: Text) {
  if teaches_in(db, person_id, language_id) {
    fail calls.invalid("They teach a subject in this language, and only they can withdraw it.")
  }

  db.speakers.remove((person_id, language_id))
}

fn teaches_in(db: State, person_id: Str, language_id: Str) -> Bool {
  db.is_fluent(person_id, language_id)
    and db.offers.all_with_key(it => it.teacher, person_id).keys().any(key => {
      db.offers.get(key) != :withdrawn and db.subjects.get(key.0)?.language_id == language_id
    })
}
