// The subjects that can be taught in each language.
import calls { Edit }
import fields
import unicode
import extra/text_order
import server/backend { Staff, Tx, User }
import ./access
import ./languages
import ./rarity
import ./records { Description, Title }
import ./state { State }

pub data Wording { title: Title, description: Description }

// A subject as every member may see it, which says how many people know it but not who they are.
pub data Subject {
  key id: Text,
  title: Title,
  description: Description,
  language_id: Text,
  language: Text,
  teachers: Int,
  learners: Int,
  people: Int,
  hopefuls: Int,
}

pub Subject is fields.Fields

pub fn shown(db: State, id: Str) -> Subject {
  saved = db.subjects.get(id) else panic("its callers have found it")
  counted = rarity.of(db, id)
  Subject {
    id,
    title: saved.title,
    description: saved.description,
    language_id: saved.language_id,
    language: languages.name_of(db, saved.language_id),
    teachers: counted.teachers,
    learners: counted.learners,
    people: counted.people(),
    hopefuls: rarity.hopefuls(db, id).size,
  }
}

pub fn by_title(db: State) -> List<Subject> {
  var subjects = db.subjects.all().keys().map(id => shown(db, id))
  text_order.sort_by(edit subjects, subject => subject.title)
  subjects
}

pub fn rarest_first(db: State) -> List<Subject> {
  by_title(db).sorted_by(subject => (subject.people, subject.teachers))
}

export query list(_: User, db: State) -> List<Subject> { rarest_first(db) }

export query one(_: User, db: State, id: Text) -> Subject {
  _ = access.subject(db, id)
  shown(db, id)
}

export mutation add(
  user: User,
  edit db: State,
  edit tx: Tx,
  language_id: Text,
  wording: Wording,
) -> Text {
  language = access.language(db, language_id)
  if not access.may_add_subject(db, user, language_id) {
    fail calls.forbidden("A coordinator has to confirm that you speak {language.name} first.")
  }

  id = tx.new_id()
  check_title_is_free(db, id, language_id, wording.title)
  Wording { title, description } = wording
  db.subjects.insert(id, records.Subject { language_id, title, description })
  id
}

export mutation update(_: Staff, edit db: State, id: Text, change: Edit<Wording>) -> Wording {
  saved = access.subject(db, id)
  Wording { title, description } =
    change.over(Wording { title: saved.title, description: saved.description })
  check_title_is_free(db, id, saved.language_id, title)
  db.subjects.put(id, records.Subject { ..saved, title, description })
  Wording { title, description }
}

// For one that was added by mistake. Once anyone has offered or ticked it, it's theirs too.
export mutation remove(_: Staff, edit db: State, id: Text) {
  if db.offers.count_under(id) > 0 or db.interests.count_under(id) > 0 {
    fail calls.invalid("Someone has offered or ticked this subject, so it has to stay.")
  }

  db.subjects.remove(id)
  for key in db.set_aside.all().under(id).keys() { db.set_aside.remove(key) }
}

// A second subject with the same name would split its teachers, and both would look rarer.
fn check_title_is_free(db: State, id: Str, language_id: Str, title: Str) {
  found = db.subjects.find(it => it.title, (language_id, unicode.name_key(title)))
  if found is some((other_id, other)) and other_id != id {
    fail calls.invalid("“{other.title}” is already a subject in this language.")
  }
}
