// The archive's languages, which coordinators keep.
import calls { Edit }
import extra/text_order
import server/backend { Staff, Tx, User }
import ./access
import ./naming
import ./records
import ./state { State }

pub type Title = records.Title
pub data Language { key id: Text, name: Title }

pub fn by_name(db: State) -> List<Language> {
  var languages = db.languages.all().map(row => Language { id: row.key(), name: row.value().name })
  text_order.sort_by(edit languages, language => language.name)
  languages
}

pub fn name_of(db: State, id: Str) -> Text {
  db.languages.get(id)?.name else panic("a language is never removed")
}

// The languages that this user may add a subject to.
export query open_to_me(user: User, db: State) -> List<Language> {
  by_name(db).filter(language => access.may_add_subject(db, user, language.id))
}

export mutation add(_: Staff, edit db: State, edit tx: Tx, name: Title) -> Text {
  id = tx.new_id()
  save(edit db, id, name)
  id
}

export mutation rename(_: Staff, edit db: State, id: Text, name: Edit<Title>) -> Title {
  new_name = name.over(access.language(db, id).name)
  save(edit db, id, new_name)
  new_name
}

fn save(edit db: State, id: Str, name: Title) {
  for (other_id, other) in db.languages.all_with_key(it => it.name, naming.key(name)).to_list() {
    if other_id != id {
      fail calls.invalid("{other.name} is already in the archive.")
    }
  }

  db.languages.put(id, records.Language { name })
}
