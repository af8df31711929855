// The subjects that can be taught in each language.
import calls { Edit }
import fields
import extra/text_order
import server/backend { Now, Staff, Tx, User }
import ../share/direction { isolated }
import ./access
import ./days { Calendar }
import ./languages
import ./naming
import ./rarity
import ./records { Description, Title, most_subjects }
import ./state { State }
import ./subject_people
import ./terms

pub data Wording { title: Title, description: Description }

// A subject as every member may see it, which says how many people know it but not who they are.
pub data Subject {
  key id: Text,
  title: Title,
  description: Description,
  language_id: Text,
  language: Text,
  teachers: Int,
  learners: Int,
  people: Int,
  hopefuls: Int,
}

pub Subject is fields.Fields

// Its figures are the true ones, with each person counted once.
pub spec fn is_counted(db: State, calendar: Calendar, subject: Subject) -> Bool {
  subject.teachers == terms.teacher_count(db, subject.id)
    and subject.learners == terms.learner_count(db, calendar, subject.id)
    and subject.people == terms.people_count(db, calendar, subject.id)
}

// It has every subject and no other, each with its true figures.
pub spec fn has_every_subject(db: State, calendar: Calendar, listed: [Subject]) -> Bool {
  listed.size == db.subjects.contents().size()
    and (every subject in listed { is_counted(db, calendar, subject) })
    and every id, _ in db.subjects.contents() {
      any subject in listed { subject.id == id }
    }
}

pub spec fn is_rarest_first(db: State, calendar: Calendar, listed: [Subject]) -> Bool {
  every j in 0..listed.size {
    every i in 0..j { terms.is_as_rare(db, calendar, listed[i].id, listed[j].id) }
  }
}

pub fn shown(db: State, calendar: Calendar, id: Str) -> Subject {
  claim result.id == id and is_counted(db, calendar, result)

  saved = db.subjects.get(id) else panic("its callers have found it")
  counted = rarity.of(db, calendar, id)
  Subject {
    id,
    title: saved.title,
    description: saved.description,
    language_id: saved.language_id,
    language: languages.name_of(db, saved.language_id),
    teachers: counted.teachers,
    learners: counted.learners,
    people: counted.people(),
    hopefuls: subject_people.hopefuls(db, id).size,
  }
}

pub fn by_title(db: State, calendar: Calendar) -> List<Subject> {
  claim has_every_subject(db, calendar, result)

  subjects = db.subjects.all().keys().map(id => shown(db, calendar, id))
  subjects.sorted_by(subject => text_order.sort_key(subject.title))
}

pub fn rarest_first(db: State, calendar: Calendar) -> List<Subject> {
  claim has_every_subject(db, calendar, result)
  claim is_rarest_first(db, calendar, result)

  by_title(db, calendar).sorted_by(subject => (subject.people, subject.teachers))
}

export query list(_: User, db: State, now: Now) -> List<Subject> {
  spec calendar = days.calendar(db, now)
  claim succeeds
    and has_every_subject(db, calendar, result)
    and is_rarest_first(db, calendar, result)

  rarest_first(db, days.calendar(db, now))
}

export query one(_: User, db: State, now: Now, id: Text) -> Subject {
  claim succeeds == (db.subjects.row(id) is not none)
  claim if succeeds {
    result.id == id and is_counted(db, days.calendar(db, now), result)
  }

  _ = access.subject(db, id)
  shown(db, days.calendar(db, now), id)
}

export mutation add(
  user: User,
  edit db: State,
  edit tx: Tx,
  language_id: Text,
  wording: Wording,
) -> Text {
  language = access.language(db, language_id)
  if not access.may_add_subject(db, user, language_id) {
    fail calls.forbidden("A coordinator has to confirm that you speak {language.name} first.")
  }

  if not access.has_room_for_subject(db, user, language_id) {
    fail calls.invalid(
      "{language.name} has {most_subjects.with_commas()} subjects, so only a coordinator can add another."
    )
  }

  id = tx.new_id()
  check_title_is_free(db, id, language_id, wording.title)
  Wording { title, description } = wording
  db.subjects.insert(id, records.Subject { language_id, title, description })
  id
}

export mutation update(_: Staff, edit db: State, id: Text, change: Edit<Wording>) -> Wording {
  var saved = access.subject(db, id)
  Wording { title, description } =
    change.over(Wording { title: saved.title, description: saved.description })
  if naming.key(title) != naming.key(saved.title) {
    check_title_is_free(db, id, saved.language_id, title)
    is_listed = saved.former_titles.any(former => naming.key(former) == naming.key(saved.title))
    if db.has_been_withdrawn(id) and not is_listed { saved.former_titles.push(saved.title) }
  }

  db.subjects.put(id, records.Subject { ..saved, title, description })
  Wording { title, description }
}

// For one that was added by mistake. Once anyone has offered or ticked it, it's theirs too.
export mutation remove(_: Staff, edit db: State, id: Text) {
  access.check_not_merged(db, id)
  if db.offers.count_under(id) > 0 or db.interests.count_under(id) > 0 {
    fail calls.invalid("Someone has offered or ticked this subject, so it has to stay.")
  }

  db.subjects.remove(id)
  for key in db.set_aside.all().under(id).keys() { db.set_aside.remove(key) }
}

// A second subject with the same name would split its teachers, and both would look rarer.
fn check_title_is_free(db: State, id: Str, language_id: Str, title: Str) {
  found = db.subjects.all_with_key(it => it.title, (language_id, naming.key(title))).to_list()
  for (other_id, other) in found {
    if other_id == id { continue }
    if naming.key(other.title) == naming.key(title) {
      fail calls.invalid("“{isolated(other.title)}” is already a subject in this language.")
    }

    fail calls.invalid(
      "That's an earlier name of “{isolated(other.title)}”, so it can't be used for another."
    )
  }
}
