// The notebook that a speaker and a learner keep between them. Nobody else can read it, since some
// knowledge is only meant to be passed from one person to another.
import calls
import server/backend { Tx, User }
import server/private_rows { Private }
import ./access
import ./account
import ./records { NoteText, Phrase, most_notes }
import ./state { State }

pub data Note {
  key id: Text,
  phrase: Phrase,
  text: NoteText,
  author: Text,
  written_at: Moment,
  is_own: Bool,
}

pub data Notebook { notes: List<Note>, may_write: Bool }

// Gives the newest notes first.
export query open(user: User, db: State, pairing_id: Text) -> Notebook {
  claim succeeds == access.is_one_of_pair(db, user, pairing_id)
  claim if succeeds {
    every note in result.notes { db.notes.row((pairing_id, note.id)) is not none }
  }

  notes = access.notes(db, user, pairing_id).reversed().map(found => Note {
    id: found.id,
    phrase: found.note.phrase,
    text: found.note.text,
    author: account.name_of(db, found.author_id),
    written_at: found.note.written_at,
    is_own: found.author_id == user.id,
  })

  Notebook { notes, may_write: access.own_pairing(db, user, pairing_id).is_in_touch() }
}

export mutation add(
  user: User,
  edit db: State,
  edit tx: Tx,
  pairing_id: Text,
  phrase: Phrase,
  text: NoteText,
) {
  pairing = access.own_pairing(db, user, pairing_id)
  if pairing.has_cut_ties {
    fail calls.invalid(
      "You can't write in this notebook, since one of you has stopped keeping in touch."
    )
  }

  if not pairing.stage.is_accepted() {
    fail calls.invalid(
      "You can't write in this notebook before the lessons begin, or once they've been ended."
    )
  }

  if db.notes.count_by(it => it.author, (pairing_id, user.id)) >= most_notes {
    fail calls.invalid(
      "You have {most_notes.with_commas()} notes in this notebook. Remove one to add another."
    )
  }

  note = records.Note { phrase, text, written_at: tx.now }
  db.notes.insert((pairing_id, tx.new_id()), Private(user.id, note))
}

// A note is never edited, so its id is enough to say what the user saw.
export mutation remove(user: User, edit db: State, pairing_id: Text, id: Text) {
  _ = access.own_pairing(db, user, pairing_id)
  stored = db.notes.get((pairing_id, id)) else return
  access.check_is_author(user, stored)
  db.notes.remove((pairing_id, id))
}
