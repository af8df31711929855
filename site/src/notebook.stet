// A pair's notebook, on their pairing's screen.
import icons { Icon }
import widgets/dialog
import ../../share/direction { isolated }
import ../../src/notebook { Note }
import ./layout { Empty, Field, LongField }
import ./pairing_parts { Day }

pub view NotebookSection(pairing_id: Text) {
  live book = Server.notebook.open(pairing_id)

  if @book is some(book) and (book.may_write or not book.notes.is_empty()) {
    <section class="stack">
      <hgroup>
        <h2>"Notebook"</h2><p>"Only the two of you can open this. Coordinators can't."</p>
      </hgroup>
      <div class="columns notebook">
        if book.may_write { <NoteForm pairing_id={pairing_id}/> }
        <div class="wide">
          if book.notes.is_empty() {
            <Empty title="Nothing written yet">
              "Keep the words and stories from your lessons here."
            </Empty>
          }
          <ul class="list" aria-label="Notes">
            for note in book.notes { <NoteRow pairing_id={pairing_id} note={note}/> }
          </ul>
        </div>
      </div>
    </section>
  }
}

view NoteForm(pairing_id: Text) {
  <form
    class="card"
    on.submit={
      await Server.notebook.add(pairing_id, form)
      form.reset()
    }
  >
    <Field
      label="Word or heading"
      name="phrase"
      required
      autocomplete="off"
      spellcheck="false"
      dir="auto"
    />
    <LongField
      label="Meaning or note"
      hint="What it means, or where it's used."
      name="text"
      dir="auto"
    />
    <button>"Add to notebook"</button>
  </form>
}

view NoteRow(pairing_id: Text, note: Note) {
  <li tabindex="-1">
    <div>
      <h3 dir="auto">{note.phrase}</h3>
      <p class="prose" dir="auto">{note.text}</p>
      <small>"{note.author} · " <Day at={note.written_at}/></small>
    </div>
    if note.is_own {
      <button
        class="ghost icon"
        aria-label="Remove {note.phrase}"
        on.click={
          if await dialog.confirm(
            "Remove “{isolated(note.phrase)}”?",
            accept: "Remove",
            is_destructive: true,
          ) {
            await Server.notebook.remove(pairing_id, note.id)
          }
        }
      >
        <Icon name={icons.trash_2}/>
      </button>
    }
  </li>
}
