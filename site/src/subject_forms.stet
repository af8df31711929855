// The dialogs that add a subject and edit one.
import editing { Draft }
import icons { Icon }
import router
import widgets/dialog
import ../../share/direction { isolated }
import ../../src/languages { Language }
import ../../src/subjects { Subject, Wording }
import ./layout { DialogButton, Field, LongField }

// Draws nothing for someone who can't add to any language. `on.add` gets the new subject's id.
pub view AddSubjectButton(languages: List<Language>, on.add: Text) {
  var is_open = false

  <DialogButton
    heading="Add a subject"
    is_open={edit @is_open}
    is_offered={not languages.is_empty()}
  >
    view label() { <Icon name={icons.plus}/>"New subject" }
    <AddSubjectForm
      languages={languages}
      on.add={
        @is_open = false
        on.add(value)
      }
      on.close={@is_open = false}
    />
  </DialogButton>
}

view AddSubjectForm(languages: List<Language>, on.add: Text, on.close) {
  var draft = Draft<Wording>.blank()

  <form
    edits={edit @draft}
    key={1}
    on.submit={
      id = await Server.subjects.add(form)
      await on.add(id)
    }
  >
    <label>
      "Language"
      <select name="language_id" required>
        if languages.size > 1 { <option value="">"Choose a language"</option> }
        for language in languages { <option value={language.id}>{language.name}</option> }
      </select>
    </label>
    <WordingFields wording={edit @draft}/>
    <footer>
      <button type="button" on.click={on.close()}>"Cancel"</button>
      <button class="primary">"Add subject"</button>
    </footer>
  </form>
}

pub view EditSubjectButton(subject: Subject) {
  var is_open = false

  <DialogButton heading="Edit this subject" is_open={edit @is_open}>
    view label() { <Icon name={icons.pencil}/>"Edit" }
    <EditSubjectForm subject={subject} on.close={@is_open = false}/>
  </DialogButton>
}

view EditSubjectForm(subject: Subject, on.close) {
  var draft = Draft.of(Wording { title: subject.title, description: subject.description })

  <form
    edits={edit @draft}
    key={subject.id}
    on.submit={
      await Server.subjects.update(subject.id, form)
      on.close()
    }
  >
    <WordingFields wording={edit @draft}/>
    <footer>
      if subject.people == 0 and subject.hopefuls == 0 { <RemoveButton subject={subject}/> }
      <button type="button" on.click={on.close()}>"Cancel"</button>
      <button class="primary">"Save"</button>
    </footer>
  </form>
}

view RemoveButton(subject: Subject) {
  <button
    type="button"
    class="ghost"
    on.click={
      if await dialog.confirm(
        "Remove “{isolated(subject.title)}”?",
        accept: "Remove it",
        is_destructive: true,
      ) {
        await Server.subjects.remove(subject.id)
        router.replace("/")
      }
    }
  >
    "Remove"
  </button>
}

view WordingFields(edit wording: Draft<Wording>) {
  <Field
    label="Subject"
    value={edit @wording.title}
    dir="auto"
    placeholder="Such as fishing terms"
    required
    autofocus
  />
  <LongField
    label="What it covers"
    hint="A sentence or two, to help learners choose."
    value={edit @wording.description}
    dir="auto"
  />
}
