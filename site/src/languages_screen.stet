// Where coordinators keep the archive's languages.
import editing { Draft }
import ../../src/languages { Language }
import ./layout { Empty, Heading }
import ./shell { Shell }

view LanguagesScreen() at "/languages" in Shell {
  live all = await Server.languages.list()

  <Heading title="Languages" about="The archive's languages.">
    <form
      class="row"
      on.submit={
        _ = await Server.languages.add(form)
        form.reset()
      }
    >
      <div><input name="name" aria-label="New language" placeholder="New language" required/></div>
      <button class="primary">"Add language"</button>
    </form>
  </Heading>
  if @all.is_empty() {
    <Empty title="No languages yet">
      "Add the first, so that its speakers can list what they teach."
    </Empty>
  }
  for language in @all {
    <section><LanguageName language={language}/></section>
  }
}

view LanguageName(language: Language) {
  var is_renaming = false

  if @is_renaming {
    <RenameForm language={language} on.close={@is_renaming = false}/>
  } else {
    <header>
      <h2>{language.name}</h2>
      <button
        class="ghost small"
        aria-label="Rename {language.name}"
        on.click={@is_renaming = true}
      >
        "Rename"
      </button>
    </header>
  }
}

view RenameForm(language: Language, on.close) {
  var draft = Draft.of(language.name)

  <form
    class="row"
    edits={edit @draft}
    key={language.id}
    on.submit={
      await Server.languages.rename(language.id, form)
      on.close()
    }
  >
    <div><input aria-label="Name" value={edit @draft} required autofocus/></div>
    <button class="primary">"Save"</button>
    <button type="button" on.click={on.close()}>"Cancel"</button>
  </form>
}
