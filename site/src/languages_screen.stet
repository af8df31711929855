// Where coordinators keep the archive's languages, and confirm who speaks them.
import editing { Draft }
import text_search
import widgets/combobox
import ../../src/languages { Language }
import ../../src/people
import ../../src/speakers { Roster, Speaker }
import ./layout { Empty, Heading, Named }
import ./shell { Shell }

view LanguagesScreen() at "/languages" in Shell {
  live rosters = await Server.speakers.rosters()
  live everyone = await Server.people.list()
  live options = @everyone
    .filter(person => person.departure is none)
    .map(person => combobox.Option { value: person.id, label: "{person.name} ({person.email})" })

  <Heading
    title="Languages"
    about="A speaker can offer subjects once you've confirmed that they're fluent."
  >
    <form
      class="row"
      on.submit={
        _ = await Server.languages.add(form)
        form.reset()
      }
    >
      <div><input name="name" aria-label="New language" placeholder="New language" required/></div>
      <button class="primary">"Add language"</button>
    </form>
  </Heading>
  if @rosters.is_empty() {
    <Empty title="No languages yet">
      "Add the first, so that its speakers can list what they teach."
    </Empty>
  }
  for roster in @rosters key roster.language.id {
    <section class="stack">
      <LanguageName language={roster.language}/>
      <ul class="list" aria-label="Speakers of {roster.language.name}">
        for speaker in roster.speakers {
          <SpeakerRow speaker={speaker} language={roster.language}/>
        }
      </ul>
      <AddSpeakerForm roster={roster} everyone={@options}/>
    </section>
  }
}

view SpeakerRow(speaker: Speaker, language: Language) {
  <li tabindex="-1">
    <Named name={speaker.name}>{speaker.email}</Named>
    if not speaker.is_confirmed {
      <span class="status warning">"Asks to be confirmed"</span>
      <button
        aria-label="Confirm {speaker.name} in {language.name}"
        on.click={await Server.speakers.confirm(language.id, speaker.id)}
      >
        "Confirm"
      </button>
    }
    <button
      class="ghost"
      aria-label="Remove {speaker.name} from {language.name}"
      on.click={await Server.speakers.remove(language.id, speaker.id)}
    >
      "Remove"
    </button>
  </li>
}

view AddSpeakerForm(roster: Roster, everyone: List<combobox.Option>) {
  var typed = ""
  live others = everyone.filter(option => not roster.speakers.any(it => it.id == option.value))

  // allow(unchecked-edit): It only adds a speaker, and its field starts empty.
  <form
    class="row picker"
    on.submit={
      await Server.speakers.confirm(roster.language.id, form)
      form.reset()
      @typed = ""
    }
  >
    <div>
      <combobox.SearchableSelect
        name="person_id"
        aria-label="Another speaker of {roster.language.name}"
        placeholder="Find a person"
        options={@others.filter(option => text_search.contains(option.label, @typed))}
        on.search={@typed = value}
      />
    </div>
    <button aria-label="Add speaker of {roster.language.name}">"Add speaker"</button>
  </form>
}

view LanguageName(language: Language) {
  var is_renaming = false

  if @is_renaming {
    <RenameForm language={language} on.close={@is_renaming = false}/>
  } else {
    <header>
      <h2>{language.name}</h2>
      <button
        class="ghost small"
        aria-label="Rename {language.name}"
        on.click={@is_renaming = true}
      >
        "Rename"
      </button>
    </header>
  }
}

view RenameForm(language: Language, on.close) {
  var draft = Draft.of(language.name)

  <form
    class="row"
    edits={edit @draft}
    key={language.id}
    on.submit={
      await Server.languages.rename(language.id, form)
      on.close()
    }
  >
    <div><input aria-label="Name" value={edit @draft} required autofocus/></div>
    <button class="primary">"Save"</button>
    <button type="button" on.click={on.close()}>"Cancel"</button>
  </form>
}
