// Where coordinators keep the archive's languages, and confirm who speaks them.
import calls
import editing { Draft }
import text_search
import widgets/combobox
import ../../src/languages { Language }
import ../../src/people { Person }
import ../../src/speakers { Roster, Speaker }
import ./layout { Empty, Heading, Named }
import ./shell { Shell }

view LanguagesScreen() at "/languages" in Shell {
  live rosters = await Server.speakers.rosters()
  live everyone = await Server.people.list()
  live present = @everyone.filter(person => person.departure is none)

  <Heading
    title="Languages"
    about="A speaker can offer subjects once you've confirmed that they're fluent."
  >
    <form
      class="row"
      on.submit={
        _ = await Server.languages.add(form)
        form.reset()
      }
    >
      <div><input name="name" aria-label="New language" placeholder="New language" required/></div>
      <button class="primary">"Add language"</button>
    </form>
  </Heading>
  if @rosters.is_empty() {
    <Empty title="No languages yet">
      "Add the first, so that its speakers can list what they teach."
    </Empty>
  }
  for roster in @rosters key roster.language.id {
    <section class="stack">
      <LanguageName language={roster.language}/>
      <ul class="list" aria-label="Speakers of {roster.language.name}">
        for speaker in roster.speakers {
          <SpeakerRow speaker={speaker} language={roster.language}/>
        }
      </ul>
      <AddSpeakerForm roster={roster} everyone={@present}/>
    </section>
  }
}

view SpeakerRow(speaker: Speaker, language: Language) {
  <li tabindex="-1">
    <Named name={speaker.name}>{speaker.email}</Named>
    if not speaker.is_confirmed {
      <span class="status warning">"Asks to be confirmed"</span>
      <button
        aria-label="Confirm {speaker.name} in {language.name}"
        on.click={await Server.speakers.confirm(language.id, speaker.id)}
      >
        "Confirm"
      </button>
    }
    <button
      class="ghost"
      aria-label="Remove {speaker.name} from {language.name}"
      on.click={await Server.speakers.remove(language.id, speaker.id)}
    >
      "Remove"
    </button>
  </li>
}

view AddSpeakerForm(roster: Roster, everyone: List<Person>) {
  var typed = ""
  live others = everyone.filter(person => not roster.speakers.any(it => it.id == person.id))

  fn add_speaker() {
    chosen = @others.first_where(person => person.email == @typed.trim())
      else fail calls.invalid("Choose one of the options.", field: "email")
    await Server.speakers.confirm(roster.language.id, chosen.id)
    @typed = ""
  }

  // Choosing someone puts only their address in the field, where a name could scroll it away.
  <form class="row picker" on.submit={await add_speaker()}>
    <div>
      <combobox.Combobox
        name="email"
        aria-label="Another speaker of {roster.language.name}"
        placeholder="Find a person"
        text={@typed}
        options={matches(@others, @typed.trim())}
        on.input={@typed = value}
        on.pick={@typed = value.email}
      >
        view row(person) { <Match person={person}/> }
      </combobox.Combobox>
    </div>
    <button aria-label="Add speaker of {roster.language.name}">"Add speaker"</button>
  </form>
}

fn matches(people: [Person], typed: Str) -> List<Person> {
  people
    .filter(person => text_search.contains("{person.name} ({person.email})", typed))
    .sorted_by(it => (it.email != typed, not text_search.equals_no_case(it.email, typed)))
}

// Anyone can take any name, so the address has the first line to itself.
view Match(person: Person) {
  <div class="match">
    <div class="address">{person.email}</div> " " <small><bdi>{person.name}</bdi></small>
  </div>
}

view LanguageName(language: Language) {
  var is_renaming = false

  if @is_renaming {
    <RenameForm language={language} on.close={@is_renaming = false}/>
  } else {
    <header>
      <h2>{language.name}</h2>
      <button
        class="ghost small"
        aria-label="Rename {language.name}"
        on.click={@is_renaming = true}
      >
        "Rename"
      </button>
    </header>
  }
}

view RenameForm(language: Language, on.close) {
  var draft = Draft.of(language.name)

  <form
    class="row"
    edits={edit @draft}
    key={language.id}
    on.submit={
      await Server.languages.rename(language.id, form)
      on.close()
    }
  >
    <div><input aria-label="Name" value={edit @draft} required autofocus/></div>
    <button class="primary">"Save"</button>
    <button type="button" on.click={on.close()}>"Cancel"</button>
  </form>
}
