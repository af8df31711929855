// A teacher's own screen.
import ../../src/speakers { OwnLanguage }
import ./layout { Empty, Heading }
import ./shell { Shell }

view TeachScreen() at "/teach" in Shell {
  live languages = await Server.speakers.own_languages()

  <Heading
    title="Teach"
    about="You choose your subjects, your learners, and when each of them is ready."
  />
  <section class="stack">
    <h2>"Your languages"</h2>
    if @languages.is_empty() {
      <Empty title="No languages yet">"A coordinator has to add yours first."</Empty>
    }
    <ul class="list" aria-label="Your languages">
      for language in @languages { <LanguageRow language={language}/> }
    </ul>
  </section>
}

view LanguageRow(language: OwnLanguage) {
  <li tabindex="-1">
    <div>{language.name}</div>
    match language.fluency {
      some(:confirmed) => <span class="status success">"Fluent speaker"</span>
      some(:claimed) => <span class="status warning">"Waiting for a coordinator"</span>
      none => <button
        aria-label="I'm fluent in {language.name}"
        on.click={await Server.speakers.claim_fluency(language.id)}
      >
        "I'm fluent"
      </button>
    }
  </li>
}
