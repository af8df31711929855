// The pairs that are suggested to a coordinator, under their subjects, with the rarest first.
import icons { Icon }
import widgets/relative_time { RelativeTime }
import widgets/toasts
import ../../src/subjects { Subject }
import ../../src/suggestions { Board, Holdup, SetAside, Suggestion }
import ./layout { Empty, Heading, Named, Names }
import ./rarity_parts { LevelBadge, Voices }
import ./shell { Shell }

view SuggestionsScreen() at "/suggestions" in Shell {
  live board = await Server.suggestions.board()

  <Heading
    title="Suggestions"
    about="The rarest subjects get a speaker's free places first. You introduce a pair, and the speaker decides."
  />
  if @board.suggestions.is_empty() {
    <Empty title="Nobody to suggest just now">
      "A pair appears here when a learner ticks a subject whose speaker has a free place."
    </Empty>
  }
  for subject in @board.subjects {
    suggested = @board.suggestions.filter(it => it.pair.subject_id == subject.id)
    if not suggested.is_empty() { <SubjectCard subject={subject} suggested={suggested}/> }
  }
  if not @board.unmatched.is_empty() { <StillHoping board={@board}/> }
  if not @board.set_aside.is_empty() { <SetAsideList pairs={@board.set_aside}/> }
}

view SubjectCard(subject: Subject, suggested: List<Suggestion>) {
  <article class="card suggested">
    <header class="row">
      <div>
        <h2><a class="title" dir="auto" href="/subjects/{subject.id}">{subject.title}</a></h2>
        <small class="muted">{subject.language}</small>
      </div>
      <span class="row"><Voices subject={subject}/><LevelBadge subject={subject}/></span>
    </header>
    <ul class="list">
      for suggestion in suggested {
        <SuggestionRow suggestion={suggestion} subject={subject.title}/>
      }
    </ul>
  </article>
}

view SuggestionRow(suggestion: Suggestion, subject: Str) {
  live who = "{suggestion.learner.name} to {suggestion.speaker.name} for {subject}"

  <li tabindex="-1">
    <Named name={suggestion.speaker.name} email={suggestion.speaker.email}>
      if suggestion.free_places == 0 {
        "Speaker, already paired with them"
      } else {
        "Speaker, with {suggestion.free_places.with_noun("free place", "free places")}"
      }
    </Named>
    <Icon name={icons.arrow_right} class="muted wide-only"/>
    <Named name={suggestion.learner.name} email={suggestion.learner.email}>
      "Learner, who asked " <RelativeTime at={suggestion.ticked_at} is_past={true}/>
      if not suggestion.about_learner.is_blank() {
        <q class="prose" dir="auto">{suggestion.about_learner}</q>
      }
    </Named>
    <span class="row">
      <button
        class="ghost"
        aria-label="Set aside {@who}"
        on.click={await Server.suggestions.set_aside(suggestion.pair)}
      >
        "Set aside"
      </button>
      <button
        class="primary"
        aria-label="Introduce {@who}"
        on.click={
          _ = await Server.suggestions.follow(suggestion.pair)
          toasts.show("It's now for {suggestion.speaker.name} to answer.", kind: :success)
        }
      >
        "Introduce"
      </button>
    </span>
  </li>
}

table holdup_label(holdup: Holdup) -> Str {
  :no_teacher       => "Nobody teaches it"
  :nobody_available => "Paused, declined or set aside"
  :at_limit         => "At their limit"
  :no_place         => "No place left"
}

view StillHoping(board: Board) {
  <section class="stack">
    <h2>"Still hoping for a teacher"</h2>
    <ul class="list" aria-label="Still hoping">
      for subject in board.subjects {
        for holdup in Holdup.all key holdup {
          learners = board.unmatched
            .filter(it => it.subject_id == subject.id and it.holdup == holdup)
            .map(it => copy it.learner)
          if learners.is_empty() { continue }
          <li>
            <div>
              <a class="title" dir="auto" href="/subjects/{subject.id}">{subject.title}</a>
              <small>"{subject.language} · " <Names people={learners} separator=", "/></small>
            </div>
            <span class="badge">{holdup_label(holdup)}</span>
          </li>
        }
      }
    </ul>
  </section>
}

view SetAsideList(pairs: List<SetAside>) {
  <details>
    <summary>"Set aside ({pairs.size})"</summary>
    <ul class="list">
      for aside in pairs {
        <li tabindex="-1">
          <div>
            <Names people={[aside.speaker, aside.learner]}/>
            <small><bdi>{aside.subject}</bdi></small>
          </div>
          <button
            aria-label="Put back {aside.learner.name} to {aside.speaker.name} for {aside.subject}"
            on.click={await Server.suggestions.put_back(aside.pair)}
          >
            "Put back"
          </button>
        </li>
      }
    </ul>
  </details>
}
