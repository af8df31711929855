// A learner's own screen, where they tick what they'd like to learn.
import text_search
import widgets/toasts
import ../../src/learning { Choice }
import ../../src/pairings { Pairing }
import ./layout { Empty, Heading }
import ./limit_form { LimitForm }
import ./pairing_parts { PairingRow, PastPairings }
import ./rarity_parts { LevelBadge, Voices }
import ./shell { Shell }

view LearnScreen(edit search: Text = "") at "/learn" in Shell {
  live choices = await Server.learning.choices()
  live own = await Server.pairings.as_learner()
  live load = await Server.learning.own_load()
  live found = @choices.filter(choice => matches(choice, @search))

  <Heading
    title="Learn"
    about="Tick what you'd like to learn. A coordinator will introduce you when a speaker has a place."
  />
  if not @own.is_empty() { <Teachers own={@own}/> }
  <LimitForm
    id="limit"
    question="How many subjects can you study at once?"
    limit={@load.limit}
    on.save={
      _ = await Server.learning.set_limit(value)
      toasts.show("Your limit is saved.", kind: :success)
    }
  >
    "You have {@load.subjects.with_noun("subject", "subjects")}, counting any that are waiting or quiet. You can still tick as many as you like."
  </LimitForm>
  <section class="stack">
    <header>
      <h2>"Your interests"</h2>
      <input
        type="search"
        aria-label="Search"
        placeholder="Find a subject or a language"
        value={edit @search}
        dir="auto"
      />
    </header>
    if @choices.is_empty() {
      <Empty title="Nothing to choose from yet">
        "Subjects appear here as speakers list them."
      </Empty>
    } else if @found.is_empty() {
      <Empty title="No subject matches">
        "Try a shorter word. Those that you teach aren't listed here."
      </Empty>
    }
    <div class="choices">
      for choice in @found key choice.subject.id { <ChoiceCard choice={choice}/> }
    </div>
  </section>
}

view Teachers(own: List<Pairing>) {
  <section class="stack">
    <h2>"Your teachers"</h2>
    <ul class="list" aria-label="Your teachers">
      for pairing in own if pairing.stage.is_open() { <PairingRow pairing={pairing}/> }
    </ul>
    <PastPairings pairings={own}/>
  </section>
}

fn matches(choice: Choice, search: Str) -> Bool {
  subject = choice.subject
  text_search.contains("{subject.title} {subject.language} {subject.description}", search.trim())
}

view ChoiceCard(choice: Choice) {
  live subject = choice.subject

  // The box shows the value that's being saved until the server replies.
  live is_ticked =
    Server.learning.set_interest.pending_for(@subject.id)?.is_ticked else choice.is_ticked

  <label class="card choice">
    <input
      type="checkbox"
      aria-label="{@subject.title} in {@subject.language}"
      checked={@is_ticked}
      on.change={Server.learning.set_interest(@subject.id, checked)}
    />
    <span>
      <strong dir="auto">{@subject.title}</strong>
      <span class="row">
        <small class="muted">{@subject.language}</small><LevelBadge subject={@subject}/>
      </span>
      <small class="prose" dir="auto">{@subject.description}</small>
      <Voices subject={@subject}/>
    </span>
  </label>
}
