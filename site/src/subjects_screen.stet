// The first screen, which lists every subject with the rarest first.
import router
import extra/data_table { DataTable }
import ../../src/subjects { Subject }
import ./layout { Empty, Heading }
import ./prompts { Prompts }
import ./rarity_parts { LevelBadge, Voices, level_of }
import ./shell { Shell }
import ./subject_forms { AddSubjectButton }
import ../../src/languages
import ../../src/attention
import ../../src/account

view SubjectsScreen() at "/" in Shell {
  live all = await Server.subjects.list()
  live languages = await Server.languages.open_to_me()
  live waiting = await Server.attention.own()
  live is_coordinator = await Server.account.is_coordinator()

  <Heading
    title="Who can still teach this?"
    about="The subjects that the fewest people can still talk about come first."
  >
    <AddSubjectButton languages={@languages} on.add={router.push("/subjects/{value}")}/>
  </Heading>
  <Prompts waiting={@waiting} is_coordinator={@is_coordinator}/>
  if @all.is_empty() {
    <Empty title="No subjects yet">
      "A coordinator adds a language and confirms its speakers, who then list what they can teach. "
      if @is_coordinator { <a href="/languages">"Start with a language."</a> }
    </Empty>
  } else {
    <Totals all={@all}/>
    <SubjectTable all={@all}/>
  }
}

view Totals(all: List<Subject>) {
  <dl class="stats">
    <div><dt>"Subjects"</dt><dd>{all.size}</dd></div>
    <div><dt>"With no teacher"</dt><dd>{all.count(it => level_of(it) is :untaught)}</dd></div>
    <div>
      <dt>"Down to a last voice"</dt><dd>{all.count(it => level_of(it) is :last_voice)}</dd>
    </div>
    <div><dt>"Being passed on"</dt><dd>{all.count(it => it.learners > 0)}</dd></div>
  </dl>
}

view SubjectTable(all: List<Subject>) {
  live columns = [
    data_table.column("title", "Subject", cell_class: "wrap", also_shows: ["description"]),
    data_table.column("language", "Language", filter: true),
    data_table.column("people", "People", cell_class: "wide-only", searchable: false),
    data_table.column("voices", "Teachers and learners", has_data: false),
    data_table.column("level", "Outlook", cell_class: "card-top", has_data: false),
    data_table.column("hopefuls", "Hoping to learn", searchable: false),
  ]
  live table = data_table.table(all, subject => subject.id, @columns)

  <DataTable table={@table} label="Subjects">
    view cell(subject, field) {
      match field {
        "title" => <a class="row-link title" dir="auto" href="/subjects/{subject.id}">
          {subject.title}
        </a>
        "voices" => <Voices subject={subject}/>
        "level" => <LevelBadge subject={subject}/>
        else => "{@table.cell_text(subject, field)}"
      }
    }
  </DataTable>
}
