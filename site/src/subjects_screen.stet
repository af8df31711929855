// The first screen, which lists every subject.
import router
import extra/data_table { DataTable }
import ../../src/subjects { Subject }
import ./layout { Empty, Heading }
import ./shell { Shell }
import ./subject_forms { AddSubjectButton }
import ../../src/languages

view SubjectsScreen() at "/" in Shell {
  live all = await Server.subjects.list()
  live languages = await Server.languages.open_to_me()

  <Heading title="Who can still teach this?" about="Every subject in the archive.">
    <AddSubjectButton languages={@languages} on.add={router.push("/subjects/{value}")}/>
  </Heading>
  if @all.is_empty() {
    <Empty title="No subjects yet">
      "A coordinator adds a language and confirms its speakers, who then list what they can teach."
    </Empty>
  } else {
    <SubjectTable all={@all}/>
  }
}

view SubjectTable(all: List<Subject>) {
  live columns = [
    data_table.column("title", "Subject", cell_class: "wrap", also_shows: ["description"]),
    data_table.column("language", "Language", filter: true),
  ]
  live table = data_table.table(all, subject => subject.id, @columns)

  <DataTable table={@table} label="Subjects">
    view cell(subject, field) {
      match field {
        "title" => <a class="row-link" href="/subjects/{subject.id}">{subject.title}</a>
        else => "{@table.cell_text(subject, field)}"
      }
    }
  </DataTable>
}
