// The coordinators' table of every pairing.
import locale
import extra/data_table { DataTable, FilterOption }
import ../../share/stages { Status }
import ../../src/pairings
import ./layout { Heading }
import ./pairing_parts { StatusBadge, time_in_words }
import ./shell { Shell }

view PairingsScreen() at "/pairings" in Shell {
  live all = await Server.pairings.all()
  live stage_options =
    Status.all.map(status => FilterOption { value: status.name, label: status.label })
  live columns = [
    data_table.column("subject", "Subject", cell_class: "folds"),
    data_table.column("language", "Language", filter: true, cell_class: "folds"),
    data_table.column("speaker.name", "Speaker", cell_class: "folds"),
    data_table.column("learner.name", "Learner", cell_class: "folds"),
    data_table.column("status", "Stage", options: @stage_options),
    data_table.column("introduced_at", "Introduced", searchable: false),
    data_table.column("latest_lesson", "Latest lesson", searchable: false),
    data_table.column("total_minutes", "Total time", cell_class: "folds", searchable: false),
  ]
  live table = data_table.table(@all, pairing => pairing.id, @columns)

  <Heading title="Pairings" about="Everyone who has been introduced, newest first."/>
  <DataTable table={@table} label="Pairings" empty="Nobody has been introduced yet.">
    view cell(pairing, field) {
      match field {
        "subject" => <a class="row-link title" dir="auto" href="/pairings/{pairing.id}">
          {pairing.subject}
        </a>
        "status" => <StatusBadge status={pairing.status}/>
        "introduced_at" => "{locale.date(pairing.introduced_on)}"
        "latest_lesson" => if pairing.latest_lesson is some(day) {
          "{locale.date(day)}"
        } else {
          "None"
        }
        "total_minutes" => "{time_in_words(pairing.total_minutes)}"
        else => "{@table.cell_text(pairing, field)}"
      }
    }
  </DataTable>
}
