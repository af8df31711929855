// The coordinators' table of accounts. For anyone else the query is refused, and they get the error
// page.
import calls
import icons { Icon }
import extra/data_table { DataTable }
import widgets/dialog
import widgets/menus { Menu, MenuItem }
import ../../src/account
import ../../src/people { Absence, Person }
import ../../src/roles { Role }
import ./invite_form { InviteButton }
import ./layout { Heading, Named }
import ./shell { Shell }

view PeopleScreen() at "/people" in Shell {
  live everyone = await Server.people.list()
  live is_admin = await Server.account.is_admin()
  live columns = [
    data_table.column("name", "Name", also_shows: ["email"]),
    data_table.column("contact", "Contact", cell_class: "wrap"),
    data_table.column("role", "Role", filter: true),
    data_table.column("departure", "Status", searchable: false),
    data_table.actions_column("Changes"),
  ]
  live table = data_table.table(@everyone, person => person.id, @columns, default_sort: "name")

  <Heading title="People" about="Someone who has left or died is no longer counted or suggested.">
    <InviteButton is_admin={@is_admin}/>
  </Heading>
  <DataTable table={@table} label="People">
    view cell(person, field) {
      match field {
        "name" => <Named name={person.name}>{person.email}</Named>
        "contact" | "role" => "{@table.cell_text(person, field)}"
        "departure" => <Status person={person}/>
        else => if person.may_change { <PersonMenu person={person} is_admin={@is_admin}/> }
      }
    }
  </DataTable>
}

view Status(person: Person) {
  match person.departure {
    some(:died) => <span class="status">"Remembered"</span>
    some(:left) => <span class="status">"Left"</span>
    none if person.is_invited => <span class="status warning">"Invited"</span>
    none => <span class="status success">"Active"</span>
  }
}

view PersonMenu(person: Person, is_admin: Bool) {
  <Menu class="ghost icon" aria-label="Change {person.email}">
    view label() { <Icon name={icons.ellipsis}/> }
    for role in Role.all if is_admin and role != person.role key role {
      <MenuItem on.click={await Server.people.set_role(person.id, role)}>
        "Make {role.name}"
      </MenuItem>
    }
    if person.departure is some(departure) {
      <RestoreItem absence={Absence { person_id: person.id, departure }}/>
    } else {
      <MenuItem
        on.click={
          if await is_sure("{person.name} has left?") {
            await Server.people.record_leaving(person.id)
          }
        }
      >
        "Has left"
      </MenuItem>
    }
    if person.departure != :died {
      <MenuItem
        on.click={
          if await is_sure("{person.name} has died?") {
            await Server.people.record_death(person.id)
          }
        }
      >
        "Has died"
      </MenuItem>
    }
    if person.is_invited {
      <MenuItem on.click={await Server.people.withdraw(person.id)}>
        "Delete the invitation"
      </MenuItem>
    }
  </Menu>
}

view RestoreItem(absence: Absence) {
  live decision = calls.deciding_on(absence)

  <MenuItem on.click={await Server.people.restore(@decision.seen)}>"Restore"</MenuItem>
}

fn is_sure(question: Str) -> Bool {
  await dialog.confirm(
    question,
    detail: "Their account will be disabled, and they'll no longer be counted. Their open pairings end, and restoring them won't reopen those.",
    accept: "Record it",
  )
}
