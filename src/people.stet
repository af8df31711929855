// What coordinators and admins do to other people's accounts. Each can change those of a lower
// rank, and admins can also demote or disable each other. Nobody can change their own, so an admin
// is always left.
//
// Nothing here sets a password or an address, since whoever can do that can sign in as anyone, and
// read what's private to them. People choose their own passwords, by a link that's mailed to them.
import calls { Seen }
import fields
import server/backend { After, Staff, Tx, User }
import server/members
import server/password_reset
import ./access
import ./account
import ./account { UserName }
import ./account_mail
import ./progress
import ./records { Departure }
import ./roles
import ./roles { Role }
import ./state { database, State }

// If the role went to whoever joined first, a stranger could take over a new server. If no admin
// can sign in, a new ADMIN_EMAIL adds another, who can then disable the old ones.
pub fn add_first_admin() {
  members.add_admin_from_env_with(
    "ADMIN_EMAIL",
    "ADMIN_PASSWORD",
    database,
    Role.admin.rank(),
    (draft, admin) => { draft.state.names.insert(admin.id, "Admin") },
  )
}

pub data Person {
  key id: Text,
  name: Text,
  email: Text,
  contact: Text,
  role: Role,
  is_invited: Bool,
  departure: Departure?,
  may_change: Bool,
}

pub Person is fields.Fields

export query list(staff: Staff) -> List<Person> {
  database.members().list().items.map(member => Person {
    id: member.id,
    name: account.name_of(database.state(), member.id),
    email: member.name,
    contact: access.profile(database.state(), User.of_staff(staff), member.id).contact,
    role: roles.with_rank(member.role),
    is_invited: member.invited,
    departure: database.state().departures.get(member.id),
    may_change: member.role < staff.role
      or (member.role == staff.role and staff.role >= Role.admin.rank() and member.id != staff.id),
  })
}

// Adds a member, and mails them a link. Until they've used it, inviting them again sends a new one.
// Checking the mail settings needs a port, which a transaction can't use. So this returns `After`,
// and Invitation's `save` is the transaction.
export mutation invite(_: Staff, name: UserName, email: Text, role: Role) -> After<Invitation, ()> {
  account_mail.check_can_send()
  After(Invitation { name, email, role })
}

data Invitation { name: UserName, email: Text, role: Role }

Invitation is backend.Change {
  fn save(self, staff: Staff, edit db: State, edit tx: Tx) {
    if @role is not :member { roles.check_at_least(staff.role, :admin) }
    member = password_reset.invite(edit tx, @email, members.as_staff(staff), database)
    members.set_role(edit tx, member.id, @role.rank(), members.as_staff(staff), database)
    account.set_name(edit db, member.id, @name)
  }
}

// Removes someone who hasn't accepted, which ends their link and frees their address.
export mutation withdraw(staff: Staff, edit db: State, edit tx: Tx, id: Text) {
  members.withdraw_invitation(edit tx, id, members.as_staff(staff), database)
  db.names.remove(id)
  db.departures.remove(id)
  for key in db.speakers.all().under(id).keys() { db.speakers.remove(key) }
}

export mutation set_role(staff: Staff, edit _db: State, edit tx: Tx, id: Text, role: Role) {
  roles.check_at_least(staff.role, :admin)
  members.set_role(edit tx, id, role.rank(), members.as_staff(staff), database)
}

export mutation record_leaving(staff: Staff, edit db: State, edit tx: Tx, id: Text) {
  // A screen that's out of date mustn't turn a death into a leaving.
  departure = db.departures.get(id) else :left
  depart(staff, edit db, edit tx, id, departure)
}

export mutation record_death(staff: Staff, edit db: State, edit tx: Tx, id: Text) {
  depart(staff, edit db, edit tx, id, :died)
}

// Nobody can sign in to the account after this, so nobody can speak for its owner.
fn depart(staff: Staff, edit db: State, edit tx: Tx, id: Str, departure: Departure) {
  members.disable(edit tx, id, members.as_staff(staff), database)
  db.departures.put(id, departure)
  progress.end_all_of(edit db, edit tx, id)
}

// What restoring someone would undo.
pub data Absence { key person_id: Text, departure: Departure }

// For someone who has come back, or whose death was recorded by mistake.
export mutation restore(staff: Staff, edit db: State, edit tx: Tx, seen: Seen<Absence>) {
  person_id = seen.value.person_id
  members.enable(edit tx, person_id, members.as_staff(staff), database)
  departure = db.departures.get(person_id) else return
  seen.check_unchanged(Absence { person_id, departure })
  db.departures.remove(person_id)
}
