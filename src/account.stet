// Joining, signing in, and a user's own account.
import calls
import server/backend { Password, Session, User }
import server/members { Members }
import ../share/joining { anyone_may_join }
import ./access
import ./account_mail
import ./naming
import ./records
import ./roles { Role }
import ./state { database, State }

pub type UserName = records.UserName

pub fn name_of(db: State, user_id: Str) -> Text { db.names.get(user_id) else "" }

// Anyone can take any name, so a coordinator is also shown the address that they proved is theirs.
// Only an export that takes `Staff` may send one.
pub data Identity { name: Text, email: Text }

pub fn identity(db: State, accounts: Members, user_id: Str) -> Identity {
  Identity { name: name_of(db, user_id), email: email_of(accounts, user_id) }
}

pub fn email_of(accounts: Members, user_id: Str) -> Text { accounts.get(user_id)?.name else "" }

// A name that's already saved can stay as it is, whatever it has in it.
pub fn set_name(edit db: State, user_id: Str, name: UserName) {
  if db.names.get(user_id) == name { return }
  if db.awaits_answer(user_id) {
    fail calls.invalid(
      "You can't change your name until the speaker you've been introduced to has answered.",
      field: "name",
    )
  }

  check_name(name)
  db.names.put(user_id, name)
}

fn check_name(name: Str) {
  if not naming.is_fit_for_mail(name) {
    fail calls.invalid("A name can't have a line break, “://” or “www.” in it.", field: "name")
  }
}

export query my_name(user: User, db: State) -> Text { name_of(db, user.id) }

export query is_coordinator(user: User) -> Bool { access.is_coordinator(user) }
export query is_admin(user: User) -> Bool { user.role >= Role.admin.rank() }

// The page calls this twice: the first call mails a code, and the second brings it. Without that, a
// stranger could take someone's address, and be given their records by staff who go by it. The
// function that's passed last runs in the transaction that adds the user. It can refuse them or
// save rows.
export mutation join(
  edit session: Session,
  name: UserName,
  email: Text,
  password: Password,
  code: Text?,
) by anyone {
  safe to repeat

  if not anyone_may_join { fail calls.forbidden("You need an invitation to join.") }
  check_name(name)
  account_mail.check_can_send()
  backend.sign_up_with_code(edit session, email, password, code, database, (draft, user) => {
    draft.state.names.insert(user.id, name)
  })
}

export mutation sign_in(edit session: Session, email: Text, password: Password) by anyone {
  safe to repeat

  backend.sign_in(edit session, email, password, database)
}

export mutation change_password(
  edit session: Session,
  user: User,
  old_password: Password,
  new_password: Password,
) {
  backend.change_password(edit session, user, old_password, new_password, database, (_, _) => {})
}
