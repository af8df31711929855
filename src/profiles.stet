// What a member says about themselves.
import calls { Edit }
import server/backend { User }
import server/private_rows { Private }
import ./access
import ./account
import ./records { Description, Profile, UserName }
import ./state { State }

pub data Details { name: UserName, about: Description, contact: Description }

export query own(user: User, db: State) -> Details { details_of(db, user) }

export mutation update(user: User, edit db: State, change: Edit<Details>) -> Details {
  details = change.over(details_of(db, user))
  account.set_name(edit db, user.id, details.name)
  db.profiles.put(user.id, Private(user.id, Profile {
    about: details.about,
    contact: details.contact,
  }))

  details
}

fn details_of(db: State, user: User) -> Details {
  Profile { about, contact } = access.profile(db, user, user.id)
  Details { name: db.names.get(user.id) else panic("every account has a name"), about, contact }
}
