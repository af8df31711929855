// What a member may call themselves, and when they may change it.
import test_tabs { open_tab }
import server/scenarios { anonymous, checkpoint }
import ./account { mailed_code, signed_in }
import ./community { Member, add_learner, new_member, open_archive }
import ./main { play }
import ./profiles { Details }
import ./records { UserName }
import ./people

with scenarios

type Route = joining | invitation | second_invitation | account

// Has someone take this name, and fails as the page would if that's refused.
fn give_name(route: Route, name: UserName) {
  (admin, email) = (signed_in("admin"), "mal@example.com")
  match route {
    :joining => {
      since = checkpoint()
      anonymous().send(Server.account.join(name, email, "a-password", none))
      anonymous().send(Server.account.join(name, email, "a-password", mailed_code("mal", since)))
    }
    :invitation => admin.send(Server.people.invite(name, email, :member))
    :second_invitation => {
      admin.send(Server.people.invite("mal", email, :member))
      admin.send(Server.people.invite(name, email, :member))
    }
    :account => new_member("mal").rename(name)
  }
}

fn is_listed(name: Str) -> Bool {
  signed_in("admin").send(Server.people.list()).any(person => person.name == name)
}

test "a name with a link or a line break is refused by every route" {
  route = each(Route.all)
  name: UserName = each("See https://example.org", "WWW.example.org", "Bo\nRing me")
  play(() => {
    expect give_name(route, name) fails e
      and e.message == "A name can't have a line break, “://” or “www.” in it."
    expect not is_listed(name)
  })
}

test "a name with accents, apostrophes or a full stop is allowed by every route" {
  route = each(Route.all)
  name: UserName = each("Seán Ó Briain Jr.", "Tł'iish K'é")
  play(() => {
    give_name(route, name)
    expect is_listed(name)
  })
}
