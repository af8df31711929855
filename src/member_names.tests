// What a member may call themselves, and when they may change it.
import test_tabs { open_tab }
import server/scenarios { anonymous, checkpoint }
import ./account { mailed_code, signed_in }
import ./community { Member, add_learner, new_member, open_archive }
import ./main { play }
import ./naming
import ./profiles { Details }
import ./records { UserName }
import ./people

with scenarios

type Route = joining | invitation | second_invitation | account

// Has someone take this name, and fails as the page would if that's refused.
fn give_name(route: Route, name: UserName) {
  (admin, email) = (signed_in("admin"), "mal@example.com")
  match route {
    :joining => {
      since = checkpoint()
      anonymous().send(Server.account.join(name, email, "a-password", none))
      anonymous().send(Server.account.join(name, email, "a-password", mailed_code("mal", since)))
    }
    :invitation => admin.send(Server.people.invite(name, email, :member))
    :second_invitation => {
      admin.send(Server.people.invite("mal", email, :member))
      admin.send(Server.people.invite(name, email, :member))
    }
    :account => new_member("mal").rename(name)
  }
}

fn is_listed(name: Str) -> Bool {
  signed_in("admin").send(Server.people.list()).any(person => person.name == name)
}

test "a name with a link or a line break is refused by every route" {
  route = each(Route.all)
  name: UserName = each("See https://example.org", "WWW.example.org", "Bo\nRing me")
  play(() => {
    expect give_name(route, name) fails e
      and e.message == "A name can't have a line break, “://” or “www.” in it."
    expect not is_listed(name)
  })
}

test "a name with accents, apostrophes or a full stop is allowed by every route" {
  route = each(Route.all)
  name: UserName = each("Seán Ó Briain Jr.", "Tł'iish K'é")
  play(() => {
    give_name(route, name)
    expect is_listed(name)
  })
}

table Piece           | text: Str     | is_refused: Bool {
  word                | "Seán"        | false
  host                | "example.org" | false
  near_scheme         | "http:/"      | false
  near_prefix         | "ww.w www"    | false
  tab                 | "\t"          | false
  scheme              | "ftp://"      | true
  lower               | "www."        | true
  mixed               | "wWw."        | true
  line_feed           | "\n"          | true
  line_tab            | "\u{b}"       | true
  form_feed           | "\u{c}"       | true
  carriage_return     | "\r"          | true
  next_line           | "\u{85}"      | true
  line_separator      | "\u{2028}"    | true
  paragraph_separator | "\u{2029}"    | true
}

test "a name is unfit for mail just when some part of it is a link or a line break" {
  pieces = [each(Piece.all), each(Piece.all)]
  expect naming.is_fit_for_mail(pieces.map(piece => piece.text).join("-"))
    == not pieces.any(piece => piece.is_refused)
}
