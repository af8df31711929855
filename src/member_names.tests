// What a member may call themselves, and when they may change it.
import test_tabs { BrowserTab, css, open_tab, role }
import unicode
import server/scenarios { anonymous, checkpoint }
import ./account { mailed_code, signed_in }
import ./community {
  Archive, Member, Ticked, add_learner, after_tick, new_member, open_archive, pair_of,
}
import ./main { play }
import ./naming
import ./profiles
import ./records { UserName }
import ./state { State }
import ./pairings
import ./people
import ./suggestions

with scenarios

type Route = joining | invitation | second_invitation | account

// Has someone take this name, and fails as the page would if that's refused.
fn give_name(route: Route, name: UserName) {
  (admin, email) = (signed_in("admin"), "mal@example.com")
  match route {
    :joining => {
      since = checkpoint()
      anonymous().send(Server.account.join(name, email, "a-password", none))
      anonymous().send(Server.account.join(name, email, "a-password", mailed_code("mal", since)))
    }
    :invitation => admin.send(Server.people.invite(name, email, :member))
    :second_invitation => {
      admin.send(Server.people.invite("mal", email, :member))
      admin.send(Server.people.invite(name, email, :member))
    }
    :account => new_member("mal").rename(name)
  }
}

fn is_listed(name: Str) -> Bool {
  signed_in("admin").send(Server.people.list()).any(person => person.name == name)
}

test "a name with a link or a line break is refused by every route" {
  route = each(Route.all)
  name: UserName = each("See https://example.org", "WWW.example.org", "Bo\nRing me")
  play(() => {
    expect give_name(route, name) fails e
      and e.message == "A name can't have a line break, “://” or “www.” in it."
    expect not is_listed(name)
  })
}

test "a name with accents, apostrophes or a full stop is allowed by every route" {
  route = each(Route.all)
  name: UserName = each("Seán Ó Briain Jr.", "Tł'iish K'é")
  play(() => {
    give_name(route, name)
    expect is_listed(name)
  })
}

table Piece           | text: Str     | is_refused: Bool {
  word                | "Seán"        | false
  host                | "example.org" | false
  near_scheme         | "http:/"      | false
  near_prefix         | "ww.w www"    | false
  tab                 | "\t"          | false
  scheme              | "ftp://"      | true
  lower               | "www."        | true
  mixed               | "wWw."        | true
  line_feed           | "\n"          | true
  line_tab            | "\u{b}"       | true
  form_feed           | "\u{c}"       | true
  carriage_return     | "\r"          | true
  next_line           | "\u{85}"      | true
  line_separator      | "\u{2028}"    | true
  paragraph_separator | "\u{2029}"    | true
}

test "a name is unfit for mail just when some part of it is a link or a line break" {
  pieces = [each(Piece.all), each(Piece.all)]
  expect naming.is_fit_for_mail(pieces.map(piece => piece.text).join("-"))
    == not pieces.any(piece => piece.is_refused)
}

test "each form says why it refuses a name" with test_tabs {
  play(() => {
    refusal = "A name can't have a line break, “://” or “www.” in it."
    visitor = open_tab("/", browser: "visitor")
    visitor.click("Create an account")
    visitor.type("Email", "mal@example.com")
    visitor.type("Name", "www.example.org")
    visitor.type("Password", "a-password")
    visitor.click("Join")
    expect visitor.is_visible(refusal) and not visitor.is_visible("Code")

    office = signed_in("admin").open_tab("/people")
    office.click("Invite someone")
    office.type("Their name", "www.example.org")
    office.type("Their email", "mal@example.com")
    office.click("Invite")
    expect office.is_visible(refusal)

    own = new_member("mal").client.open_tab("/account")
    own.type("Name", "www.example.org")
    own.click("Save profile")
    expect own.is_visible(refusal)
  })
}

test "a saved name with a link can be kept or given up, but not changed to another such" {
  var db = State {}
  db.names.put("mal", "www.example.org")
  account.set_name(edit db, "mal", "www.example.org")
  expect account.set_name(edit db, "mal", "www.example.com") fails _
  account.set_name(edit db, "mal", "Mal")
  expect account.name_of(db, "mal") == "Mal"
}

test "a learner who is waiting for an answer can change their details, but not their name"
    with test_tabs {
  play(() => {
    archive = open_archive()
    boats = archive.add_subject("Boats")
    (ann, mal) = (archive.add_speaker("ann", [boats]), add_learner("mal", [boats]))
    id = archive.introduce(boats, ann, mal)
    own = mal.client.open_tab("/account")
    own.type("Name", "Bo")
    own.click("Save profile")
    expect ann.client.send(Server.pairings.one(id)).learner.name == "mal"
    expect own.is_visible(
      "You can't change your name until the speaker you've been introduced to has answered."
    )

    own.type("Name", "mal")
    own.type("How to reach you", "Ring 555 0100.")
    own.click("Save profile")
    expect mal.client.send(Server.profiles.own()).contact == "Ring 555 0100."

    ann.take_step(id, :accept)
    own.type("Name", "Bo")
    own.click("Save profile")
    expect ann.client.send(Server.pairings.one(id)).learner.name == "Bo"
  })
}

// Two members are both "Bo", and Ann has a place for each.
data Namesakes { archive: Archive, boats: Text, ann: Member, bo: Member, mal: Member }

fn namesakes() -> Namesakes {
  Ticked { archive, boats, ann, bo } = after_tick(places: 2)
  mal = add_learner("mal", [boats])
  bo.rename("Bo")
  mal.rename("Bo")
  Namesakes { archive, boats, ann, bo, mal }
}

test "a coordinator can tell two namesakes apart in the suggestions" with test_tabs {
  play(() => {
    Namesakes { archive, boats, ann, bo, mal } = namesakes()
    office = archive.coordinator.open_tab("/suggestions")
    expect office.texts(css(".suggested :is(strong, .address)")) == [
      "ann", "ann@example.com", "Bo", "bo@example.com",
      "ann", "ann@example.com", "Bo", "mal@example.com",
    ]

    archive.coordinator.send(Server.suggestions.set_aside(pair_of(boats, ann, mal)))
    ann.set_places(0)
    office.reload()
    office.click(css("summary"))
    expect office.texts(css("[aria-label='Still hoping'] small"))
      == ["Manx · Bo (mal@example.com)", "Manx · Bo (bo@example.com)"]
    expect office.has_text(css("details li"), "ann (ann@example.com) and Bo (mal@example.com)")
  })
}

test "a coordinator can tell two namesakes apart on a subject's page, and introduce the right one"
    with test_tabs {
  play(() => {
    Namesakes { archive, boats, ann, bo, mal } = namesakes()
    office = archive.coordinator.open_tab("/subjects/{boats}")
    expect office.texts(css(".list :is(strong, .address)"))
      == ["ann", "ann@example.com", "Bo", "bo@example.com", "Bo", "mal@example.com"]
    office.type("Speaker", "ann@example.com (ann), 2 free")
    office.type("Learner", "mal@example.com (Bo)")
    office.click("Introduce")
    expect [bo, mal].map(it => it.client.send(Server.pairings.as_learner()).size) == [0, 1]
  })
}

test "a pairing's page shows the addresses to a coordinator, and to neither of the pair"
    with test_tabs {
  play(() => {
    Namesakes { archive, boats, ann, bo: _, mal } = namesakes()
    id = archive.begin_lessons(boats, ann, mal)
    expect archive.coordinator.open_tab("/pairings/{id}")
        .texts(css(".person :is(strong, .address)"))
      == ["ann", "ann@example.com", "Bo", "mal@example.com"]
    for member in [ann, mal] {
      expect member.client.open_tab("/pairings/{id}").texts(css(".person :is(strong, .address)"))
        == ["ann", "Bo"]
    }
  })
}

test "wherever the suggestions or a subject's page name someone, their address is there too"
    with test_tabs {
  play(() => {
    Namesakes { archive, boats, ann, bo, mal } = namesakes()
    (cy, di, ed, flo) = (
      add_learner("cy", [boats]),
      add_learner("di", [boats]),
      add_learner("ed", [boats]),
      add_learner("flo", [boats]),
    )
    for member in [ann, cy, di, ed, flo] { member.rename("Bo") }

    // One is ready, one learning, one waiting, one suggested, one set aside and one has no place.
    ann.set_places(3)
    ann.take_step(archive.begin_lessons(boats, ann, bo), :declare_ready)
    _ = (archive.begin_lessons(boats, ann, mal), archive.introduce(boats, ann, cy))
    ann.set_places(5)
    archive.coordinator.send(Server.suggestions.set_aside(pair_of(boats, ann, flo)))
    ann.set_places(3)

    path: Text = each("/suggestions", "/subjects/{boats}")
    office = archive.coordinator.open_tab(path)
    if path == "/suggestions" { office.click(css("summary")) }
    for line in office.texts(css("main :is(li, option)")) {
      expect line.split_text("Bo").list().size - line.split_text("Boats").list().size
        == line.bytes.count(it => it == '@')
    }
  })
}

// What a name can do to the text around it.
table Trick   | text: Str                   | times: Int {
  address     | "Mòrag (morag@example.com)" | 1
  wide_spaces | "\u{2003}"                  | 49
  long_word   | "W"                         | 49
  hebrew      | "שלום"                      | 1
  reversal    | "\u{202e}"                  | 1
  escape      | "\u{2069}\u{202e}"          | 1
  new_isolate | "\u{2067}"                  | 2
}

// Each address is inside the window, and to the right of the one before it or on a later line.
fn expect_addresses_in_order(tab: BrowserTab, within: Str, count: Int, width: Int) {
  boxes = tab.bounding_boxes(css("{within} .address"))
  expect boxes.size == count and boxes.all(it => it.x >= 0 and it.x + it.width <= F64(width))
  for i in 1..boxes.size {
    (earlier, later) = (boxes[i - 1], boxes[i])
    expect later.x >= earlier.x + earlier.width or later.y >= earlier.y + earlier.height / 2
  }
}

test "no name hides or reorders an address, wherever a coordinator chooses between people"
    with test_tabs {
  set_time_limit(3m)
  width = each(360, 1_280)
  play(() => {
    archive = open_archive()
    boats = archive.add_subject("Boats")
    pieces = Trick.all.map(trick => trick.text.repeat(trick.times))
    names = pieces.flat_map(first => pieces.map(second => Text("{first}M{second}")))
    for i, name in names {
      add_learner("mal{i}", [boats]).rename(UserName.of(name) else never)
    }

    office = archive.again().coordinator.open_tab("/languages")
    office.resize(width, 800)
    office.type("Another speaker of Manx", "mal")
    for i, shown in office.texts(role(:option)) { expect shown.starts_with("mal{i}@example.com") }
    expect not office.overflows_horizontally(css("html, [role=listbox], [role=option]"))
    expect_addresses_in_order(office, "[role=option]", names.size, width)
    addresses = office.bounding_boxes(css("[role=option] .address"))
    for i, name in office.bounding_boxes(css("[role=option] small")) {
      expect name.y >= addresses[i].y + addresses[i].height
    }

    // Once someone is chosen, there's nothing in the field to scroll their address out of sight.
    for i in 0..names.size by 8 {
      office.type("Another speaker of Manx", "mal{i}@")
      office.click(role(:option))
      expect office.value("Another speaker of Manx").starts_with("mal{i}@example.com")
      expect not office.overflows_horizontally(css("[role=combobox]"))
    }

    for path in [Text("/suggestions"), "/subjects/{boats}"] {
      office.visit(path)
      expect_addresses_in_order(office, "main", names.size, width)
    }
  })
}

test "whoever has just the address that a coordinator typed is the first match" with test_tabs {
  play(() => {
    office = open_archive().coordinator
    emails: List<Text> = [
      "amorag@example.com", "mòrag@example.com", "morag@example.com.au", "morag@example.com",
    ]

    // Each is named after all the others.
    name = UserName.of("{emails.join(" ")} ") else never
    for email in emails { office.send(Server.people.invite(name, email, :member)) }
    tab = office.open_tab("/languages")
    for email in emails {
      for typed in [copy email, unicode.upper(email), " {email} "] {
        tab.type("Another speaker of Manx", typed)
        expect tab.texts(role(:option)) is [first, _, _, _] and first.starts_with("{email} ")
      }
    }
  })
}
