import test_tabs { css, role }
import server/scenarios { becomes_true }
import ./account { joined, signed_in }
import ./community { id_of, invited, new_member }
import ./main { play }
import ./people
import ./records { UserName }

with scenarios

test "a member says that they're fluent, and a coordinator confirms it" with test_tabs {
  play(() => {
    admin = signed_in("admin")
    manx = admin.send(Server.languages.add("Manx"))
    ann = joined("ann")
    tab = ann.open_tab("/teach")
    tab.click("I'm fluent in Manx")
    expect tab.is_visible("Waiting for a coordinator")
    expect ann.send(Server.speakers.confirm(manx, id_of(admin, "ann"))) fails e
      and e.kind is :forbidden

    office = admin.open_tab("/languages")
    expect office.is_visible("Asks to be confirmed") and office.is_visible("ann@example.com")
    office.click("Confirm ann in Manx")
    expect becomes_true(15s, () => tab.is_visible("Fluent speaker"))

    // A second claim, from a screen that's out of date, doesn't undo that.
    ann.send(Server.speakers.claim_fluency(manx))
    expect ann.send(Server.speakers.own_languages())[0].fluency == :confirmed
  })
}

test "a coordinator adds a speaker to one language, and removes them" with test_tabs {
  play(() => {
    (admin, _) = (signed_in("admin"), invited("ann"))
    for name in ["Manx", "Norn"] { _ = admin.send(Server.languages.add(name)) }
    office = admin.open_tab("/languages")
    office.type("Another speaker of Norn", "ann")
    office.click("Add speaker of Norn")
    expect office.is_visible("Choose one of the options.")
    office.type("Another speaker of Norn", "an")
    office.click(css("[role=option]", text: "ann@example.com ann"))
    office.click("Add speaker of Norn")
    expect admin.send(Server.speakers.rosters()).map(it => it.speakers.size) == [0, 1]
    expect office.value("Another speaker of Norn") == ""
    expect not office.is_visible("Choose one of the options.")
    office.click("Remove ann from Norn")
    expect office.count(css("main .named")) == 0
  })
}

test "someone who has died isn't offered as a speaker, or confirmed" with test_tabs {
  play(() => {
    (admin, (_, ann)) = (signed_in("admin"), invited("ann"))
    manx = admin.send(Server.languages.add("Manx"))
    admin.send(Server.people.record_death(ann))
    expect admin.send(Server.speakers.confirm(manx, ann)) fails e
      and e.message == "That person is no longer with the archive."

    office = admin.open_tab("/languages")
    office.type("Another speaker of Manx", "example.com")
    expect office.texts(css("[role=option]")) == ["admin@example.com Admin"]
  })
}

test "deleting an invitation takes that person off the speakers" {
  play(() => {
    admin = signed_in("admin")
    manx = admin.send(Server.languages.add("Manx"))
    admin.send(Server.people.invite("ann", "ann@example.com", :member))
    ann = id_of(admin, "ann")
    admin.send(Server.speakers.confirm(manx, ann))
    admin.send(Server.people.withdraw(ann))
    expect admin.send(Server.speakers.rosters())[0].speakers.is_empty()
    expect admin.send(Server.speakers.confirm(manx, ann)) fails e and e.kind is :not_found
  })
}

test "a member who takes another's name and address as his name isn't confirmed in her place"
    with test_tabs {
  play(() => {
    admin = signed_in("admin")
    _ = admin.send(Server.languages.add("Gaelic"))
    (start, spaces) = each(("", 75), ("\u{202e}", 74))
    name = "{start}Mòrag (morag@example.com){"\u{2003}".repeat(spaces)}"
    new_member("mal").rename(UserName.of(name) else never)
    admin.send(Server.people.invite("Mòrag", "morag@example.com", :member))

    office = admin.open_tab("/languages")
    office.resize(each(360, 1_280), 800)
    office.type("Another speaker of Gaelic", "morag@example.com")
    expect office.texts(role(:option)) is [first, second]
      and first.starts_with("morag@example.com")
      and second.starts_with("mal@example.com")
    expect not office.overflows_horizontally(css("html, [role=listbox], [role=option]"))

    office.click(css("[role=option]", text: office.texts(role(:option))[0]))
    expect office.value("Another speaker of Gaelic").starts_with("morag@example.com")
    office.click("Add speaker of Gaelic")
    expect admin.send(Server.speakers.rosters())[0].speakers.map(it => copy it.email)
      == ["morag@example.com"]
  })
}
