import test_tabs { css }
import server/scenarios
import ./account { joined, signed_in }
import ./main { play }

with scenarios

test "a coordinator adds languages and renames one" with test_tabs {
  play(() => {
    tab = signed_in("admin").open_tab("/languages")
    expect tab.is_visible("No languages yet")
    for name in ["Manx", "Galic"] {
      tab.type("New language", name)
      tab.click("Add language")
    }

    tab.click("Rename Galic")
    tab.type("Name", "Gaelic")
    tab.click("Save")
    expect tab.texts(css("main h2")) == ["Gaelic", "Manx"]
  })
}

test "two languages can't have the same name, and a member can't add one" {
  play(() => {
    admin = signed_in("admin")
    _ = admin.send(Server.languages.add("Manx"))
    gaelic = admin.send(Server.languages.add("Gaelic"))
    expect admin.send(Server.languages.add(" MANX")) fails e
      and e.message == "Manx is already in the archive."
    expect admin.send(Server.languages.rename(gaelic, Edit.of("Gaelic", "manx"))) fails e
      and e.message == "Manx is already in the archive."
    expect joined("ann").send(Server.languages.add("Norn")) fails e and e.kind is :forbidden
  })
}
