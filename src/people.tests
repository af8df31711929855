import test_tabs { BrowserTab, css, open_tab }
import server/scenarios { anonymous, checkpoint }
import ./account { mailed_code, sign_in_by_form, signed_in }
import ./community { Paired, add_learner, after_acceptance, counts, id_of, invited }
import ./main { play }
import ./people
import ./reset
import ./pairings
import ./subjects

// Returns the code in the link that they're mailed.
fn invite_by_form(office: BrowserTab, name: Str, role: Role = :member) -> Text {
  since = checkpoint()
  office.click("Invite someone")
  office.type("Their name", name)
  office.type("Their email", "{name}@example.com")
  office.type("Their role", role.name)
  office.click("Invite")
  mailed_code(name, since)
}

test "an admin invites a coordinator, demotes them, and disables them" with scenarios, test_tabs {
  play(() => {
    office = signed_in("admin").open_tab("/")
    office.click("People")
    code = invite_by_form(office, "ann", :coordinator)
    anonymous().send(Server.reset.set_password(code, "a-password"))

    ann = signed_in("ann")
    expect ann.send(Server.people.list()).size == 2
    office.click("Change ann@example.com")
    office.click("Make member")
    expect ann.send(Server.people.list()) fails e and e.kind is :forbidden
    office.click("Change ann@example.com")
    office.click("Has left")
    office.click("Record it")
    expect ann.send(Server.people.list()) fails e and e.kind is :signed_out
  })
}

test "deleting an invitation ends its link, and frees its address" with scenarios, test_tabs {
  play(() => {
    office = invited("cora", :coordinator).0.open_tab("/people")
    first_code = invite_by_form(office, "di")
    office.click("Change di@example.com")
    office.click("Delete the invitation")
    expect office.texts(css("tbody strong")) == ["Admin", "cora"]
    tab = open_tab("/reset#{first_code}", browser: "di")
    tab.type("Password", "a-password")
    tab.click("Set password")
    expect tab.is_visible("This link has been used or has expired.")

    tab.visit("/reset#{invite_by_form(office, "di")}")
    tab.type("Password", "a-password")
    tab.click("Set password")
    tab.click("Sign in with it")
    sign_in_by_form(tab, "di", "a-password")
    expect tab.is_visible("Sign out")
  })
}

test "a coordinator can't give a role, or change their equals or an admin" with scenarios {
  play(() => {
    ((ann, _), _) = (invited("ann", :coordinator), invited("bo", :coordinator))
    inviting = Server.people.invite("cy", "cy@example.com", :coordinator)
    expect ann.send(inviting) fails e and e.kind is :forbidden
    for person in ann.send(Server.people.list()) {
      expect ann.send(Server.people.record_leaving(person.id)) fails e and e.kind is :forbidden
      expect ann.send(Server.people.record_death(person.id)) fails e and e.kind is :forbidden
      seen = Seen.of(Absence { person_id: person.id, departure: :left })
      expect ann.send(Server.people.restore(seen)) fails e and e.kind is :forbidden
    }
  })
}

test "an admin can disable another, even the first, but not themselves" with scenarios {
  play(() => {
    ((ann, ann_id), first) = (invited("ann", :admin), signed_in("admin"))
    ann.send(Server.people.record_leaving(id_of(ann, "admin")))
    expect first.send(Server.people.list()) fails e and e.kind is :signed_out
    expect ann.send(Server.people.record_leaving(ann_id)) fails e and e.kind is :forbidden
  })
}

test "a speaker's death ends their pairings and lowers the count, and a mistake can be undone"
    with scenarios, test_tabs {
  play(() => {
    Paired { archive, boats, ann, bo, id } = after_acceptance()
    office = archive.coordinator.open_tab("/people")
    office.click("Change ann@example.com")
    office.click("Has died")
    office.click("Record it")
    expect counts(archive, boats) == (0, 0)
    expect bo.client.send(Server.pairings.one(id)).stage is :departed
    expect ann.take_step(id, :declare_ready) fails e and e.kind is :signed_out
    expect archive.introduce(boats, ann, bo) fails e
      and e.message == "One of these two is no longer with the archive."

    archive.coordinator.send(Server.people.record_leaving(ann.id))
    expect office.texts(css("tbody .status")) == ["Active", "Remembered", "Active"]
    office.click("Change ann@example.com")
    office.click("Restore")
    expect counts(archive, boats) == (1, 0)
    expect bo.client.send(Server.pairings.one(id)).stage is :departed
  })
}

test "a learner who has left is neither counted nor hoping, and frees their place" with scenarios {
  play(() => {
    Paired { archive, boats, ann, bo, .. } = after_acceptance()
    archive.coordinator.send(Server.people.record_leaving(bo.id))
    expect counts(archive, boats) == (1, 0)
    expect ann.client.send(Server.subjects.one(boats)).hopefuls == 0
    _ = archive.introduce(boats, ann, add_learner("cy", [boats]))
  })
}
