// The example in README.md, press by press. Change the two together.
import test_tabs { BrowserTab, css, open_tab }
import server/scenarios { checkpoint }
import ./account { join_by_form, sign_in_by_form }
import ./community { mail_to }
import ./main { play }

fn switch_to(tab: BrowserTab, name: Str) {
  tab.click("Sign out")
  sign_in_by_form(tab, name, "a-password")
}

test "the README's example goes from an empty archive to a learner being accepted"
    with scenarios, test_tabs {
  play(() => {
    tab = open_tab("/")
    sign_in_by_form(tab, "admin", "a-password")
    tab.click("Languages")
    tab.type("New language", "Manx")
    tab.click("Add language")

    tab.click("Sign out")
    join_by_form(tab, "ann")
    tab.click("Teach")
    tab.click("I'm fluent in Manx")

    switch_to(tab, "admin")
    tab.click(css("nav a[href='/languages']"))
    tab.click("Confirm ann in Manx")

    switch_to(tab, "ann")
    tab.click("Teach")
    tab.click("New subject")
    tab.type("Subject", "Boats")
    tab.click("Add subject")
    expect tab.is_visible("Taking learners")

    tab.click("Sign out")
    join_by_form(tab, "bo")
    tab.click("Learn")
    tab.click("Boats in Manx")

    switch_to(tab, "admin")
    since = checkpoint()
    tab.click(css("nav a[href='/suggestions']"))
    tab.click("Introduce bo to ann for Boats")
    expect mail_to("ann", since) is [letter] and letter.contains("bo would like to learn “Boats”")

    switch_to(tab, "ann")
    tab.click(css("nav a[href='/teach']"))
    tab.click("Accept: bo, Boats")
    expect tab.texts(css("[aria-label='Your learners'] :is(strong, .badge)")) == ["bo", "Learning"]
    expect mail_to("bo", since) is [letter] and letter.contains("ann has accepted you")
    tab.click("Subjects")
    expect tab.is_visible("1 teacher, 1 learner")
  })
}
