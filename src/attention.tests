import test_tabs { css }
import server/scenarios { wait }
import ./community { Paired, add_learner, after_acceptance, after_tick, new_member, open_archive }
import ./main { play }
import ./speakers

with scenarios, test_tabs

test "each person is shown what's waiting for them, and nobody else's" {
  play(() => {
    Paired { archive, boats, ann, .. } = after_acceptance(places: 4)
    _ = archive.introduce(boats, ann, add_learner("cy", [boats]))
    hopefuls = ["di", "ed", "flo"].map(name => add_learner(name, [boats]))
    eve = new_member("eve")
    eve.client.send(Server.speakers.claim_fluency(archive.language_id))
    for member in hopefuls + [eve] {
      expect member.client.send(Server.attention.own()) == Attention { is_new: false, requests: 0 }
    }

    office = archive.coordinator.open_tab("/")
    expect office.texts(css(".prompt p"))
      == ["2 pairs could be introduced today.", "1 speaker asks to be confirmed."]
    expect office.texts(css("nav .count")) == ["2", "1"]
    speaker = ann.client.open_tab("/")
    expect speaker.texts(css(".prompt p")) == ["1 request to learn from you is waiting."]
    expect speaker.texts(css("nav .count")) == ["1"]
  })
}

test "a newcomer is shown where to begin, until they have" {
  play(() => {
    _ = open_archive().add_subject("Boats")
    tab = new_member("bo").client.open_tab("/")
    tab.click(css(".first-step[href='/learn']"))
    tab.click("Boats in Manx")
    tab.click("Subjects")
    expect tab.count(css(".first-step")) == 0
  })
}

test "on a narrow phone, a coordinator's labels are well apart, and their counts show" {
  play(() => {
    archive = after_tick().archive
    new_member("eve").client.send(Server.speakers.claim_fluency(archive.language_id))
    tab = archive.coordinator.open_tab("/people")
    width = each(360, 560)
    tab.resize(width, 500)
    expect tab.texts(css("nav .count")) == ["1", "1"]
    labels = tab.texts(css(".two-rows span:not(.count)"))
    boxes = labels.map(label => tab.bounding_box(css(".two-rows span", text: label)))
    expect boxes.size == 8
      and boxes.all(it => it.x >= 0 and it.x + it.width <= F64(width) and it.y + it.height <= 500)
    for i in 1..boxes.size {
      (earlier, later) = (boxes[i - 1], boxes[i])
      expect later.x >= earlier.x + earlier.width + 12 or later.y >= earlier.y + earlier.height + 12
    }

    // The end of a long screen can be scrolled clear of them.
    tab.scroll_by(css("h1"), 0, 5_000)
    last = tab.bounding_box(css("main > :last-child"))
    expect last.y + last.height <= tab.bounding_box(css(".two-rows")).y

    // Nor does a message cover the two rows. With one row, Stet's look puts it over them.
    if width > 360 { return }
    tab.visit("/suggestions")
    tab.click("Introduce bo to ann for Boats")
    wait(1s)
    toast = tab.bounding_box(css(".toast"))
    expect toast.y + toast.height <= tab.bounding_box(css(".two-rows")).y
  })
}
