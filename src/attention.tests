import test_tabs { css }
import server/scenarios
import ./community { add_learner, new_member, open_archive }
import ./main { play }
import ./speakers

with scenarios, test_tabs

test "each person is shown what's waiting for them, and nobody else's" {
  play(() => {
    archive = open_archive()
    boats = archive.add_subject("Boats")
    ann = archive.add_speaker("ann", [boats], places: 4)
    _ = archive.begin_lessons(boats, ann, add_learner("bo", [boats]))
    _ = archive.introduce(boats, ann, add_learner("cy", [boats]))
    hopefuls = ["di", "ed", "flo"].map(name => add_learner(name, [boats]))
    eve = new_member("eve")
    eve.client.send(Server.speakers.claim_fluency(archive.language_id))
    for member in hopefuls + [eve] {
      expect member.client.send(Server.attention.own()) == Attention { is_new: false, requests: 0 }
    }

    office = archive.coordinator.open_tab("/")
    expect office.texts(css(".prompt p"))
      == ["2 pairs could be introduced today.", "1 speaker asks to be confirmed."]
    expect office.texts(css("nav .count")) == ["2", "1"]
    speaker = ann.client.open_tab("/")
    expect speaker.texts(css(".prompt p")) == ["1 request to learn from you is waiting."]
    expect speaker.texts(css("nav .count")) == ["1"]
  })
}

test "a newcomer is shown where to begin, until they have" {
  play(() => {
    _ = open_archive().add_subject("Boats")
    tab = new_member("bo").client.open_tab("/")
    tab.click(css(".first-step[href='/learn']"))
    tab.click("Boats in Manx")
    tab.click("Subjects")
    expect tab.count(css(".first-step")) == 0
  })
}
