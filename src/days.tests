import test_tabs { css }
import server/scenarios { run_command, start }
import ./community { Paired, after_introduction, go_to }
import ./main { play }

with scenarios, test_tabs

test "a pairing's days go by the archive's time zone, which is UTC unless it's set" {
  play(() => {
    Paired { ann, bo, id, .. } = after_introduction()
    go_to("2027-03-01", at: "23:30")
    ann.take_step(id, :accept)
    for (setting, introduced, accepted) in [
      ("TIME_ZONE=", "Mar 1, 2027", "Mar 1, 2027"),
      ("TIME_ZONE=Pacific/Auckland", "Mar 1, 2027", "Mar 2, 2027"),
      ("TIME_ZONE=Pacific/Honolulu", "Feb 28, 2027", "Mar 1, 2027"),
      ("TIME_ZONE=", "Mar 1, 2027", "Mar 1, 2027"),
    ] {
      start([setting])
      tab = bo.client.open_tab("/pairings/{id}")
      expect tab.texts(css(".journey small")) == [introduced, accepted, "When the speaker says so"]
      tab.close()
    }
  })
}

test "the server won't start with a time zone that it doesn't know" {
  scenarios.run(main.main, autostart: false, settings: ["TIME_ZONE=Europe/Atlantis"], () => {
    ended = run_command("")
    expect ended.exit_code == 2 and ended.stderr.contains("TIME_ZONE has to be a time zone")
  })
}
