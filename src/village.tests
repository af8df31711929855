// A community of a realistic size, for one long scene and for taking screenshots.
import server/scenarios { wait }
import ./community { Archive, Member, add_learner, open_archive, suggested }
import ./main { play }
import ./profiles { Details }
import ./records { Description, UserName }
import ./suggestions
import ./introductions

pub data Village { archive: Archive, speaker: Member, learner: Member, pairing_id: Text }

fn named(take member: Member, name: UserName, about: Description, phone: Int) -> Member {
  _ = member.client.send(member.profile_change(Details {
    name,
    about,
    contact: details_for(phone),
  }))

  member
}

fn details_for(phone: Int) -> Description { Description.of("01632 960{phone}") else never }

pub fn village() -> Village {
  (gaelic, manx) = (open_archive("Scottish Gaelic"), open_archive("Manx"))
  fishing =
    gaelic.add_subject("Fishing terms", "Nets, lines, and the marks used to find the grounds.")
  places =
    gaelic.add_subject("Place names of the west shore", "Every rock and inlet that isn't on a map.")
  songs = gaelic.add_subject("Waulking songs", "The songs for shrinking cloth, and their refrains.")
  peat = gaelic.add_subject("Peat cutting", "The tools, the bank and the stack.")
  cures = gaelic.add_subject("Plant cures", "What was gathered from the machair, and what for.")
  weather = manx.add_subject("Weather lore", "Sayings that foretell wind and rain.")

  morag = named(
    gaelic.add_speaker("morag", [places, songs, peat], places: 3),
    "Mòrag NicLeòid",
    "Born on the west side. Afternoons suit me best.",
    101,
  )
  iain = named(
    gaelic.add_speaker("iain", [fishing, peat], places: 2),
    "Iain MacAoidh",
    "Fifty years at the herring.",
    102,
  )
  _ = named(gaelic.add_speaker("peigi", [songs, peat], places: 2), "Peigi Mhoireach", "", 103)
  _ = named(manx.add_speaker("juan", [weather]), "Juan Kermode", "", 104)

  eilidh = named(
    add_learner("eilidh", [songs, places, cures]),
    "Eilidh Grant",
    "My grandmother sang these. I'm free at weekends.",
    201,
  )
  sam = named(
    add_learner("sam", [peat, fishing]),
    "Sam Okafor",
    "I crew on a creel boat, and have two years of night classes.",
    202,
  )
  ruth = named(add_learner("ruth", [peat, weather]), "Ruth Callister", "", 203)
  calum = named(
    add_learner("calum", [songs, weather, fishing]),
    "Calum Ross",
    "A teacher at the primary school, with the evenings free.",
    204,
  )

  first = gaelic.begin_lessons(peat, iain, sam)
  pairing_id = gaelic.begin_lessons(songs, morag, eilidh)
  wait(72h)
  iain.take_step(first, :declare_ready)
  _ = (gaelic.begin_lessons(peat, morag, ruth), gaelic.introduce(songs, morag, calum))
  Village { archive: gaelic, speaker: morag, learner: eilidh, pairing_id }
}

// Juan's one place goes to Ruth, who asked before Calum. Mòrag is full, but Eilidh already holds
// one of her places. Nobody teaches plant cures, and Calum's turn for fishing comes after
// each of the other subjects that are as rare has had one.
test "a whole village's suggestions are those worked out by hand" with scenarios {
  play(() => {
    expect suggested(village().archive) == [
      "Place names of the west shore: Mòrag NicLeòid and Eilidh Grant",
      "Fishing terms: Iain MacAoidh and Sam Okafor",
      "Weather lore: Juan Kermode and Ruth Callister",
      "Fishing terms: Iain MacAoidh and Calum Ross",
    ]
  })
}

test "the suggestions can all be introduced, in any order, and then none are left" with scenarios {
  play(() => {
    coordinator = village().archive.coordinator
    var pairs = coordinator.send(Server.suggestions.board()).suggestions.map(it => copy it.pair)
    if each(true, false) { pairs.reverse() }
    for pair in pairs { _ = coordinator.send(Server.introductions.introduce(pair)) }
    expect coordinator.send(Server.suggestions.board()).suggestions.is_empty()
  })
}
