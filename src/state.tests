// These tests break each rule in `State.rules` on purpose. The mutations never do, so nothing else
// would notice if a rule were weakened or removed.
import ../share/stages { Stage }
import ./community { day }

// Ann is fluent in Manx. She offers fishing, has withdrawn weaving, and hasn't listed songs.
// She has two places. Bo is waiting for her answer, Cy is learning from her, and Di hasn't met her.
fn sample_state() -> State {
  var db = State {}
  db.speakers.put(("ann", "manx"), :confirmed)
  db.subjects.put("fishing", subject("manx", "Fishing"))
  db.subjects.put("weaving", subject("manx", "Weaving"))
  db.subjects.put("songs", subject("manx", "Songs"))
  db.offers.put(("fishing", "ann"), :open)
  db.offers.put(("weaving", "ann"), :withdrawn)
  db.capacities.put("ann", 2)
  for id in ["ann", "bo", "cy", "di"] {
    for subject_id in ["fishing", "weaving"] { db.interests.put((subject_id, id), Moment.epoch()) }
  }

  put_pairing(edit db, "bo", :waiting)
  put_pairing(edit db, "cy", :learning)
  db
}

// Saves a pairing with Ann under its learner's id, with none of the mutations' checks.
fn put_pairing(edit db: State, learner_id: Str, stage: Stage, subject_id: Str = "fishing") {
  pair = Pair { subject_id, speaker_id: "ann", learner_id }
  db.pairings.put(learner_id, Pairing { pair, stage, introduced_at: Moment.epoch() })
}

fn subject(language_id: Str, title: records.Title) -> Subject {
  Subject { language_id, title, description: "" }
}

// Cora is a coordinator, and everyone else is a member.
fn is_allowed(user_id: Str, make_edit: fn(edit State)) -> Bool {
  is_allowed_from(sample_state(), user_id, make_edit)
}

fn is_allowed_from(before: State, user_id: Str, make_edit: fn(edit State)) -> Bool {
  role = if user_id == "cora" { Role.coordinator.rank() } else { 0 }
  var after = copy before, tx = saved_state.fake_tx(user_id, Moment.epoch(), role)
  make_edit(edit after)
  saved_state.run_rules(before, after, edit tx)
  tx.broken_rule is none
}

test "only a coordinator sets someone else's name" {
  expect is_allowed(each("ann", "cora"), db => db.names.put("ann", "Ann"))
  expect not is_allowed("bo", db => db.names.put("ann", "Ann"))
}

test "no new or changed name has a line break or a link" {
  var before = sample_state()
  before.names.put("ann", "www.ann.example")
  id = each("ann", "bo")
  expect not is_allowed_from(before, "cora", db => db.names.put(id, "www.bo.example"))
  expect is_allowed_from(before, "cora", db => db.names.put(id, "www.ann.example")) == (id == "ann")
  expect is_allowed_from(before, "cora", db => db.names.put(id, "Ann"))
}

test "a learner keeps their name until their introduction is answered" {
  var before = sample_state()
  (id, stage) = (each("ann", "bo", "cy"), each(Stage.all))
  put_pairing(edit before, "bo", stage)
  before.names.put(id, "Mal")
  user_id = each(id, "cora")
  expect is_allowed_from(before, user_id, db => db.names.put(id, "Mal"))
  expect is_allowed_from(before, user_id, db => db.names.put(id, "mal"))
    == (id != "bo" or stage is not :waiting)
}

test "only a coordinator changes the languages" {
  expect is_allowed("cora", db => db.languages.put("manx", Language { name: "Manx" }))
  expect not is_allowed("ann", db => db.languages.put("manx", Language { name: "Manx" }))
}

test "only a coordinator says who is fluent" {
  expect is_allowed("cora", db => db.speakers.put(("bo", "manx"), :confirmed))
  expect is_allowed("bo", db => db.speakers.put(("bo", "manx"), :claimed))
  expect not is_allowed("bo", db => db.speakers.put(("bo", "manx"), :confirmed))
  expect not is_allowed("ann", db => db.speakers.put(("bo", "manx"), :claimed))
  expect not is_allowed("ann", db => db.speakers.put(("ann", "manx"), :claimed))
}

test "nobody who has left or died is confirmed as a speaker" {
  var before = sample_state()
  before.departures.put("di", each(Departure.left, :died))
  expect not is_allowed_from(before, "cora", db => db.speakers.put(("di", "manx"), :confirmed))
}

test "only a coordinator edits a subject, though a speaker may add one" {
  expect is_allowed(each("ann", "cora"), db => db.subjects.put("new", subject("manx", "Boats")))
  expect not is_allowed("bo", db => db.subjects.put("new", subject("manx", "Boats")))
  expect not is_allowed("ann", db => db.subjects.put("new", subject("norn", "Boats")))
  expect not is_allowed("ann", db => db.subjects.put("fishing", subject("manx", "Boats")))
  expect not is_allowed("ann", db => db.subjects.remove("fishing"))
}

test "a speaker doesn't take a language past its limit on subjects" {
  var before = sample_state()
  (count, user_id) = (each(999, 1_000), each("ann", "cora"))
  before.subjects.put("other", subject("norn", "Fishing"))
  for number in 3..count {
    before.subjects.put("{number}", subject("manx", records.Title.of("{number}") else never))
  }

  expect is_allowed_from(before, user_id, db => db.subjects.put("new", subject("manx", "Boats")))
    == (count < 1_000 or user_id == "cora")
}

test "no language, or subject in one language, is given another's name" {
  var before = sample_state()
  before.languages.put("manx", Language { name: "Manx" })
  expect not is_allowed_from(before, "cora", db => db.languages.put("new", Language {
    name: "MANX",
  }))

  id = each("new", "songs")
  expect not is_allowed("cora", db => db.subjects.put(id, subject("manx", "fishing ")))
  expect is_allowed("cora", db => db.subjects.put(id, subject("norn", "Fishing")))

  // Two that were saved with one name can still be edited, and told apart.
  before.subjects.put("twin", subject("manx", "Fishing"))
  renamed = subject("manx", each("FISHING", "Nets"))
  expect is_allowed_from(before, "cora", db => db.subjects.put("twin", renamed))
}

test "a subject that anyone has offered stays, in its own language" {
  id = each("fishing", "weaving", "songs")
  saved = sample_state().subjects.get(id) else never
  renamed = Subject { ..saved, title: "Boats", former_titles: [saved.title] }
  moved = Subject { ..renamed, language_id: "norn" }
  expect is_allowed("cora", db => db.subjects.put(id, renamed))
  expect is_allowed("cora", db => db.subjects.put(id, moved)) == (id == "songs")
  expect is_allowed("cora", db => db.subjects.remove(id)) == (id == "songs")
}

test "an offer is paused or withdrawn, and never removed" {
  expect not is_allowed("ann", db => db.offers.remove(("fishing", "ann")))
}

test "a withdrawn subject stays withdrawn" {
  user_id = each("ann", "cora")
  expect not is_allowed(user_id, db => db.offers.put(("weaving", "ann"), each(Offer.open, :paused)))
  expect not is_allowed(user_id, db => db.offers.remove(("weaving", "ann")))
}

test "a subject that anyone has withdrawn keeps its names from other subjects" {
  renamed = Subject { ..subject("manx", "Looms"), former_titles: ["Weaving"] }
  expect is_allowed("cora", db => db.subjects.put("weaving", renamed))
  expect not is_allowed("cora", db => db.subjects.put("weaving", subject("manx", "Looms")))

  var before = sample_state()
  before.subjects.put("weaving", renamed)
  id = each("weaving", "fishing", "new")
  expect not is_allowed_from(before, "cora", db => db.subjects.put(id, subject("manx", "Weaving")))
}

test "a subject never gives up a name that it keeps from the others" {
  var before = sample_state()
  saved = Subject { ..subject("manx", "Songs"), former_titles: ["Hymns"] }
  before.subjects.put("songs", saved)
  title: records.Title = each("Hymns", "Airs")
  expect is_allowed_from(before, "cora", db => db.subjects.put("songs", Subject { ..saved, title }))
  expect not is_allowed_from(before, "cora", db => db.subjects.put("songs", subject("manx", title)))
}

test "only you choose what you teach, from the subjects that you're trusted with" {
  expect is_allowed("ann", db => db.offers.put(("songs", "ann"), :open))
  expect is_allowed("ann", db => db.offers.put(("fishing", "ann"), :paused))
  expect not is_allowed("bo", db => db.offers.put(("songs", "bo"), :open))
  expect not is_allowed("cora", db => db.offers.put((each("songs", "fishing"), "ann"), :paused))
}

test "only you say how many learners you can take" {
  expect is_allowed("ann", db => db.capacities.put("ann", 5))
  expect not is_allowed(each("bo", "cora"), db => db.capacities.put("ann", 5))
}

test "only you say how many subjects you can study at once" {
  expect is_allowed("bo", db => db.study_limits.put("bo", 5))
  expect not is_allowed(each("ann", "cora"), db => db.study_limits.put("bo", 5))
}

test "only you tick your interests" {
  expect is_allowed("bo", db => db.interests.put(("songs", "bo"), Moment.epoch()))
  expect not is_allowed(
    each("ann", "cora"),
    db => db.interests.put(("songs", "bo"), Moment.epoch()),
  )
}

fn with_free_place() -> State {
  var db = sample_state()
  db.capacities.put("ann", 3)
  db
}

test "only a coordinator introduces a pair, and only if both have asked for it" {
  before = with_free_place()
  expect is_allowed_from(before, "cora", db => put_pairing(edit db, "di", :waiting))
  expect not is_allowed_from(before, each("ann", "di"), db => put_pairing(edit db, "di", :waiting))
  expect not is_allowed_from(
    before,
    "cora",
    db => put_pairing(edit db, each("ann", "ed"), :waiting),
  )
  expect not is_allowed_from(before, "cora", db => put_pairing(edit db, "di", :waiting, "weaving"))
}

test "nobody is introduced for a subject that's paused" {
  var before = with_free_place()
  before.offers.put(("fishing", "ann"), :paused)
  expect not is_allowed_from(before, "cora", db => put_pairing(edit db, "di", :waiting))
}

// Every other rule lets these through when the speaker is a coordinator too.
test "a pairing begins unanswered, and keeps its own two people" {
  var before = with_free_place()
  before.offers.put(("fishing", "cora"), :open)
  pair = Pair { subject_id: "fishing", speaker_id: "cora", learner_id: "di" }
  (id, stage) = (each("new", "bo"), each(Stage.waiting, :learning, :ready))
  is_saved = is_allowed_from(before, "cora", db => {
    db.pairings.put(id, Pairing { pair, stage, introduced_at: Moment.epoch() })
  })

  expect is_saved == (id == "new" and stage is :waiting)
}

test "nobody is introduced to a speaker who has no place for them" {
  expect not is_allowed("cora", db => put_pairing(edit db, "di", :waiting))
}

test "a place is for one person, and is held only while their pairing is open" {
  var before = sample_state()
  before.offers.put(("songs", "ann"), :open)
  for id in ["cy", "di"] { before.interests.put(("songs", id), Moment.epoch()) }
  (places, stage) = (each(0, 1, 2), each(Stage.waiting, :learning, :ready, :declined))
  before.capacities.put("ann", places)
  put_pairing(edit before, "bo", stage)

  // Cy holds a place already, and Di doesn't.
  learner_id = each("cy", "di")
  pair = Pair { subject_id: "songs", speaker_id: "ann", learner_id }
  is_saved = is_allowed_from(before, "cora", db => {
    db.pairings.put("new", Pairing { pair, stage: :waiting, introduced_at: Moment.epoch() })
  })

  needed = (if stage is :waiting | :learning { 2 } else { 1 })
    + if learner_id == "di" { 1 } else { 0 }
  expect is_saved == (needed <= places)
}

test "no introduction takes a learner past their limit" {
  var before = sample_state()
  (limit, stage, subject_id) = (each(0, 1, 2), each(Stage.all), each("fishing", "songs"))
  put_pairing(edit before, "cy", stage)
  before.study_limits.put("cy", limit)
  before.offers.put((subject_id, "eve"), :open)
  before.interests.put((subject_id, "cy"), Moment.epoch())
  pair = Pair { subject_id, speaker_id: "eve", learner_id: "cy" }
  is_saved = is_allowed_from(before, "cora", db => {
    db.pairings.put("new", Pairing { pair, stage: :waiting, introduced_at: Moment.epoch() })
  })

  expect is_saved
    == if stage is :waiting | :learning { subject_id == "fishing" or limit == 2 } else { limit > 0 }
}

test "only the speaker accepts a learner, declines them or declares them ready" {
  (learner_id, stage) = each(("bo", Stage.learning), ("bo", Stage.declined), ("cy", Stage.ready))
  expect is_allowed("ann", db => put_pairing(edit db, learner_id, stage))
  expect not is_allowed(each("bo", "cy", "cora", ""), db => put_pairing(edit db, learner_id, stage))
}

test "a learner is accepted before they're ready, and a pairing that's over stays over" {
  expect not is_allowed("ann", db => put_pairing(edit db, "bo", :ready))
  expect not is_allowed("ann", db => put_pairing(edit db, "cy", :waiting))
  expect not is_allowed("ann", db => db.pairings.remove("cy"))

  var before = sample_state()
  put_pairing(edit before, "cy", each(Stage.left, :declined, :withdrawn))
  expect not is_allowed_from(
    before,
    "ann",
    db => put_pairing(edit db, "cy", each(Stage.learning, :ready)),
  )
}

// Bo is waiting and Cy is learning. Nobody has left, and fishing hasn't been withdrawn.
test "each move of a pairing is for one person, and no other move is allowed" {
  allowed: [(Text, Text, Stage)] = [
    ("ann", "bo", :learning),
    ("ann", "bo", :declined),
    ("bo", "bo", :left),
    ("cora", "bo", :canceled),
    ("ann", "cy", :ready),
    ("ann", "cy", :stopped),
    ("cy", "cy", :left),
  ]

  for user_id in ["ann", "bo", "cy", "di", "cora", ""] {
    for learner_id in ["bo", "cy"] {
      for stage in Stage.all {
        is_saved = is_allowed(user_id, db => {
          _ = db.pairings.update(learner_id, pairing => {
            pairing.stage = stage
            pairing.ended_at = Moment.epoch()
          })
        })

        expect is_saved == allowed.has((user_id, learner_id, stage))
      }
    }
  }
}

test "a pairing ends in a withdrawal only at its speaker's hand" {
  var before = sample_state()
  before.offers.put(("fishing", "ann"), :withdrawn)
  put_pairing(edit before, "bo", :declined)
  user_id = each("ann", "cy", "cora")
  expect is_allowed_from(before, user_id, db => put_pairing(edit db, "cy", :withdrawn))
    == (user_id == "ann")
}

test "a pairing ends in a departure only if one of its own two has gone" {
  gone_id = each("ann", "cy", "di")
  var before = sample_state()
  before.departures.put(gone_id, :left)
  put_pairing(edit before, "bo", :declined)
  user_id = each("ann", "cy", "cora")
  expect is_allowed_from(before, user_id, db => put_pairing(edit db, "cy", :departed))
    == (user_id == "cora" and gone_id != "di")
}

test "someone who teaches a subject, or once did, isn't introduced as its learner" {
  var before = with_free_place()
  before.offers.put(("fishing", "di"), each(Offer.open, :paused, :withdrawn))
  expect not is_allowed_from(before, "cora", db => put_pairing(edit db, "di", :waiting))
}

test "a speaker gives a subject only to the learner whom they declare ready, and only paused" {
  (learner_id, offer) = (each("cy", "di"), each(Offer.paused, :open))
  is_given = is_allowed("ann", db => {
    put_pairing(edit db, "cy", :ready)
    db.offers.put(("fishing", learner_id), offer)
  })

  expect is_given == (learner_id == "cy" and offer == :paused)
  expect not is_allowed("ann", db => db.offers.put(("fishing", "cy"), :paused))
}

test "only a coordinator records that someone has left or died" {
  expect is_allowed("cora", db => db.departures.put("di", :died))
  expect not is_allowed(each("ann", "di"), db => db.departures.put("di", :died))
}

test "someone who has left or died isn't introduced" {
  var before = with_free_place()
  before.departures.put(each("ann", "di"), each(Departure.left, :died))
  expect not is_allowed_from(before, "cora", db => put_pairing(edit db, "di", :waiting))
}

test "only a coordinator sets a suggestion aside" {
  key: (Text, Text, Text) = ("fishing", "ann", "di")
  expect is_allowed("cora", db => db.set_aside.put(key, Moment.epoch()))
  expect not is_allowed(each("ann", "di"), db => db.set_aside.put(key, Moment.epoch()))
}

test "only you change your profile" {
  row = Private("bo", Profile { about: "Hello" })
  expect is_allowed("bo", db => db.profiles.put("bo", row))
  expect not is_allowed(each("ann", "cora"), db => db.profiles.put("bo", row))
}

fn cut_ties(edit db: State, id: Str) {
  _ = db.pairings.update(id, pairing => { pairing.has_cut_ties = true })
}

test "only one of a pair cuts their ties, and that leaves nothing open or shared between them" {
  var before = sample_state()
  put_pairing(edit before, "cy", :ready)
  (speaker_id, learner_id) = each(("ann", "cy"), ("cy", "ann"))
  (stage, user_id) = (each(Stage.all), each("ann", "cy", "bo", "cora"))
  pair = Pair { subject_id: "songs", speaker_id, learner_id }
  before.pairings.put("other", Pairing { pair, stage, introduced_at: Moment.epoch() })
  is_in_pair = user_id == "ann" or user_id == "cy"
  expect is_allowed_from(before, user_id, db => cut_ties(edit db, "cy"))
    == (is_in_pair and stage is not :waiting | :learning | :ready)

  if stage is :ready {
    expect is_in_pair == is_allowed_from(before, user_id, db => {
      for id in ["cy", "other"] { cut_ties(edit db, id) }
    })
  }
}

test "cutting ties changes nothing else in a pairing, and isn't undone" {
  var before = sample_state()
  put_pairing(edit before, "cy", :ready)
  expect not is_allowed_from(before, "ann", db => {
    cut_ties(edit db, "cy")
    _ = db.pairings.update("cy", pairing => { pairing.ended_at = Moment.epoch() })
  })

  cut_ties(edit before, "cy")
  user_id = each("ann", "cy", "cora")
  expect not is_allowed_from(before, user_id, db => put_pairing(edit db, "cy", each(Stage.all)))
}

test "only a pair write in their notebook, and each changes only their own notes" {
  note = Note { phrase: "Skeddan", text: "Herring", written_at: Moment.epoch() }
  user_id = each("ann", "cy", "bo", "cora")
  is_in_pair = user_id == "ann" or user_id == "cy"
  expect is_allowed(user_id, db => db.notes.put(("cy", "1"), Private(user_id, note))) == is_in_pair

  expect is_allowed(user_id, db => db.notes.put(("cy", "1"), Private("ann", note)))
    == (user_id == "ann")
  var before = sample_state()
  before.notes.put(("cy", "1"), Private("ann", note))
  expect is_allowed_from(before, user_id, db => db.notes.remove(("cy", "1"))) == (user_id == "ann")
}

test "a note is only written once the speaker has accepted, and not after an early end or cut ties" {
  note = Private("cy", Note { phrase: "Skeddan", text: "Herring", written_at: Moment.epoch() })
  var before = sample_state()
  stage = each(Stage.all)
  put_pairing(edit before, "cy", stage)
  before.notes.put(("cy", "1"), note)
  expect is_allowed_from(before, "cy", db => db.notes.put(("cy", "2"), note))
    == (stage is :learning | :ready)
  expect is_allowed_from(before, "cy", db => db.notes.remove(("cy", "1")))

  put_pairing(edit before, "cy", :ready)
  cut_ties(edit before, "cy")
  expect not is_allowed_from(before, "cy", db => db.notes.put(("cy", "2"), note))
  expect is_allowed_from(before, "cy", db => db.notes.remove(("cy", "1")))
}

test "nobody goes past their limit on notes in a notebook" {
  note = Note { phrase: "Skeddan", text: "Herring", written_at: Moment.epoch() }
  var before = sample_state()
  (count, user_id) = (each(1_999, 2_000, 2_002), each("ann", "cy"))
  for number in 0..count { before.notes.put(("cy", "{number}"), Private("cy", note)) }
  expect is_allowed_from(before, user_id, db => db.notes.put(("cy", "new"), Private(user_id, note)))
    == (count < 2_000 or user_id == "ann")
  expect is_allowed_from(before, "cy", db => db.notes.remove(("cy", "0")))
}

// Ann accepted Cy on the last day of 1969, and it's now the first moment of 1970.
fn with_acceptance(stage: Stage) -> State {
  var db = sample_state()
  put_pairing(edit db, "cy", stage)
  _ = db.pairings.update("cy", pairing => { pairing.accepted_at = Moment.epoch() - 1h })
  db
}

test "only the two in a pairing change its lessons, and only while it's learning" {
  (stage, user_id) = (each(Stage.all), each("ann", "cy", "bo", "cora", ""))
  may_change = stage is :learning and (user_id == "ann" or user_id == "cy")
  var before = with_acceptance(stage)
  key: (Text, Date) = ("cy", day("1970-01-01"))
  expect is_allowed_from(before, user_id, db => db.lessons.put(key, 30)) == may_change
  before.lessons.put(key, 30)
  expect is_allowed_from(before, user_id, db => db.lessons.remove(key)) == may_change
}

test "a lesson is on a day from the acceptance to today, and doesn't replace another" {
  var before = with_acceptance(:learning)
  on = each("1969-12-30", "1969-12-31", "1970-01-01", "1970-01-02")
  key: (Text, Date) = ("cy", day(on))
  expect is_allowed_from(before, "cy", db => db.lessons.put(key, 30))
    == (on == "1969-12-31" or on == "1970-01-01")
  before.time_zone = "Asia/Tokyo"
  expect is_allowed_from(before, "cy", db => db.lessons.put(key, 30)) == (on == "1970-01-01")
  before.lessons.put(key, 30)
  expect not is_allowed_from(before, "cy", db => db.lessons.put(key, 45))
}

test "only a coordinator says that they've told of a death or a leaving, and that's never undone" {
  (stage, user_id) = (each(Stage.all), each("ann", "cy", "cora"))
  var before = sample_state()
  put_pairing(edit before, "cy", stage)
  expect is_allowed_from(before, user_id, db => db.told.put("cy", Moment.epoch()))
    == (stage is :departed and user_id == "cora")
  before.told.put("cy", Moment.epoch())
  expect not is_allowed_from(before, user_id, db => db.told.remove("cy"))
}

test "nobody is paired in a subject that its speaker has withdrawn" {
  stage = each(Stage.learning, :withdrawn)
  is_saved = is_allowed("ann", db => {
    db.offers.put(("fishing", "ann"), :withdrawn)
    put_pairing(edit db, "bo", :withdrawn)
    put_pairing(edit db, "cy", stage)
  })

  expect is_saved == (stage is :withdrawn)
}

test "someone who has left or died has no open pairing" {
  expect not is_allowed("cora", db => db.departures.put(each("ann", "bo", "cy"), :died))
}

test "a start refuses rows in which a pairing should have ended, but is open" {
  var db = sample_state()
  expect rules.open_pairings_can_go_on(db)
  match each("speaker", "learner", "subject") {
    "speaker" => db.departures.put("ann", :died)
    "learner" => db.departures.put("bo", :left)
    else => put_pairing(edit db, "di", :waiting, "weaving")
  }

  expect not rules.open_pairings_can_go_on(db)
}

test "no member changes the archive's calendar" {
  user_id = each("ann", "cora", "")
  expect is_allowed(user_id, db => { db.time_zone = "Pacific/Auckland" }) == (user_id == "")
  expect is_allowed(user_id, db => { db.lessons_began_at = Moment.epoch() }) == (user_id == "")
}

test "the time at which lessons began is only set once" {
  var before = sample_state()
  before.lessons_began_at = Moment.epoch()
  later: Moment? = each(none, some(Moment.epoch() + 1h))
  expect not is_allowed_from(before, "", db => { db.lessons_began_at = later })
}

// Fishing is merged into songs, which Ann has paused and Bo ticked later. Eve has withdrawn
// fishing.
fn before_merge() -> State {
  var db = sample_state()
  db.offers.put(("songs", "ann"), :paused)
  db.offers.put(("fishing", "eve"), :withdrawn)
  db.interests.put(("songs", "bo"), Moment.epoch() + 1h)
  db.set_aside.put(("fishing", "ann", "di"), Moment.epoch())
  db.lessons.put(("cy", day("1970-01-01")), 30)
  note = Note { phrase: "Skeddan", text: "Herring", written_at: Moment.epoch() }
  db.notes.put(("cy", "1"), Private("cy", note))
  db
}

fn merge_by_hand(edit db: State) {
  db.merges.put("fishing", "songs")
  db.subjects.remove("fishing")
  _ = db.subjects.update("songs", it => it.former_titles.push("Fishing"))
  for (id, offer) in [("ann", Offer.open), ("eve", Offer.withdrawn)] {
    db.offers.remove(("fishing", id))
    db.offers.put(("songs", id), offer)
  }

  for id in ["ann", "bo", "cy", "di"] {
    db.interests.remove(("fishing", id))
    db.interests.put(("songs", id), Moment.epoch())
  }

  put_pairing(edit db, "bo", :waiting, "songs")
  put_pairing(edit db, "cy", :learning, "songs")
  db.set_aside.remove(("fishing", "ann", "di"))
  db.set_aside.put(("songs", "ann", "di"), Moment.epoch())
}

test "only a coordinator merges subjects" {
  user_id = each("cora", "ann", "bo", "")
  expect is_allowed_from(before_merge(), user_id, db => merge_by_hand(edit db))
    == (user_id == "cora")
}

type MergeSlip =
  | goes_unrecorded
  | keeps_duplicate
  | frees_duplicates_name
  | changes_description
  | removes_other_subject
  | leaves_offer_behind
  | pauses_open_offer
  | loses_withdrawal
  | makes_up_offer
  | changes_other_subjects_offer
  | leaves_tick_behind
  | keeps_later_tick
  | loses_tick
  | loses_other_subjects_tick
  | leaves_pairing_behind
  | changes_stage
  | makes_up_pairing
  | loses_pairing
  | leaves_set_aside_behind
  | loses_set_aside
  | loses_lesson
  | loses_note
  | changes_places
  | changes_name

test "a merge is made whole, and changes nothing else" {
  slip = each(MergeSlip.all)
  expect not is_allowed_from(before_merge(), "cora", db => {
    merge_by_hand(edit db)
    match slip {
      :goes_unrecorded => db.merges.remove("fishing")
      :keeps_duplicate => db.subjects.put("fishing", subject("manx", "Fishing"))
      :frees_duplicates_name => db.subjects.put("songs", subject("manx", "Songs"))
      :changes_description => _ = db.subjects.update("songs", it => { it.description = "Nets" })
      :removes_other_subject => db.subjects.remove("weaving")
      :leaves_offer_behind => db.offers.put(("fishing", "ann"), :open)
      :pauses_open_offer => db.offers.put(("songs", "ann"), :paused)
      :loses_withdrawal => db.offers.remove(("songs", "eve"))
      :makes_up_offer => db.offers.put(("songs", "di"), :paused)
      :changes_other_subjects_offer => db.offers.put(("weaving", "ann"), :open)
      :leaves_tick_behind => db.interests.put(("fishing", "bo"), Moment.epoch())
      :keeps_later_tick => db.interests.put(("songs", "bo"), Moment.epoch() + 1h)
      :loses_tick => db.interests.remove(("songs", "di"))
      :loses_other_subjects_tick => db.interests.remove(("weaving", "di"))
      :leaves_pairing_behind => put_pairing(edit db, "bo", :waiting)
      :changes_stage => put_pairing(edit db, "bo", :learning, "songs")
      :makes_up_pairing => put_pairing(edit db, "di", :waiting, "songs")
      :loses_pairing => db.pairings.remove("bo")
      :leaves_set_aside_behind => db.set_aside.put(("fishing", "ann", "di"), Moment.epoch())
      :loses_set_aside => db.set_aside.remove(("songs", "ann", "di"))
      :loses_lesson => db.lessons.remove(("cy", day("1970-01-01")))
      :loses_note => db.notes.remove(("cy", "1"))
      :changes_places => db.capacities.put("ann", 5)
      :changes_name => db.names.put("ann", "Ann")
    }
  })
}

test "no merge crosses languages, undoes a withdrawal or makes one" {
  var before = before_merge()
  match each("language", "undoes", "makes") {
    "language" => before.subjects.put("songs", subject("norn", "Songs"))
    "undoes" => before.offers.put(("songs", "ann"), :withdrawn)
    else => before.offers.put(("songs", "eve"), :paused)
  }

  expect not is_allowed_from(before, "cora", db => merge_by_hand(edit db))
}

test "a merge only costs someone a subject if they've left or died, and had withdrawn the other" {
  (moved, own, kept) = (each(Offer.all), each(Offer.all), each(Offer.all))
  is_gone = each(false, true)
  var before = before_merge()
  before.offers.put(("fishing", "eve"), moved)
  before.offers.put(("songs", "eve"), own)
  if is_gone { before.departures.put("eve", :left) }
  is_saved = is_allowed_from(before, "cora", db => {
    merge_by_hand(edit db)
    db.offers.put(("songs", "eve"), kept)
  })

  expect is_saved
    == if moved is :withdrawn or own is :withdrawn {
      kept is :withdrawn and (is_gone or moved == own)
    } else {
      kept == if moved == own { own } else { :open }
    }
}
