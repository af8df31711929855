// These tests break each rule in `State.rules` on purpose. The mutations never do, so nothing else
// would notice if a rule were weakened or removed.

// Ann is fluent in Manx. She offers fishing, has withdrawn weaving, and hasn't listed songs.
fn sample_state() -> State {
  var db = State {}
  db.speakers.put(("ann", "manx"), :confirmed)
  db.subjects.put("fishing", subject("manx", "Fishing"))
  db.subjects.put("weaving", subject("manx", "Weaving"))
  db.subjects.put("songs", subject("manx", "Songs"))
  db.offers.put(("fishing", "ann"), :open)
  db.offers.put(("weaving", "ann"), :withdrawn)
  db
}

fn subject(language_id: Str, title: records.Title) -> Subject {
  Subject { language_id, title, description: "" }
}

// Cora is a coordinator, and everyone else is a member.
fn is_allowed(user_id: Str, make_edit: fn(edit State)) -> Bool {
  before = sample_state()
  role = if user_id == "cora" { Role.coordinator.rank() } else { 0 }
  var after = copy before, tx = saved_state.fake_tx(user_id, Moment.epoch(), role)
  make_edit(edit after)
  saved_state.run_rules(before, after, edit tx)
  tx.broken_rule is none
}

test "only a coordinator sets someone else's name" {
  expect is_allowed(each("ann", "cora"), db => db.names.put("ann", "Ann"))
  expect not is_allowed("bo", db => db.names.put("ann", "Ann"))
}

test "only a coordinator changes the languages" {
  expect is_allowed("cora", db => db.languages.put("manx", Language { name: "Manx" }))
  expect not is_allowed("ann", db => db.languages.put("manx", Language { name: "Manx" }))
}

test "only a coordinator says who is fluent" {
  expect is_allowed("cora", db => db.speakers.put(("bo", "manx"), :confirmed))
  expect is_allowed("bo", db => db.speakers.put(("bo", "manx"), :claimed))
  expect not is_allowed("bo", db => db.speakers.put(("bo", "manx"), :confirmed))
  expect not is_allowed("ann", db => db.speakers.put(("bo", "manx"), :claimed))
}

test "only a coordinator edits a subject, though a speaker may add one" {
  expect is_allowed(each("ann", "cora"), db => db.subjects.put("new", subject("manx", "Boats")))
  expect not is_allowed("bo", db => db.subjects.put("new", subject("manx", "Boats")))
  expect not is_allowed("ann", db => db.subjects.put("new", subject("norn", "Boats")))
  expect not is_allowed("ann", db => db.subjects.put("fishing", subject("manx", "Boats")))
  expect not is_allowed("ann", db => db.subjects.remove("fishing"))
}

test "a withdrawn subject stays withdrawn" {
  user_id = each("ann", "cora")
  expect not is_allowed(user_id, db => db.offers.put(("weaving", "ann"), each(Offer.open, :paused)))
  expect not is_allowed(user_id, db => db.offers.remove(("weaving", "ann")))
}

test "only you choose what you teach, from the subjects that you're trusted with" {
  expect is_allowed("ann", db => db.offers.put(("songs", "ann"), :open))
  expect is_allowed("ann", db => db.offers.put(("fishing", "ann"), :paused))
  expect not is_allowed("bo", db => db.offers.put(("songs", "bo"), :open))
  expect not is_allowed("cora", db => db.offers.put((each("songs", "fishing"), "ann"), :paused))
}

test "only you say how many learners you can take" {
  expect is_allowed("ann", db => db.capacities.put("ann", 5))
  expect not is_allowed(each("bo", "cora"), db => db.capacities.put("ann", 5))
}

test "only you tick your interests" {
  expect is_allowed("bo", db => db.interests.put(("songs", "bo"), Moment.epoch()))
  expect not is_allowed(
    each("ann", "cora"),
    db => db.interests.put(("songs", "bo"), Moment.epoch()),
  )
}
