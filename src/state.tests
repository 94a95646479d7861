// These tests break each rule in `State.rules` on purpose. The mutations never do, so nothing else
// would notice if a rule were weakened or removed.

const song = Song { title: "Koit", composer: "Mihkel Lüdig" }

fn sample_state() -> State {
  var sample = State {}
  sample.songs.insert("koit", song)
  sample
}

// Whether the rules let someone make this edit to the sample. Kai is on the committee.
fn is_allowed(user_id: Str, make_edit: fn(edit State)) -> Bool {
  role = if user_id == "kai" { Role.committee } else { Role.conductor }
  before = sample_state()
  var after = copy before, tx = saved_state.fake_tx(user_id, Moment.epoch(), role.rank())
  make_edit(edit after)
  saved_state.run_rules(before, after, edit tx)
  tx.broken_rule is none
}

test "only the committee can set someone else's name" {
  expect is_allowed(each("ann", "kai"), db => db.names.put("ann", "Ann"))
  expect not is_allowed("bo", db => db.names.put("ann", "Ann"))
}

test "only the committee changes the repertoire" {
  user = each("kai", "ann")
  other_song = Song { ..song, title: "Tuljak" }
  expect is_allowed(user, db => db.songs.put(each("koit", "new"), other_song)) == (user == "kai")
  expect is_allowed(user, db => db.songs.remove("koit")) == (user == "kai")
  printing = Printing { name: "Third", description: "" }
  expect is_allowed(user, db => db.printings.put("third", printing)) == (user == "kai")
}
