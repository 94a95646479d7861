// These tests break each rule in `State.rules` on purpose. The mutations never do, so nothing else
// would notice if a rule were weakened or removed.

const song = Song { title: "Koit", composer: "Mihkel Lüdig" }

fn correction(song_id: Str, measure: Int) -> Correction {
  Correction { place: Place { song_id, measure, voice: :alto, aspect: :pitch, detail: "" } }
}

fn revision(reading: Reading) -> Revision {
  var printed = Map<Text, Reading>()
  printed["first"] = "F4"
  Revision { ruling: Ruling { reading, printed, note: "" }, author_id: "kai", at: Moment.epoch() }
}

const conductor = Conductor { since: Moment.epoch() }

// Ann conducts Elva, which has the first printing.
fn sample_state() -> State {
  var sample = State {}
  sample.songs.insert("koit", song)
  sample.songs.insert("unused", Song { ..song, title: "Unused" })
  sample.corrections.insert("sharp", correction("koit", 12))
  sample.revisions.insert(("sharp", 1), revision("F♯4"))
  for id in ["first", "second"] {
    sample.printings.insert(id, Printing { name: id, description: "" })
  }

  sample.choirs.insert("elva", Choir { name: "Elva", printing_id: "first" })
  sample.conductors.insert(("elva", "ann"), conductor)
  for id in ["bo", "kai"] { ask_to_join(edit sample, id) }
  for id in ["0", "1"] { put_tick(edit sample, id, tick) }
  for id in ["waiting", "answered"] { put_report(edit sample, id, "ann", "F4") }
  put_answer(edit sample, "answered", "ann", "No")
  sample
}

// Whether the rules let someone make this edit to the sample. Kai is on the committee.
fn is_allowed(user_id: Str, make_edit: fn(edit State)) -> Bool {
  is_allowed_in(sample_state(), user_id, make_edit)
}

fn is_allowed_in(before: State, user_id: Str, make_edit: fn(edit State)) -> Bool {
  role = if user_id == "kai" { Role.committee } else { Role.conductor }
  var after = copy before, tx = saved_state.fake_tx(user_id, Moment.epoch(), role.rank())
  make_edit(edit after)
  saved_state.run_rules(before, after, edit tx)
  tx.broken_rule is none
}

test "only the committee can set someone else's name" {
  expect is_allowed(each("ann", "kai"), db => db.names.put("ann", "Ann"))
  expect not is_allowed("bo", db => db.names.put("ann", "Ann"))
}

test "only the committee changes the repertoire" {
  user = each("kai", "ann")
  other_song = Song { ..song, title: "Tuljak" }
  expect is_allowed(user, db => db.songs.put(each("koit", "new"), other_song)) == (user == "kai")
  expect is_allowed(user, db => db.songs.remove("unused")) == (user == "kai")
  printing = Printing { name: "Third", description: "" }
  expect is_allowed(user, db => db.printings.put("third", printing)) == (user == "kai")
}

fn add_correction(edit db: State, song_id: Str) {
  db.corrections.insert("new", correction(song_id, 13))
  db.revisions.insert(("new", 1), revision("G4"))
}

test "only the committee makes corrections" {
  user = each("kai", "ann")
  expect is_allowed(user, db => add_correction(edit db, "koit")) == (user == "kai")
  expect is_allowed(user, db => db.revisions.put(("sharp", 2), revision("G4"))) == (user == "kai")
}

test "a correction never moves, and its past never changes" {
  expect not is_allowed("kai", db => db.corrections.put("sharp", correction("koit", 13)))
  expect not is_allowed("kai", db => db.revisions.put(("sharp", 1), revision("G4")))
  expect not is_allowed("kai", db => db.revisions.remove(("sharp", 1)))
}

test "a revision or an answer is in its author's name" {
  author_id = each("kai", "ann", "")
  change = Revision { ..revision("G4"), author_id }
  expect is_allowed("kai", db => db.revisions.put(("sharp", 2), change)) == (author_id == "kai")
  answer = Private("ann", Answer { correction_id: none, reply: "No", author_id, at: change.at })
  expect is_allowed("kai", db => db.answers.put("waiting", answer)) == (author_id == "kai")
}

fn revision_with(reading: Reading, first: Reading) -> Revision {
  var changed = revision(reading)
  changed.ruling.printed["first"] = first
  changed
}

test "a new reading is saved in its one spelling, in a revision or in a report" {
  typed: Reading = each("G♯4", "G#4", "gis1", "G", "g#2", "G♯4  A4", "a  rest")
  is_tidied = typed == "G♯4"
  for new in [revision_with(typed, first: "F4"), revision_with("G4", first: typed)] {
    expect is_allowed("kai", db => db.revisions.put(("sharp", 2), new)) == is_tidied
  }

  report = opened(some(report_on("koit", "first"))) else panic("it's there")
  for new in [Report { ..report, says: typed }, Report { ..report, should_be: typed }] {
    expect is_allowed("ann", db => db.reports.put("new", Private("ann", new))) == is_tidied
  }
}

test "a new name or detail has nothing that can't be seen" {
  name: Name = each("A b", "A  b", "A\u{a0}b", " A b", "A \u{200b}b")
  place = Place { ..correction("koit", 13).place, detail: name }
  edits = [
    is_allowed("kai", db => db.songs.put("koit", Song { ..song, title: name })),
    is_allowed("kai", db => db.songs.put("koit", Song { ..song, composer: name })),
    is_allowed("kai", db => db.printings.put("new", Printing { name, description: "" })),
    is_allowed("ann", db => db.choirs.put("elva", Choir { name, printing_id: "first" })),
    is_allowed("kai", db => {
      db.corrections.insert("new", Correction { place })
      db.revisions.insert(("new", 1), revision("G4"))
    }),
  ]

  expect edits.all(is_kept => is_kept == (name == "A b"))
}

test "an older unclear reading may stay, and be found in a printing, but isn't made the right one" {
  var before = sample_state()
  before.revisions.put(("sharp", 2), revision_with("F#", first: "F"))
  (right, first, is_kept): (Reading, Reading, Bool) = each(
    ("F#", "F", true),
    ("F#", "F#", true),
    ("G4", "F", true),
    ("F", "F", false),
    ("F#", "G", false),
  )
  new = revision_with(right, first)
  expect is_allowed_in(before, "kai", db => db.revisions.put(("sharp", 3), new)) == is_kept
}

test "a correction keeps its song, and its revisions are numbered from 1" {
  expect not is_allowed("kai", db => add_correction(edit db, "missing"))
  expect not is_allowed("kai", db => db.songs.remove("koit"))
  expect not is_allowed("kai", db => db.corrections.put("new", correction("koit", 13)))
  expect not is_allowed("kai", db => db.revisions.put(("sharp", 3), revision("G4")))
}

test "no place has two corrections, however its detail is typed" {
  (detail, place) = (each("", " ", "beat 3"), correction("koit", 12).place)
  expect is_allowed("kai", db => {
    db.corrections.insert("new", Correction { place: Place { ..place, detail } })
    db.revisions.insert(("new", 1), revision("G4"))
  }) == (detail == "beat 3")
}

fn put_correction(edit db: State, id: Str, place: Place, is_withdrawn: Bool = false) {
  db.corrections.insert(id, Correction { place })
  set_withdrawn(edit db, id, is_withdrawn)
}

fn set_withdrawn(edit db: State, id: Str, is_withdrawn: Bool) {
  var next = revision("G4")
  next.ruling.is_withdrawn = is_withdrawn
  db.revisions.insert((id, (db.last_revision(id)?.0 else 0) + 1), next)
}

test "a correction isn't recorded or reinstated beside a neighbour in force with its detail" {
  alto = correction("koit", 12).place
  everyone = Place { ..alto, voice: :all_voices }
  (place, is_apart) = each(
    (everyone, false),
    (Place { ..alto, voice: :alto_2 }, false),
    (Place { ..alto, voice: :tenor }, true),
    (Place { ..everyone, detail: "beat 3" }, true),
    (Place { ..everyone, aspect: :words }, true),
    (Place { ..everyone, measure: 13 }, true),
    (Place { ..everyone, song_id: "unused" }, true),
  )
  expect is_allowed("kai", db => put_correction(edit db, "new", place)) == is_apart

  var before = sample_state()
  put_correction(edit before, "new", place, is_withdrawn: true)
  expect is_allowed_in(before, "kai", db => set_withdrawn(edit db, "new", false)) == is_apart
  expect is_allowed_in(before, "kai", db => {
    set_withdrawn(edit db, "sharp", true)
    set_withdrawn(edit db, "new", false)
  })

  set_withdrawn(edit before, "sharp", true)
  expect is_allowed_in(before, "kai", db => set_withdrawn(edit db, "new", false))
  expect is_apart == is_allowed_in(before, "kai", db => {
    for id in ["sharp", "new"] { set_withdrawn(edit db, id, false) }
  })
}

test "an older pair that clashes may be revised or withdrawn" {
  var before = sample_state()
  put_correction(edit before, "older", Place { ..correction("koit", 12).place, voice: :all_voices })
  (id, is_withdrawn) = (each("sharp", "older"), each(true, false))
  expect is_allowed_in(before, "kai", db => set_withdrawn(edit db, id, is_withdrawn))
}

test "the last revision is found by its number, and not among those of a similar id" {
  var db = sample_state()
  for number in 2..=10 { db.revisions.insert(("sharp", number), revision("G4")) }
  db.revisions.insert(("sharper", 11), revision("A4"))
  expect db.last_revision("sharp") == (10, revision("G4")) and db.last_revision("shar") is none
}

fn remove_elva(edit db: State) {
  db.choirs.remove("elva")
  db.conductors.remove(("elva", "ann"))
  for id in ["bo", "kai"] { db.join_requests.remove(("elva", id)) }
  for id in ["0", "1"] { db.ticks.remove(("elva", "first", "sharp", id)) }
}

test "only its conductors choose a choir's printing, though the committee may remove the choir" {
  (user, changed) = (each("ann", "bo", "kai"), Choir { name: "Elva", printing_id: "second" })
  expect is_allowed(user, db => db.choirs.put("elva", changed)) == (user == "ann")
  expect is_allowed(user, db => remove_elva(edit db)) == (user != "bo")
}

fn add_choir(edit db: State, conductor_id: Str) {
  db.choirs.put("new", Choir { name: "New", printing_id: "first" })
  db.conductors.put(("new", conductor_id), conductor)
}

test "nobody lets themselves into a choir" {
  user = each("bo", "kai")
  expect is_allowed(user, db => add_choir(edit db, user))
  expect not is_allowed(user, db => add_choir(edit db, "ann"))
  expect not is_allowed(user, db => db.conductors.put(("elva", user), conductor))
}

fn ask_to_join(edit db: State, user_id: Str) {
  db.join_requests.put(("elva", user_id), Private("elva", JoinRequest { email: "" }))
}

test "a choir's conductors or the committee let in those who have asked" {
  user = each("ann", "cy", "kai")
  expect is_allowed(user, db => db.conductors.put(("elva", "bo"), conductor)) == (user != "cy")
  expect not is_allowed(user, db => db.conductors.put(("elva", "di"), conductor))
  expect is_allowed(user, db => db.join_requests.remove(("elva", "bo"))) == (user != "cy")
  expect is_allowed(user, db => ask_to_join(edit db, "cy")) == (user == "cy")
}

test "a choir keeps a printing and a conductor" {
  expect not is_allowed("kai", db => db.printings.remove("first"))
  expect not is_allowed("ann", db => db.conductors.remove(("elva", "ann")))
  expect not is_allowed("ann", db => db.choirs.remove("elva"))
  expect not is_allowed("ann", db => db.choirs.put("elva", Choir { name: "Elva", printing_id: "" }))
}

const tick = Tick { revision: 1, pencil: "F♯4", conductor_id: "ann", at: Moment.epoch() }

fn put_tick(edit db: State, id: Str, new_tick: Tick, owner: Str = "elva") {
  db.ticks.put(("elva", "first", "sharp", id), Private(owner, new_tick))
}

test "conductors tick only for their own choir" {
  user = each("ann", "bo", "kai")
  own_tick = Tick { ..tick, conductor_id: user }
  expect is_allowed(user, db => put_tick(edit db, "2", own_tick)) == (user == "ann")
  expect is_allowed(user, db => db.ticks.remove(("elva", "first", "sharp", "1"))) == (user == "ann")
}

test "a tick records what its revision asked for, and isn't changed afterward" {
  wrong = each(
    Tick { ..tick, pencil: "G4" },
    Tick { ..tick, pencil: none },
    Tick { ..tick, revision: 2 },
    Tick { ..tick, conductor_id: "bo" },
  )
  expect not is_allowed("ann", db => put_tick(edit db, "2", wrong))
  expect not is_allowed("ann", db => put_tick(edit db, "2", tick, owner: "another choir"))
  expect not is_allowed("ann", db => put_tick(edit db, "1", Tick { ..tick, at: tick.at + 1s }))
}

test "a mark is recorded in an unchecked printing only if an earlier revision asked for one" {
  var before = sample_state(), unchecked = revision("G4")
  unchecked.ruling.printed = Map()
  before.revisions.put(("sharp", 2), unchecked)
  printing_id = each("first", "second")
  new = Private("elva", Tick { ..tick, revision: 2, pencil: "G4" })
  expect is_allowed_in(before, "ann", db => db.ticks.put(("elva", printing_id, "sharp", "2"), new))
    == (printing_id == "first")
}

test "only the latest tick at a place is undone, and a new one comes after it" {
  expect not is_allowed("ann", db => db.ticks.remove(("elva", "first", "sharp", "0")))
  expect not is_allowed("ann", db => put_tick(edit db, "01", tick))
}

fn put_report(edit db: State, id: Str, sender_id: Str, says: Reading) {
  (place, at) = (correction("koit", 1).place, Moment.epoch())
  report = Report { place, printing_id: "first", says, should_be: none, comment: "", at }
  db.reports.put(id, Private(sender_id, report))
}

fn put_answer(edit db: State, id: Str, sender_id: Str, reply: Remark) {
  answer = Answer { correction_id: none, reply, author_id: "kai", at: Moment.epoch() }
  db.answers.put(id, Private(sender_id, answer))
}

test "a report is its sender's own words" {
  user = each("ann", "bo", "kai")
  expect is_allowed(user, db => put_report(edit db, "new", "ann", "G4")) == (user == "ann")
  expect is_allowed(user, db => db.reports.remove("waiting")) == (user == "ann")
  expect not is_allowed(user, db => put_report(edit db, "waiting", user, "G4"))
  expect not is_allowed(user, db => db.reports.remove("answered"))
}

fn report_on(song_id: Str, printing_id: Str) -> Private<Report> {
  (place, at) = (correction(song_id, 1).place, Moment.epoch())
  Private("ann", Report { place, printing_id, says: "F4", should_be: none, comment: "", at })
}

test "a report or a tick can't name a song or a printing that isn't there" {
  expect is_allowed("ann", db => db.reports.put("new", report_on("unused", "second")))
  expect not is_allowed("ann", db => db.reports.put("new", report_on("missing", "second")))
  expect not is_allowed("ann", db => db.reports.put("new", report_on("unused", "missing")))

  var before = sample_state(), misprinted = revision("F♯4")
  printing_id = each("second", "missing")
  misprinted.ruling.printed[printing_id] = "F4"
  before.revisions.put(("sharp", 1), misprinted)
  expect is_allowed_in(
    before,
    "ann",
    db => db.ticks.put(("elva", printing_id, "sharp", "2"), Private("elva", tick)),
  ) == (printing_id == "second")
}

type Dependent = nothing_else | a_choir | a_tick | a_report

test "a song or a printing is removed only if nothing needs it" {
  (dependent, removes_song) = (each(Dependent.all), each(true, false))
  var before = sample_state()
  match dependent {
    :nothing_else => {}
    :a_choir => before.choirs.put("elva", Choir { name: "Elva", printing_id: "second" })
    :a_tick => before.ticks.put(("elva", "second", "sharp", "2"), Private("elva", tick))
    :a_report => before.reports.put("new", report_on("unused", "second"))
  }

  is_needed = if removes_song { dependent is :a_report } else { dependent is not :nothing_else }
  expect is_needed != is_allowed_in(before, "kai", db => {
    if removes_song { db.songs.remove("unused") } else { db.printings.remove("second") }
  })
}

fn take_out(edit db: State, printing_id: Str, song_id: Str) {
  db.omissions.put((printing_id, song_id), Omission {})
}

test "only the committee changes what a printing holds" {
  user = each("kai", "ann")
  expect is_allowed(user, db => take_out(edit db, "second", "koit")) == (user == "kai")

  var before = sample_state()
  take_out(edit before, "second", "koit")
  expect is_allowed_in(before, user, db => db.omissions.remove(("second", "koit")))
    == (user == "kai")
}

test "a song stays in a printing that has a tick in it, or a report waiting" {
  var before = sample_state()
  before.ticks.put(("elva", "second", "sharp", "2"), Private("elva", tick))
  expect not is_allowed_in(before, "kai", db => take_out(edit db, "second", "koit"))
  expect is_allowed_in(before, "kai", db => take_out(edit db, "second", "unused"))

  before.reports.put("new", report_on("unused", "second"))
  expect not is_allowed_in(before, "kai", db => take_out(edit db, "second", "unused"))
  put_answer(edit before, "new", "ann", "No")
  expect is_allowed_in(before, "kai", db => take_out(edit db, "second", "unused"))
}

test "where a printing lacks a song, it gets no new report or reading, and loses no reading" {
  var before = sample_state(), unchecked = revision("G4")
  take_out(edit before, "first", "koit")
  expect not is_allowed_in(before, "ann", db => db.reports.put("new", report_on("koit", "first")))
  expect not is_allowed_in(before, "kai", db => add_correction(edit db, "koit"))
  expect is_allowed_in(before, "kai", db => add_correction(edit db, "unused"))

  unchecked.ruling.printed = Map()
  (new, is_kept) =
    each((revision("G4"), true), (revision_with("G4", first: "E4"), false), (unchecked, false))
  expect is_allowed_in(before, "kai", db => db.revisions.put(("sharp", 2), new)) == is_kept
}

test "an omission goes with its printing and its song" {
  expect not is_allowed("kai", db => take_out(edit db, "missing", "koit"))
  expect not is_allowed("kai", db => take_out(edit db, "second", "missing"))

  var before = sample_state()
  take_out(edit before, "second", "unused")
  expect not is_allowed_in(before, "kai", db => db.songs.remove("unused"))
  expect not is_allowed_in(before, "kai", db => db.printings.remove("second"))
}

fn choose(edit db: State, song_id: Str, printing_id: Text?, owner: Str = "elva") {
  db.choices.put(("elva", song_id), Private(owner, Choice { printing_id }))
}

test "only its conductors make a programme's choices, though one goes with its song or its choir" {
  user = each("ann", "bo", "kai")
  expect is_allowed(user, db => choose(edit db, "koit", none)) == (user == "ann")

  var before = sample_state()
  choose(edit before, "unused", "second")
  expect is_allowed_in(before, user, db => choose(edit db, "unused", none)) == (user == "ann")
  expect is_allowed_in(before, user, db => db.choices.remove(("elva", "unused"))) == (user == "ann")
  (removes_song, removes_choice) = (each(true, false), each(true, false))
  expect removes_choice == is_allowed_in(before, "kai", db => {
    if removes_song { db.songs.remove("unused") } else { remove_elva(edit db) }
    if removes_choice { db.choices.remove(("elva", "unused")) }
  })
}

test "a named printing holds its song, and stays" {
  var before = sample_state()
  take_out(edit before, "second", "koit")
  expect not is_allowed_in(before, "ann", db => choose(edit db, "koit", each("second", "missing")))
  expect not is_allowed_in(before, "ann", db => choose(edit db, "missing", none))
  expect not is_allowed_in(
    before,
    "ann",
    db => choose(edit db, "koit", none, owner: "another choir"),
  )
  expect is_allowed_in(before, "ann", db => choose(edit db, "unused", "second"))

  var named = sample_state()
  choose(edit named, "unused", "second")
  expect not is_allowed_in(named, "kai", db => take_out(edit db, "second", "unused"))
  expect not is_allowed_in(named, "kai", db => db.printings.remove("second"))
  expect is_allowed_in(named, "kai", db => take_out(edit db, "second", "koit"))
}

test "changing a programme, or what a printing holds, changes no tick" {
  var before = sample_state()
  before.conductors.put(("elva", "kai"), conductor)
  (edit_number, undoes) = (each(0..3), each(true, false))
  expect undoes != is_allowed_in(before, "kai", db => {
    match edit_number {
      0 => choose(edit db, "koit", none)
      1 => db.choirs.put("elva", Choir { name: "Elva", printing_id: "second" })
      else => take_out(edit db, "second", "koit")
    }

    if undoes { db.ticks.remove(("elva", "first", "sharp", "1")) }
  })
}

test "only the committee answers a report, once, and for its sender" {
  user = each("ann", "kai")
  expect is_allowed(user, db => put_answer(edit db, "waiting", "ann", "No")) == (user == "kai")
  expect not is_allowed(user, db => put_answer(edit db, "answered", "ann", "Yes"))
  expect not is_allowed(user, db => put_answer(edit db, "waiting", "bo", "No"))
  expect not is_allowed(user, db => put_answer(edit db, "missing", "ann", "No"))
}

// The report is of measure 1 in the first printing.
fn answer_with(edit db: State, measure: Int, rulings: [Ruling]) {
  db.corrections.insert("new", correction("koit", measure))
  for i, ruling in rulings {
    db.revisions.insert(("new", i + 1), Revision { ..revision("G4"), ruling })
  }

  answer = Answer { correction_id: "new", reply: "", author_id: "kai", at: Moment.epoch() }
  db.answers.put("waiting", Private("ann", answer))
}

test "an answer's correction has the sender's printing marked at the place that she reported" {
  helpful = revision("G4").ruling
  no_help = each(
    Ruling { ..helpful, is_withdrawn: true },
    Ruling { ..helpful, printed: Map() },
    Ruling { ..helpful, reading: "F4" },
  )
  expect is_allowed("kai", db => answer_with(edit db, 1, [copy no_help, copy helpful]))
  expect not is_allowed("kai", db => answer_with(edit db, 1, [copy helpful, copy no_help]))
  expect not is_allowed("kai", db => answer_with(edit db, 2, [copy helpful]))
}

test "someone who is past the limit on choirs can keep them and tick, but can't add another" {
  var before = sample_state()
  for number in 0..most_choirs {
    before.choirs.put("{number}", Choir { name: "{number}", printing_id: "first" })
    for id in ["ann", "kai"] { before.conductors.put(("{number}", id), conductor) }
  }

  expect is_allowed_in(before, "ann", db => put_tick(edit db, "2", tick))
  user = each("ann", "kai")
  expect is_allowed_in(before, user, db => add_choir(edit db, user)) == (user == "kai")
}
