import calls { Edit, Seen }
import server/access_test { Customer }
import server/scenarios { TestClient, anonymous }
import server/two_worlds
import ../share/places { Place }
import ./account { joined, signed_in }
import ./corrections
import ./helpers { add_choir, one_change, open_festival, open_rehearsal, place_in }
import ./main { play }
import ./people { invited }
import ./reports { Mistake }
import ./rulings { NewCorrection, PrintedAs, Version, Wording }
import ./printings
import ./ticks { Instruction, SongLines }
import ./songs { Song, SongDetails }
import ./state { Books }
import ./conductors
import ./answers
import ./checking
import ./programmes

with scenarios

// This fails if a conductor can see or change what's another's, or use what's only for the
// committee. It finds each export by itself. What's meant for everyone is listed here.
test "each route keeps conductors apart" {
  set_time_limit(5m)
  access_test.run(play_with_a_correction, set_up_conductor, [
    :shared("/_calls/account/join"),
    :shared("/_calls/reset/*"),
    :shared("/_calls/corrections/*"),
    :shared("/_calls/conductors/directory"),
    :shared_reply("/_calls/conductors/applicant_counts"),  // Anyone may ask to join a choir.
    :shared("/_calls/conductors/ask"),
    :shared("/_calls/conductors/asked"),
    :shared("/_calls/conductors/stop_asking"),
    :shared("/_calls/songs/list"),
    :shared("/_calls/printings/list"),
    :shared_input("/_calls/*", "printing_id"),
    :shared_input("/_calls/*", "correction_id"),
    :shared_input("/_calls/*", "song_id"),
  ])
}

// The test above lets a `:shared` route send anything. These play a scene twice, changing only a
// secret, and fail if any route then sends an outsider something different.
test "only the committee can tell what someone's email address is" {
  set_time_limit(5m)
  two_worlds.run(play_with_a_correction, worlds => {
    (admin, (bo, _)) = (signed_in("admin"), invited("bo"))
    _ = worlds.secretly_either(
      owner: admin,
      outsiders: [bo, anonymous()],
      () => admin.post_call(Server.people.invite("Ann", "ann@example.com", :conductor)),
      () => admin.post_call(Server.people.invite("Ann", "amy@example.com", :conductor)),
    )

    for outsider in [bo, anonymous()] { try_to_answer(outsider, "made up") }
  })
}

test "another conductor can't tell what a choir has ticked" {
  set_time_limit(5m)
  two_worlds.run(play, worlds => {
    (elva, (bo, _)) = (open_rehearsal(), invited("bo"))
    _ = add_choir(bo, "Pärnu", elva.festival.first)
    ticking = Server.ticks.tick(elva.first_line())
    _ = worlds.secretly(
      owner: elva.conductor,
      outsiders: [bo, anonymous()],
      () => elva.conductor.post_call(ticking),
    )
  })
}

test "another conductor can't tell what a choir has chosen to sing" {
  set_time_limit(5m)
  two_worlds.run(play, worlds => {
    (elva, (bo, _)) = (open_rehearsal(), invited("bo"))
    _ = add_choir(bo, "Pärnu", elva.festival.first)
    changes = one_change(elva.festival.koit(), :follow_main, :named(elva.festival.second))
    choosing = Server.programmes.choose(elva.id, changes)
    _ = worlds.secretly(
      owner: elva.conductor,
      outsiders: [bo, anonymous()],
      () => elva.conductor.post_call(choosing),
    )
  })
}

test "another conductor can't tell that a mistake has been reported" {
  set_time_limit(5m)
  two_worlds.run(play, worlds => {
    (festival, ann, (bo, _)) = (open_festival(), joined("ann"), invited("bo"))
    place = place_in(festival.koit(), 1)
    sending = Server.reports.send(Mistake {
      place,
      printing_id: festival.first,
      says: "F4",
      should_be: none,
    })

    _ = worlds.secretly(owner: ann, outsiders: [bo, anonymous()], () => ann.post_call(sending))
  })
}

test "another conductor can't tell that a report has been answered" {
  set_time_limit(5m)
  two_worlds.run(play, worlds => {
    (festival, ann, (bo, _)) = (open_festival(), joined("ann"), invited("bo"))
    (id, sharp) = (festival.report(ann, measure: 12), festival.record_f_sharp())
    _ = worlds.secretly(
      owner: ann,
      outsiders: [bo, anonymous()],
      () => festival.committee.post_call(Server.answers.refer(id, sharp)),
    )

    for outsider in [bo, anonymous()] { try_to_answer(outsider, id) }
  })
}

test "another conductor can't tell who has asked to join a choir" {
  set_time_limit(5m)
  two_worlds.run(play, worlds => {
    (elva, (bo, _), (cy, cy_id)) = (open_rehearsal(), invited("bo"), invited("cy"))
    _ = worlds.secretly(
      owner: elva.conductor,
      outsiders: [bo, anonymous()],
      () => cy.post_call(Server.conductors.ask(elva.id)),
    )

    _ = bo.post_call(Server.conductors.let_in(elva.id, cy_id))
    _ = bo.post_call(Server.conductors.turn_away(elva.id, cy_id))
  })
}

fn try_to_answer(outsider: TestClient, report_id: Str) {
  wording = Wording { reading: "G4", printed: [] }
  new = NewCorrection { place: place_in("made up", 1), wording }
  _ = outsider.post_call(Server.answers.accept(report_id, new))
  _ = outsider.post_call(Server.answers.refer(report_id, "made up"))
}

fn play_with_a_correction(scene: fn()) {
  play(() => {
    _ = open_festival().record_f_sharp()
    scene()
  })
}

// What a lower role may use comes after `except`, so that a route that's added later is refused.
const only_for_admins = """
  /_calls/people/* except /_calls/people/list /_calls/people/invite /_calls/people/withdraw
  /_calls/people/set_disabled
  """

const only_for_the_committee: List<Text> = [
  "/_calls/answers/*",
  "/_calls/checking/*",
  "/_calls/contents/*",
  "/_calls/people/*",
  "/_calls/progress/*",
  "/_calls/rulings/*",
  "/_calls/songs/* except /_calls/songs/list",
  "/_calls/printings/* except /_calls/printings/list",
]

// This is called for each of two conductors, on one server.
fn set_up_conductor(name: Str) -> Customer {
  (user, signed_out, admin) = (joined(name), joined("old-{name}"), signed_in("admin"))
  expect signed_out.post("/_calls/sign_out", "").status() == 204
  ((clerk, _), (leaver, leaver_id)) =
    (invited("clerk-{name}", :committee), invited("left-{name}", :committee))

  // The test may have added more by now, but the oldest ids sort first.
  printing_id = user.send(Server.printings.list()).map(it => copy it.id).sorted()[0]
  correction_id = user.send(Server.corrections.list()).map(it => copy it.id).sorted()[0]
  admin.send(Server.people.invite("new-{name}", "new-{name}@example.com", :conductor))
  change_correction(admin, correction_id)
  set_up_choir(user, name, printing_id, correction_id)
  add_and_remove_song(admin)
  answer_reports(admin, user, name, printing_id, correction_id)
  Customer {
    people: [user],
    staff: [copy admin, copy clerk],  // They may see every conductor's data.
    staff_only: only_for_the_committee,
    refused: [(signed_out, "/_calls/account/my_name"), (clerk, only_for_admins)],
    leavers: [(leaver, admin.new_call(Server.people.set_disabled(leaver_id, true)))],
  }
}

// The test can't make these requests up, so it copies them from here.
fn change_correction(committee: TestClient, id: Str) {
  for is_withdrawn in [true, false] {
    seen = Seen.of(committee.send(Server.corrections.one(id)).version)
    committee.send(Server.rulings.set_withdrawn(seen, is_withdrawn))
  }

  saved = committee.send(Server.corrections.one(id)).wording
  _ = committee.send(Server.rulings.revise(id, Edit.of(saved, Wording { ..saved, note: "A note" })))
}

// An answer has to agree with its report, so the test can't make one up either.
fn answer_reports(
  committee: TestClient,
  sender: TestClient,
  name: Str,
  printing_id: Str,
  correction_id: Str,
) {
  place = Place {
    ..committee.send(Server.corrections.one(correction_id)).place,
    measure: name.size,
  }

  sending = Server.reports.send(Mistake { place, printing_id, says: "F4", should_be: none })
  wording = Wording { reading: "G4", printed: [PrintedAs { printing_id, says: "F4" }] }
  id = committee.send(Server.answers.accept(sender.send(sending), NewCorrection { place, wording }))
  committee.send(Server.answers.refer(sender.send(sending), id))
  committee.send(Server.checking.found(id, printing_id, "F4"))
  committee.send(Server.checking.found_as_shown(id, printing_id, Seen.of("F4")))

  // Corrections are shared, so one that stayed in force would change the other conductor's counts.
  committee.send(
    Server.rulings.set_withdrawn(Seen.of(Version { correction_id: id, number: 1 }), true)
  )
}

fn add_and_remove_song(committee: TestClient) {
  details = SongDetails { title: "Dropped", composer: "Anon" }
  song = Song { id: committee.send(Server.songs.add(details)), details }
  committee.send(Server.songs.remove(Seen.of(song)))
}

// A choir's name is public, so it leaves out the conductor's, which marks what's private to her.
fn set_up_choir(conductor: TestClient, name: Str, printing_id: Str, correction_id: Str) {
  books = Books { choir_id: add_choir(conductor, "Choir {name.size}", printing_id), printing_id }
  ticking = Server.ticks.tick(Seen.of(Instruction { books, correction_id, revision: 1 }))
  conductor.send(Server.ticks.undo(conductor.send(ticking) else panic("it's a new mark")))
  song_id = copy conductor.send(Server.corrections.one(correction_id)).place.song_id
  song = SongLines { books, song_id, revisions: Map.of([correction_id], id => (Text(id), 1)) }
  conductor.send(Server.ticks.undo_song(conductor.send(Server.ticks.tick_song(Seen.of(song)))))
  _ = conductor.send(ticking)

  for helper in ["assistant", "applicant"] {
    joined("{helper}-{name}").send(Server.conductors.ask(books.choir_id))
  }

  assistant = copy conductor.send(Server.conductors.team(books.choir_id)).applicants[0]
  conductor.send(Server.conductors.let_in(books.choir_id, assistant.id))
}
