// A store may hold readings such as "F#", which no form accepts. They stay as they were saved.
import calls { Seen }
import test_tabs { css }
import server/backend
import server/http { Request, Response, SignedIn }
import server/saved_state
import server/scenarios { kill, start, start_command, wait }
import server/verbs { Verbs }
import ./helpers { Rehearsal, open_rehearsal }
import ./main { play_with }
import ./revisions
import ./routes
import ./state { database, Ruling }
import ./checking
import ./corrections
import ./rulings

with scenarios, test_tabs

fn play(scene: fn()) {
  play_with(_ => {
    serve_leniently() catch e { panic("{e}") }
    0
  }, scene)
}

// Serves the same store, and does the one thing that no export can.
fn serve_leniently() {
  with saved_state.Store = database.open(state.store_options) {
    http.serve(
      "127.0.0.1",
      scenarios.port,
      routes.config(),
      routes.identify,
      backend.error_response,
      store: database.upkeep(),
      router => router.write("POST /unclear/:id", make_unclear),
    )
  }
}

fn make_unclear(caller: SignedIn<Text>, request: Request, id: Str) -> Response {
  database.write(request, caller, (db, tx) => {
    latest = revisions.latest(db, id) catch e { panic("{e}") }
    revisions.add(edit db, tx, id, Ruling { ..latest.revision.ruling, reading: "F#" })
    http.empty(204)
  })
}

// The right reading is "F#", the first printing says F2, and the second hasn't been checked.
fn open_unclear_rehearsal() -> Rehearsal {
  elva = open_rehearsal()
  elva.festival.revise(elva.sharp, "F2", first: "F2", second: "")
  kill()
  lenient = start_command("", program: "lenient")
  wait(1s)
  expect elva.festival.committee.post("/unclear/{elva.sharp}", "").status() == 204
  lenient.signal(:term)
  expect lenient.wait_for_exit(1m) == 0
  start([])
  elva
}

test "a saved correction with an unclear note is listed and ticked as it is, until it's revised" {
  play(() => {
    elva = open_unclear_rehearsal()
    (festival, kai) = (elva.festival, elva.festival.committee)
    list = elva.ann.open_tab("/choirs/{elva.id}")
    expect list.texts(css(".side .reading")) == ["F2", "F#"]
      and list.count(css(".write .staff")) == 0
    list.click("Tick off Koit, m. 12, Alto, pitch")
    kai.send(Server.checking.found(elva.sharp, festival.second, "f1"))
    expect elva.steps().is_empty()

    festival.withdraw(elva.sharp)
    expect elva.steps() == ["erase F#"]
    seen = Seen.of(kai.send(Server.corrections.one(elva.sharp)).version)
    kai.send(Server.rulings.set_withdrawn(seen, false))
    expect elva.steps().is_empty()

    office = kai.open_tab("/corrections/{elva.sharp}")
    office.click("Revise")
    office.type("First printing", "F4")
    office.click("Save the revision")
    expect office.has_text(css(".field-error"), "“F#” doesn't settle")
    office.type("Right reading", "F#4")
    office.click("Save the revision")
    expect elva.steps() == ["erase F#, write F♯4"]
  })
}

test "a printing is found to have a saved unclear reading by the button, but not by typing it" {
  play(() => {
    elva = open_unclear_rehearsal()
    elva.choose_printing(elva.festival.second)
    tab = elva.festival.committee.open_tab("/repertoire/printings/{elva.festival.second}")
    place = "Koit, m. 12, Alto, pitch"
    tab.type("What it says at {place}", "F#")
    tab.click("Save {place}")
    expect tab.has_text(css(".field-error"), "“F#” doesn't settle")

    tab.click("It says that at {place}")
    expect tab.is_visible("Every correction has been checked in this printing.")
    expect elva.steps().is_empty()
  })
}
