// A store may hold readings such as "F#", which no form accepts. They stay as they were saved.
import calls { Seen }
import test_tabs { css }
import server/rules
import server/saved_state
import server/scenarios { run_command, start }
import server/store { Table }
import ../share/readings { Reading }
import ./account { joined, signed_in }
import ./helpers { Festival, Rehearsal, add_choir, place_in }
import ./main { play_with }
import ./state { Correction, Printing, Revision, Ruling, Song }
import ./checking
import ./corrections
import ./rulings

with scenarios, test_tabs

// The repertoire's tables without their rules, as an older release had them.
type OlderState {
  songs: Table<Text, Song> = Table(),
  printings: Table<Text, Printing> = Table(),
  corrections: Table<Text, Correction> = Table(),
  revisions: Table<(Text, Int), Revision> = Table(),
}

OlderState is store.Tables

OlderState is saved_state.Stored {
  fn rules(_before: OlderState, _after: OlderState, edit _tx: saved_state.Tx) {}
}

fn play(scene: fn()) {
  play_with(_ => {
    save_older_festival() catch e { panic("{e}") }
    0
  }, autostart: false, scene)
}

// The right reading is "F#", the first printing says F2, and the second hasn't been checked.
fn save_older_festival() {
  database = saved_state.Database<OlderState>.new()
  with saved_state.Store = database.open() {
    database.change(rules.no_caller(), (db, tx) => {
      db.songs.insert("koit", Song { title: "Koit", composer: "Mihkel Lüdig" })
      db.printings.insert("first", Printing { name: "First printing", description: "" })
      db.printings.insert("second", Printing { name: "Second printing", description: "" })
      db.corrections.insert("sharp", Correction { place: place_in("koit", 12) })
      var ruling = Ruling { reading: "F#", printed: Map<Text, Reading>(), note: "" }
      ruling.printed["first"] = "F2"
      db.revisions.insert(("sharp", 1), Revision { ruling, author_id: "kai", at: tx.now })
    })

    database.close()
  }
}

fn open_unclear_rehearsal() -> Rehearsal {
  expect run_command("DATA=data", program: "older release").exit_code == 0
  start([])
  (committee, ann) = (signed_in("admin"), joined("ann"))
  Rehearsal {
    festival: Festival { committee, koit: "koit", tuljak: "", first: "first", second: "second" },
    id: add_choir(ann, "Elva", "first"),
    sharp: "sharp",
    ann,
  }
}

test "a saved correction with an unclear note is listed and ticked as it is, until it's revised" {
  play(() => {
    elva = open_unclear_rehearsal()
    (festival, kai) = (elva.festival, elva.festival.committee)
    list = elva.ann.open_tab("/choirs/{elva.id}")
    expect list.texts(css(".side .reading")) == ["F2", "F#"]
      and list.count(css(".write .staff")) == 0
    list.click("Tick off Koit, m. 12, Alto, pitch")
    kai.send(Server.checking.found(elva.sharp, festival.second, "f1"))
    expect elva.steps().is_empty()

    festival.withdraw(elva.sharp)
    expect elva.steps() == ["erase F#"]
    seen = Seen.of(kai.send(Server.corrections.one(elva.sharp)).version)
    kai.send(Server.rulings.set_withdrawn(seen, false))
    expect elva.steps().is_empty()

    office = kai.open_tab("/corrections/{elva.sharp}")
    office.click("Revise")
    office.type("First printing", "F4")
    office.click("Save the revision")
    expect office.has_text(css(".field-error"), "“F#” doesn't settle")
    office.type("Right reading", "F#4")
    office.click("Save the revision")
    expect elva.steps() == ["erase F#, write F♯4"]
  })
}

test "a printing is found to have a saved unclear reading by the button, but not by typing it" {
  play(() => {
    elva = open_unclear_rehearsal()
    elva.choose_printing(elva.festival.second)
    tab = elva.festival.committee.open_tab("/repertoire/printings/{elva.festival.second}")
    place = "Koit, m. 12, Alto, pitch"
    tab.type("What it says at {place}", "F#")
    tab.click("Save {place}")
    expect tab.has_text(css(".field-error"), "“F#” doesn't settle")

    tab.click("It says that at {place}")
    expect tab.is_visible("Every correction has been checked in this printing.")
    expect elva.steps().is_empty()
  })
}
