// For scenes that start from what an older release saved, and today's rules would refuse.
import server/private_rows { Private }
import server/rules
import server/saved_state
import server/scenarios { run_command, start }
import server/store { Table }
import ../share/places { Place }
import ../share/readings { Reading }
import ./account { signed_in }
import ./helpers { Festival, Rehearsal }
import ./main { play_with }
import ./state {
  Choir, Conductor, Correction, MemberKey, Printing, Revision, Ruling, Song, Tick, TickKey,
}

// The tables from before there were programmes, without their rules.
type OlderState {
  songs: Table<Text, Song> = Table(),
  printings: Table<Text, Printing> = Table(),
  corrections: Table<Text, Correction> = Table(),
  revisions: Table<(Text, Int), Revision> = Table(),
  choirs: Table<Text, Choir> = Table(),
  conductors: Table<MemberKey, Conductor> = Table(),
  ticks: Table<TickKey, Private<Tick>> = Table(),
}

OlderState is store.Tables

OlderState is saved_state.Stored {
  fn rules(_before: OlderState, _after: OlderState, edit _tx: saved_state.Tx) {}
}

// `first` is what the first printing says. The second hasn't been checked. If any `is_ticked`,
// there's also a choir "tartu", which has ticked it in the first printing.
pub data OlderCorrection {
  id: Text,
  place: Place,
  right: Reading,
  first: Reading,
  is_ticked: Bool = false,
}

// The song's id is "koit". The scene begins with `open_older_rehearsal`.
pub fn play(corrections: List<OlderCorrection>, scene: fn()) {
  play_with(_ => {
    save_older_festival(corrections) catch e { panic("{e}") }
    0
  }, autostart: false, scene)
}

fn save_older_festival(corrections: [OlderCorrection]) {
  database = saved_state.Database<OlderState>.new()
  with saved_state.Store = database.open() {
    database.change(rules.no_caller(), (db, tx) => {
      db.songs.insert("koit", Song { title: "Koit", composer: "Mihkel Lüdig" })
      db.printings.insert("first", Printing { name: "First printing", description: "" })
      db.printings.insert("second", Printing { name: "Second printing", description: "" })
      for older in corrections {
        db.corrections.insert(older.id, Correction { place: older.place })
        var ruling = Ruling { reading: older.right, printed: Map<Text, Reading>(), note: "" }
        ruling.printed["first"] = older.first
        db.revisions.insert((older.id, 1), Revision { ruling, author_id: "kai", at: tx.now })
        if older.is_ticked {
          db.choirs.put("tartu", Choir { name: "Tartu", printing_id: "first" })
          db.conductors.put(("tartu", "bo"), Conductor { since: tx.now })
          tick = Tick { revision: 1, pencil: older.right, conductor_id: "bo", at: tx.now }
          db.ticks.insert(("tartu", "first", older.id, "1"), Private("tartu", tick))
        }
      }
    })

    database.close()
  }
}

pub fn open_older_rehearsal() -> Rehearsal {
  expect run_command("DATA=data", program: "older release").exit_code == 0
  start([])
  Festival { committee: signed_in("admin"), first: "first", second: "second" }.open_elva()
}
