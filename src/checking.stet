// Going through a printing to record what it says, as when one turns up after the corrections.
import calls
import server/backend { Staff, Tx }
import ../share/places { Place }
import ../share/readings { Reading }
import ./printings { Printing }
import ./revisions { tidy_reading }
import ./songs
import ./state { Ruling, State }

pub data Unchecked { key correction_id: Text, song: Text, place: Place, right: Reading }
pub data Checklist { printing: Printing, unchecked: List<Unchecked> }

fn needs_checking(ruling: Ruling, printing_id: Str) -> Bool {
  ruling.verdict(printing_id).is_unchecked(pencil: none)
}

// By printing.
export query counts(_: Staff, db: State) -> Map<Text, Int> {
  corrections = revisions.all_latest(db)
  Map.of(db.printings.all().keys(), id => {
    (copy id, corrections.count(latest => needs_checking(latest.revision.ruling, id)))
  })
}

export query checklist(_: Staff, db: State, printing_id: Text) -> Checklist {
  var list = Checklist { printing: printings.find(db, printing_id), unchecked: [] }
  for song in songs.by_title(db) {
    for latest in revisions.latest_in(db, song.id) {
      if not needs_checking(latest.revision.ruling, printing_id) { continue }
      list.unchecked.push(Unchecked {
        correction_id: latest.id,
        song: song.details.title,
        place: latest.place,
        right: latest.revision.ruling.reading,
      })
    }
  }

  list
}

// This takes what the printing says, and not whether that's right. So it stays true if the right
// reading has changed meanwhile.
export mutation found(
  _: Staff,
  edit db: State,
  edit tx: Tx,
  correction_id: Text,
  printing_id: Text,
  says: Reading,
) {
  printings.check_exists(db, printing_id)
  latest = revisions.latest(db, correction_id)
  reading = tidy_reading(latest.place.aspect, says, "says")
  var ruling = copy latest.revision.ruling
  if ruling.printed.get(printing_id) is some(other) and other != reading {
    fail calls.invalid(
      "Someone else has found “{other}” there. To change that, revise the correction."
    )
  }

  ruling.printed[printing_id] = reading
  revisions.add(edit db, tx, correction_id, ruling)
}
