// Going through a printing to record what it says, as when one turns up after the corrections.
import calls { Seen }
import server/backend { Staff, Tx }
import ../share/places { Place }
import ../share/readings { Reading }
import ./contents
import ./printings { Printing }
import ./revisions { Latest }
import ./songs
import ./spellings { tidy_reading }
import ./state { State }

pub data Unchecked { key correction_id: Text, song: Text, place: Place, right: Reading }
pub data Checklist { printing: Printing, unchecked: List<Unchecked> }

fn needs_checking(db: State, correction: Latest, printing_id: Str) -> Bool {
  correction.revision.ruling.verdict(printing_id).is_unchecked(pencil: none)
    and db.holds(printing_id, correction.place.song_id)
}

// By printing.
export query counts(_: Staff, db: State) -> Map<Text, Int> {
  corrections = revisions.all_latest(db)
  Map.of(db.printings.all().keys(), id => {
    (copy id, corrections.count(latest => needs_checking(db, latest, id)))
  })
}

export query checklist(_: Staff, db: State, printing_id: Text) -> Checklist {
  var list = Checklist { printing: printings.find(db, printing_id), unchecked: [] }
  for song in songs.by_title(db) {
    for latest in revisions.in_score_order(db, song.id) {
      if not needs_checking(db, latest, printing_id) { continue }
      list.unchecked.push(Unchecked {
        correction_id: latest.id,
        song: song.details.title,
        place: latest.place,
        right: latest.revision.ruling.reading,
      })
    }
  }

  list
}

// This takes what the printing says, and not whether that's right. So it stays true if the right
// reading has changed meanwhile.
export mutation found(
  _: Staff,
  edit db: State,
  edit tx: Tx,
  correction_id: Text,
  printing_id: Text,
  says: Reading,
) {
  latest = revisions.latest(db, correction_id)
  add_finding(edit db, tx, latest, printing_id, tidy_reading(latest.place.aspect, says, "says"))
}

// The printing says what the checklist showed as right. If that's still the right reading, it's
// copied as it's saved. Retyping an unclear one such as "F#" would make the printing seem wrong.
export mutation found_as_shown(
  _: Staff,
  edit db: State,
  edit tx: Tx,
  correction_id: Text,
  printing_id: Text,
  shown: Seen<Reading>,
) {
  (latest, says) = (revisions.latest(db, correction_id), shown.value)
  is_current = says == latest.revision.ruling.reading
  reading = if is_current { copy says } else { tidy_reading(latest.place.aspect, says, "shown") }
  add_finding(edit db, tx, latest, printing_id, reading)
}

fn add_finding(edit db: State, tx: Tx, latest: Latest, printing_id: Str, reading: Reading) {
  contents.check_holds(db, printing_id, latest.place.song_id)
  var ruling = copy latest.revision.ruling
  if ruling.printed.get(printing_id) is some(other) and other != reading {
    fail calls.invalid(
      "Someone else has found “{other}” there. To change that, revise the correction."
    )
  }

  ruling.printed[printing_id] = reading
  revisions.add(edit db, tx, latest.id, ruling)
}
