// The shared list of corrections, which everyone may read.
import fields
import server/backend { User }
import ../share/places { Place }
import ./history { Entry }
import ./printings { Printing }
import ./revisions { Latest }
import ./rulings { Version, Wording }
import ./songs { Song }
import ./state { Ruling, State }

// A correction is unchecked while its song is in a printing that nobody has looked at.
pub table Status | label: Str {
  in_force       | "In force"
  unchecked      | "Not fully checked"
  withdrawn      | "Withdrawn"
}

pub data Listed {
  id: Text,
  song: Text,
  measure: Int,
  voice: Text,
  subject: Text,
  reading: Text,
  wrong_in: Text,
  status: Status,
  changed: Moment,
}

pub Listed is fields.Fields

// In the order of the songs' titles, and then of the score.
export query list(_: User, db: State) -> List<Listed> {
  songs.by_title(db).flat_map(song => {
    holders = printings.holding(db, song.id)
    revisions.in_score_order(db, song.id).map(latest => listed(song, holders, latest))
  })
}

// What's been recorded in one measure, so that nobody reports or records it a second time.
export query in_measure(_: User, db: State, song_id: Text, measure: Int) -> List<Listed> {
  (song, holders) = (songs.find(db, song_id), printings.holding(db, song_id))
  found = revisions.in_score_order(db, song_id).filter(latest => latest.place.measure == measure)
  found.map(latest => listed(song, holders, latest))
}

// `holders` are the printings that hold the song.
fn listed(song: Song, holders: [Printing], latest: Latest) -> Listed {
  (place, ruling) = (latest.place, latest.revision.ruling)
  wrong = holders.filter(printing => ruling.verdict(printing.id).step(none) is not none)
  Listed {
    id: latest.id,
    song: song.details.title,
    measure: place.measure,
    voice: place.voice.label,
    subject: place.subject(),
    reading: ruling.reading,
    wrong_in: wrong.map(printing => copy printing.details.name).join(", "),
    status: status_of(ruling, holders),
    changed: latest.revision.at,
  }
}

fn status_of(ruling: Ruling, holders: [Printing]) -> Status {
  if ruling.is_withdrawn { return :withdrawn }
  is_checked = holders.all(printing => ruling.printed.has(printing.id))
  if is_checked { :in_force } else { :unchecked }
}

pub data Correction {
  version: Version,
  song: Song,
  place: Place,
  wording: Wording,
  is_withdrawn: Bool,
  printings: List<Printing>,  // those that hold the song
  history: List<Entry>,
}

export query one(_: User, db: State, id: Text) -> Correction {
  Latest { place, number, revision, .. } = revisions.latest(db, id)
  Correction {
    version: Version { correction_id: id, number },
    song: songs.find(db, place.song_id),
    place,
    wording: rulings.wording_of(db, place.song_id, revision.ruling),
    is_withdrawn: revision.ruling.is_withdrawn,
    printings: printings.holding(db, place.song_id),
    history: history.of(db, id),
  }
}
