// Reads and adds the revisions of a correction. They're numbered from 1, and the last is in force.
import calls
import server/backend { Tx }
import ../share/places { Place }
import ./state { Revision, Ruling, State }

// A correction as it stands.
pub data Latest { id: Text, place: Place, number: Int, revision: Revision }

// Whether this is a saved correction, with the last of its revisions.
pub spec fn Latest.is_current(self, db: State) -> Bool {
  db.corrections.row(@id)?.place == @place
    and identical(db.last_revision(@id), some((@number, @revision)))
}

pub fn latest(db: State, id: Str) -> Latest {
  claim succeeds == (db.corrections.row(id) is not none)
  claim if succeeds { result.id == id and result.is_current(db) }

  correction = db.corrections.get(id) else fail calls.not_found("There's no such correction.")
  latest_at(db, id, correction.place)
}

pub fn all_latest(db: State) -> List<Latest> {
  claim every correction in result { correction.is_current(db) }
  claim result.map(correction => copy correction.id)
    == db.corrections.entries().map(row => copy row.0)

  db.corrections.all().to_list().map(((id, correction)) => latest_at(db, id, correction.place))
}

// A song's corrections, as a singer meets them.
pub fn in_score_order(db: State, song_id: Str) -> List<Latest> {
  claim is_permutation(result, latest_in(db, song_id))

  latest_in(db, song_id).sorted_by(correction => correction.place.score_order())
}

// A song's corrections, in the order that they were recorded.
pub fn latest_in(db: State, song_id: Str) -> List<Latest> {
  claim every correction in result {
    correction.is_current(db) and correction.place.song_id == song_id
  }

  claim every id: Text {
    if db.corrections.row(id)?.place.song_id == song_id {
      any correction in result { correction.id == id }
    }
  }

  rows = db.corrections.all_with_key(it => it.song, song_id).to_list()
  rows.map(((id, correction)) => latest_at(db, id, correction.place))
}

fn latest_at(db: State, id: Str, place: Place) -> Latest {
  claim result.id == id and result.place == place
  claim identical(db.last_revision(id), some((result.number, result.revision)))

  (number, revision) = db.last_revision(id) else panic("a correction has a revision")
  Latest { id, place, number, revision }
}

// Oldest first.
pub fn all_of(db: State, id: Str) -> List<Revision> { db.revisions.all().under(id).values() }

// The number and the time of the revision since which nothing has changed for this printing.
pub fn first_with_same_verdict(db: State, correction: Latest, printing_id: Str) -> (Int, Moment) {
  proved require correction.is_current(db)
  spec current = correction.revision.ruling.verdict(printing_id)

  // A line shows the current verdict, and a tick records that of the revision which is named here.
  claim db.revisions.row((correction.id, result.0)) is some(named)
    and named.ruling.verdict(printing_id) == current
    and named.at == result.1

  claim every number in result.0..=correction.number {
    db.revisions.row((correction.id, number))?.ruling.verdict(printing_id) == current
  }

  claim db.revisions.row((correction.id, result.0 - 1))?.ruling.verdict(printing_id) != current

  verdict = correction.revision.ruling.verdict(printing_id)
  var number = correction.number, at = correction.revision.at
  while db.revisions.get((correction.id, number - 1)) is some(earlier) {
    if earlier.ruling.verdict(printing_id) != verdict { break }
    (number, at) = (number - 1, earlier.at)
  }

  (number, at)
}

// Saving a form as it was adds nothing to the history.
pub fn add(edit db: State, tx: Tx, id: Str, ruling: Ruling) {
  last = db.last_revision(id)
  if last is some((_, revision)) and revision.ruling == ruling { return }
  number = (last?.0 else 0) + 1
  db.revisions.insert((id, number), Revision { ruling, author_id: tx.user_id, at: tx.now })
}
