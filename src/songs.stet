// The festival's songs. Everyone may list them, and the committee keeps the list.
import calls { Edit, Seen }
import extra/text_order
import server/backend { Staff, Tx, User }
import ../share/typed { Name }
import ./contents
import ./names
import ./state { State }

pub data SongDetails { title: Name, composer: Name }
pub data Song { key id: Text, details: SongDetails }

pub fn find(db: State, id: Str) -> Song {
  shown(id, db.songs.get(id) else fail calls.not_found("That song is no longer in the repertoire."))
}

pub fn check_exists(db: State, id: Str) { _ = find(db, id) }

// For a message. Two songs may share a title.
pub fn label(db: State, id: Str) -> Text {
  SongDetails { title, composer } = find(db, id).details
  "{title} ({composer})"
}

pub fn by_title(db: State) -> List<Song> {
  claim every id: Text {
    (db.songs.row(id) is not none) == any song in result { song.id == id }
  }

  var songs = db.songs.all().map(row => shown(row.key(), row.value()))
  text_order.sort_by(edit songs, song => song.details.title)
  songs
}

fn shown(id: Str, saved: state.Song) -> Song {
  Song { id, details: SongDetails { title: saved.title, composer: saved.composer } }
}

export query list(_: User, db: State) -> List<Song> { by_title(db) }

// Every printing holds it but those that it's `not_in`, so also one that its form had yet to show.
export mutation add(
  _: Staff,
  edit db: State,
  edit tx: Tx,
  details: SongDetails,
  not_in: List<Text> = [],
) -> Text {
  id = tx.new_id()
  _ = save(edit db, id, details)
  for printing_id in not_in {
    invariant contents.keeps_needed_songs(old db, db)

    contents.set(edit db, printing_id, id, is_held: false)
  }

  id
}

export mutation update(
  _: Staff,
  edit db: State,
  id: Text,
  change: Edit<SongDetails>,
) -> SongDetails {
  details = change.over(find(db, id).details)
  save(edit db, id, details)
}

export mutation remove(_: Staff, edit db: State, seen: Seen<Song>) {
  id = seen.value.id
  seen.check_unchanged(find(db, id))
  if db.needs_song(id) {
    fail calls.invalid("That song has corrections or reports, so it has to stay.")
  }

  db.songs.remove(id)
  for key in db.choices.all_with_key(it => it.song, id).keys() { db.choices.remove(key) }
  _ = db.omissions.remove_range_by(it => it.song, :exactly(id))
}

fn save(edit db: State, id: Str, typed: SongDetails) -> SongDetails {
  song = state.Song {
    title: names.tidy(typed.title, "title"),
    composer: names.tidy(typed.composer, "composer"),
  }

  if db.songs.find(it => it.identity, song.identity()) is some((other_id, _)) and other_id != id {
    fail calls.invalid("That song is already in the repertoire.", field: "title")
  }

  db.songs.put(id, song)
  shown(id, song).details
}
