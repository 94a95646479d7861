// Which songs a choir sings, and from which of its books.
import calls { CallError }
import server/backend { User }
import server/private_rows { Private }
import ../share/selections { Selection }
import ./access
import ./contents
import ./paper
import ./printings
import ./roles { Role }
import ./songs { Song }
import ./state { Books, ChoiceKey, State }

fn shown(saved: state.Choice?) -> Selection {
  choice = saved else return :follow_main
  if choice.printing_id is some(id) { :named(id) } else { :not_sung }
}

// `main` is the choir's copies of its main printing. The result is none if it doesn't sing the
// song.
pub fn books_for(db: State, user: User, main: Books, song_id: Str) -> Books? {
  proved require db.choirs.row(main.choir_id)?.printing_id == main.printing_id
  proved require db.songs.row(song_id) is not none
  claim if succeeds { result == paper.books_of(db, main.choir_id, song_id) }

  match shown(access.choice(db, user, main.choir_id, song_id)) {
    :follow_main => if db.holds(main.printing_id, song_id) { copy main } else { none }
    :named(printing_id) => Books { ..main, printing_id }
    :not_sung => none
  }
}

// By song. It has just those that the choir sings.
pub fn books_by_song(db: State, user: User, main: Books) -> Map<Text, Books> {
  proved require db.choirs.row(main.choir_id)?.printing_id == main.printing_id
  claim if succeeds {
    every song_id: Text {
      result.get(song_id) == paper.books_of(db, main.choir_id, song_id)
    }
  }

  var found = Map<Text, Books>()
  song_ids = db.songs.all().keys()
  for done, song_id in song_ids {
    invariant every id: Text {
      found.get(id)
        == if song_ids[..done].has(id) { paper.books_of(db, main.choir_id, id) } else { none }
    }

    if books_for(db, user, main, song_id) is some(books) { found[song_id] = books }
  }

  found
}

// `sung_from` is a printing's id, or none if the choir doesn't sing the song.
pub data Entry { song: Song, choice: Selection, sung_from: Text? }

pub data Programme { choir: Text, main_printing_id: Text, may_choose: Bool, entries: List<Entry> }

export query of_choir(user: User, db: State, choir_id: Text) -> Programme {
  claim if succeeds {
    db.conducts(user.id, choir_id) or user.role >= Role.committee.rank()
  }

  choir = access.choir(db, user, choir_id, :read)
  main = Books { choir_id, printing_id: choir.printing_id }
  entries = songs.by_title(db).map(song => Entry {
    choice: shown(access.choice(db, user, choir_id, song.id)),
    sung_from: books_for(db, user, main, song.id)?.printing_id,
    song,
  })

  Programme {
    choir: choir.name,
    main_printing_id: choir.printing_id,
    may_choose: access.may(db, user, choir_id, :conduct),
    entries,
  }
}

// `seen` is what the conductor took the song's choice to be.
pub data Change { seen: Selection, chosen: Selection }

// `changes` is by song, and has just those that she changed. One `calls.Edit` of the whole
// programme would refuse her for a colleague's change to any other. The page reads a refusal with
// `selections.refusal_in`.
export mutation choose(user: User, edit db: State, choir_id: Text, changes: Map<Text, Change>) {
  // She gets what she chose, and replaces only what she saw.
  claim if succeeds {
    every song_id, change in changes {
      was = shown((old db).chosen(choir_id, song_id))
      shown(db.chosen(choir_id, song_id)) == change.chosen
        and (was == change.seen or was == change.chosen)
    }
  }

  // Nobody's choice for another song is undone.
  claim every key: ChoiceKey {
    (key.0 == choir_id and changes.has(key.1))
      or identical(db.choices.row(key), (old db).choices.row(key))
  }

  _ = access.choir(db, user, choir_id, :conduct)
  var newer = Map<Text, Selection>()
  for song_id, change in changes {
    invariant every key: ChoiceKey {
      identical(db.choices.row(key), (old db).choices.row(key))
        or (key.0 == choir_id and changes.has(key.1) and not _rest.has(key.1) and is_whole(db, key))
    }

    invariant every id, done in changes {
      was = shown((old db).chosen(choir_id, id))
      _rest.has(id)
        or not newer.is_empty()
        or (shown(db.chosen(choir_id, id)) == done.chosen
          and (was == done.seen or was == done.chosen))
    }

    saved = shown(access.choice(db, user, choir_id, song_id))
    if saved == change.chosen { continue }
    if saved == change.seen {
      set(edit db, choir_id, song_id, change.chosen)
    } else {
      newer[song_id] = saved
    }
  }

  if not newer.is_empty() {
    problems = newer.map((song_id, saved) => overtaken(db, song_id, saved))
    fail selections.refusal_as_error(problems, newer)
  }
}

// Whether any choice at this key is the choir's own, for a song, and from a printing that holds it.
spec fn is_whole(db: State, key: ChoiceKey) -> Bool {
  stored = db.choices.row(key) else return true
  if stored.owner != key.0 or not db.songs.has(key.1) { return false }
  printing_id = db.chosen(key.0, key.1)?.printing_id else return true
  db.printings.has(printing_id) and db.holds(printing_id, key.1)
}

fn overtaken(db: State, song_id: Str, saved: Selection) -> CallError {
  deed = match saved {
    :follow_main => "to follow the main printing for"
    :named(printing_id) => "{printings.name_of(db, printing_id)} for"
    :not_sung => "not to sing"
  }

  calls.invalid("Someone else has just chosen {deed} {songs.label(db, song_id)}.", field: song_id)
}

fn set(edit db: State, choir_id: Str, song_id: Str, choice: Selection) {
  songs.check_exists(db, song_id)
  key = (Text(choir_id), Text(song_id))
  match choice {
    :follow_main => db.choices.remove(key)
    :named(printing_id) => {
      contents.check_holds(db, printing_id, song_id, field: song_id)
      db.choices.put(key, Private(choir_id, state.Choice { printing_id }))
    }
    :not_sung => db.choices.put(key, Private(choir_id, state.Choice { printing_id: none }))
  }
}
