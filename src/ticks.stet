// Records what a choir's singers have done to their books.
import calls { Seen }
import server/backend { Tx, User }
import server/private_rows { Private }
import ./access
import ./paper
import ./printings
import ./state { Books, State, Tick, TickKey }

// Names what a screen showed. A revision never changes, so the server knows what that was, however
// long ago it was drawn.
pub data Instruction { books: Books, correction_id: Text, revision: Int }

// The lines that a screen showed for one song. `revisions` is by correction.
pub data SongLines { books: Books, song_id: Text, revisions: Map<Text, Int> }

pub data TickId { books: Books, correction_id: Text, id: Text }

fn TickId.key(self) -> TickKey { @books.key(@correction_id, @id) }

// What one press on a song saved. `ids` is by correction.
pub data SongTicks { books: Books, ids: Map<Text, Text> }

spec fn SongTicks.has(self, key: TickKey) -> Bool {
  key.0 == @books.choir_id and key.1 == @books.printing_id and @ids.get(key.2) == key.3
}

// Whether singers who follow this instruction are left with that mark.
spec fn Instruction.leaves(self, db: State, mark: Text?) -> Bool {
  db.revisions.row((@correction_id, @revision)) is some(shown)
    and shown.ruling.verdict(@books.printing_id).pencil() == mark
}

// Whether this is a saved tick for that instruction.
spec fn TickId.records(self, db: State, instruction: Instruction) -> Bool {
  stored = db.ticks.row(@key()) else return false
  saved = stored.read(private_rows.read_as(@books.choir_id)) else return false
  instruction
      == Instruction { books: @books, correction_id: @correction_id, revision: saved.revision }
    and instruction.leaves(db, saved.pencil)
}

// Whether the books have this instruction's mark already.
spec fn Instruction.is_done(self, db: State) -> Bool {
  @leaves(db, paper.mark(db, @books, @correction_id))
}

// Whether the rules let that conductor add this tick.
spec fn is_allowed(
  db: State,
  books: Books,
  correction_id: Str,
  new: Tick,
  conductor_id: Str,
) -> Bool {
  new.conductor_id == conductor_id
    and Instruction { books, correction_id, revision: new.revision }.leaves(db, new.pencil)
    and (new.pencil is none
      or db.has_asked_for_pencil(correction_id, books.printing_id, through: new.revision))
}

// Unlike other decisions, this isn't refused if the correction has changed: the singers have
// already marked what was shown. The result is none if their books had that mark anyway.
export mutation tick(user: User, edit db: State, edit tx: Tx, seen: Seen<Instruction>) -> TickId? {
  // The rules can't see a request, so this ties what's saved to what the screen showed.
  claim if succeeds and result is some(new) {
    new.records(db, seen.value) and db.ticks.differs_only_at((old db).ticks, new.key())
  }

  claim if succeeds and result is none {
    identical(db, old db)
      and seen.value.leaves(db, paper.mark(db, seen.value.books, seen.value.correction_id))
  }

  Instruction { books, correction_id, .. } = seen.value
  check_may_tick(db, user, books)
  new = try new_tick(db, user, tx, seen.value)
  TickId { books, correction_id, id: save(edit db, edit tx, books, correction_id, new) }
}

// Ticks each line as `tick` does, in one change. The result has just the ticks that are new.
export mutation tick_song(
  user: User,
  edit db: State,
  edit tx: Tx,
  seen: Seen<SongLines>,
) -> SongTicks {
  // No line is skipped, and none is ticked if the books had its mark already.
  claim if succeeds {
    every correction_id, revision in seen.value.revisions {
      shown = Instruction { books: seen.value.books, correction_id, revision }
      result.ids.has(correction_id) != shown.is_done(old db)
        and if result.ids.get(correction_id) is some(id) {
          TickId { books: result.books, correction_id, id }.records(db, shown)
        }
    }
  }

  // The result names just the ticks that are new, so undoing those can't take an earlier one.
  claim if succeeds {
    every key: TickKey {
      if result.has(key) {
        (old db).ticks.row(key) is none and seen.value.revisions.has(key.2)
      } else {
        identical(db.ticks.row(key), (old db).ticks.row(key))
      }
    }
  }

  // Nothing changes in another song, another printing or another choir.
  claim identical(db, State { ..old db, ticks: db.ticks })
  claim every key: TickKey {
    identical(db.ticks.row(key), (old db).ticks.row(key))
      or (Books { choir_id: key.0, printing_id: key.1 } == seen.value.books
        and db.corrections.row(key.2)?.place.song_id == seen.value.song_id)
  }

  // The rules are proved from these.
  claim tx.user_id == (old tx).user_id
  claim if succeeds {
    db.conducts(user.id, result.books.choir_id)
      and db.choirs.has(result.books.choir_id)
      and db.printings.has(result.books.printing_id)
      and every key: TickKey {
        not result.has(key)
          or (db.ticks.row(key)?.read(private_rows.read_as(key.0)) is some(new)
            and is_allowed(old db, result.books, key.2, new, tx.user_id))
      }
  }

  books = seen.value.books
  check_may_tick(db, user, books)
  due = new_ticks(db, user, tx, seen.value)
  var ids = Map<Text, Text>()
  for correction_id, new in due {
    invariant identical(db, State { ..old db, ticks: db.ticks }) and tx.user_id == (old tx).user_id
    invariant every id: Text { ids.has(id) == (due.has(id) and not _rest.has(id)) }
    invariant every key: TickKey {
      if SongTicks { books, ids }.has(key) {
        (old db).ticks.row(key) is none
          and db.ticks.row(key)?.read(private_rows.read_as(key.0)) == due.get(key.2)
      } else {
        identical(db.ticks.row(key), (old db).ticks.row(key))
      }
    }

    ids[correction_id] = save(edit db, edit tx, books, correction_id, new)
  }

  SongTicks { books, ids }
}

fn check_may_tick(db: State, user: User, books: Books) {
  _ = access.choir(db, user, books.choir_id, :conduct)
  printings.check_exists(db, books.printing_id)
}

// The ticks that the books lack for those lines, by correction. It fails if any line is refused.
fn new_ticks(db: State, user: User, tx: Tx, lines: SongLines) -> Map<Text, Tick> {
  claim if succeeds {
    every correction_id, revision in lines.revisions {
      result.has(correction_id)
        != Instruction { books: lines.books, correction_id, revision }.is_done(db)
    }
  }

  claim if succeeds {
    every id, new in result {
      lines.revisions.get(id) == new.revision
        and db.corrections.row(id)?.place.song_id == lines.song_id
        and is_allowed(db, lines.books, id, new, tx.user_id)
    }
  }

  SongLines { books, song_id, revisions } = lines
  var due = Map<Text, Tick>()
  for correction_id, revision in revisions {
    invariant every id, shown in revisions {
      due.has(id)
        == (not _rest.has(id)
          and not Instruction { books, correction_id: id, revision: shown }.is_done(db))
    }

    if db.corrections.get(correction_id)?.place.song_id != song_id {
      fail calls.not_found("That song has no such correction.")
    }

    instruction = Instruction { books, correction_id, revision }
    if new_tick(db, user, tx, instruction) is some(new) { due[correction_id] = new }
  }

  due
}

// It's none if the books have that mark already.
fn new_tick(db: State, user: User, tx: Tx, instruction: Instruction) -> Tick? {
  claim if succeeds { (result is none) == instruction.is_done(db) }

  Instruction { books, correction_id, revision } = instruction
  shown = db.revisions.get((correction_id, revision))
    else fail calls.not_found("There's no such correction.")

  pencil = shown.ruling.verdict(books.printing_id).pencil()
  if access.latest_tick(db, user, books, correction_id)?.tick.pencil == pencil { return none }
  if pencil is not none
      and not db.has_asked_for_pencil(correction_id, books.printing_id, through: revision) {
    fail calls.invalid("The committee hasn't asked for a mark there in that printing.")
  }

  Tick { revision, pencil, conductor_id: tx.user_id, at: tx.now }
}

// Returns the tick's id.
fn save(edit db: State, edit tx: Tx, books: Books, correction_id: Str, new: Tick) -> Text {
  id = tx.new_id()
  db.ticks.insert(books.key(correction_id, id), Private(books.choir_id, new))
  id
}

// The books then have whatever they had before that tick.
export mutation undo(user: User, edit db: State, tick_id: TickId) {
  claim db.ticks.differs_only_at((old db).ticks, tick_id.key())
  claim if succeeds { db.ticks.row(tick_id.key()) is none }

  _ = access.choir(db, user, tick_id.books.choir_id, :conduct)
  if not may_undo(db, user, tick_id) {
    fail calls.invalid("That place has been ticked again since, so this tick can't be undone.")
  }

  db.ticks.remove(tick_id.key())
}

// Takes back what `tick_song` saved, in one change.
export mutation undo_song(user: User, edit db: State, saved: SongTicks) {
  // All of those ticks go or none does, each was the latest at its place, and no other goes.
  claim every key: TickKey {
    if succeeds and saved.has(key) {
      db.ticks.row(key) is none
        and ((old db).ticks.row(key) is none or (old db).last_tick(saved.books, key.2)?.0 == key.3)
    } else {
      identical(db.ticks.row(key), (old db).ticks.row(key))
    }
  }

  SongTicks { books, ids } = saved
  _ = access.choir(db, user, books.choir_id, :conduct)
  if not ids.all((correction_id, id) => may_undo(db, user, TickId { books, correction_id, id })) {
    fail calls.invalid(one_is_ticked_again)
  }

  prove every key: TickKey {
    if saved.has(key) and db.ticks.row(key) is not none { db.last_tick(books, key.2)?.0 == key.3 }
  }

  for correction_id, id in ids {
    invariant every key: TickKey {
      if saved.has(key) and not _rest.has(key.2) {
        db.ticks.row(key) is none
      } else {
        identical(db.ticks.row(key), (old db).ticks.row(key))
      }
    }

    db.ticks.remove(books.key(correction_id, id))
  }
}

const one_is_ticked_again =
  "One of those places has been ticked again since, so nothing was undone. "
    + "You can undo each place under “Ticked off”."

// Whether the tick is the latest at its place, or has been undone already.
fn may_undo(db: State, user: User, tick_id: TickId) -> Bool {
  claim if succeeds {
    result
      == (db.ticks.row(tick_id.key()) is none
        or db.last_tick(tick_id.books, tick_id.correction_id)?.0 == tick_id.id)
  }

  TickId { books, correction_id, id } = tick_id
  not db.ticks.has(tick_id.key()) or access.latest_tick(db, user, books, correction_id)?.id == id
}
