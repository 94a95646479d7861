// Records what a choir's singers have done to their books.
import calls { Seen }
import server/backend { Tx, User }
import server/private_rows { Private }
import ./access
import ./printings
import ./state { Books, State, Tick }

// Names what a screen showed. A revision never changes, so the server knows what that was, however
// long ago it was drawn.
pub data Instruction { books: Books, correction_id: Text, revision: Int }

pub data TickId { books: Books, correction_id: Text, id: Text }

// Unlike other decisions, this isn't refused if the correction has changed: the singers have
// already marked what was shown. The result is none if their books had that mark anyway.
export mutation tick(user: User, edit db: State, edit tx: Tx, seen: Seen<Instruction>) -> TickId? {
  Instruction { books, correction_id, revision } = seen.value
  _ = access.choir(db, user, books.choir_id, :conduct)
  printings.check_exists(db, books.printing_id)
  shown = db.revisions.get((correction_id, revision))
    else fail calls.not_found("There's no such correction.")

  pencil = shown.ruling.verdict(books.printing_id).pencil()
  if access.latest_tick(db, user, books, correction_id)?.tick.pencil == pencil { return none }

  id = tx.new_id()
  new_tick = Tick { revision, pencil, conductor_id: tx.user_id, at: tx.now }
  db.ticks.insert(books.key(correction_id, id), Private(books.choir_id, new_tick))
  TickId { books, correction_id, id }
}

// The books then have whatever they had before that tick.
export mutation undo(user: User, edit db: State, tick_id: TickId) {
  TickId { books, correction_id, id } = tick_id
  _ = access.choir(db, user, books.choir_id, :conduct)
  key = books.key(correction_id, id)
  if not db.ticks.has(key) { return }
  if access.latest_tick(db, user, books, correction_id)?.id != id {
    fail calls.invalid("That place has been ticked again since, so this tick can't be undone.")
  }

  db.ticks.remove(key)
}
