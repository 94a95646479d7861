// Records what a choir's singers have done to their books.
import calls { Seen }
import server/backend { Tx, User }
import server/private_rows { Private }
import ./access
import ./paper
import ./printings
import ./state { Books, State, Tick, TickKey }

// Names what a screen showed. A revision never changes, so the server knows what that was, however
// long ago it was drawn.
pub data Instruction { books: Books, correction_id: Text, revision: Int }

// The lines that a screen showed for one song. `revisions` is by correction.
pub data SongLines { books: Books, song_id: Text, revisions: Map<Text, Int> }

pub data TickId { books: Books, correction_id: Text, id: Text }

fn TickId.key(self) -> TickKey { @books.key(@correction_id, @id) }

// What one press on a song saved. `ids` is by correction.
pub data SongTicks { books: Books, ids: Map<Text, Text> }

// Whether singers who follow this instruction are left with that mark.
spec fn Instruction.leaves(self, db: State, mark: Text?) -> Bool {
  db.revisions.row((@correction_id, @revision)) is some(shown)
    and shown.ruling.verdict(@books.printing_id).pencil() == mark
}

// Whether this is a saved tick for that instruction.
spec fn TickId.records(self, db: State, instruction: Instruction) -> Bool {
  stored = db.ticks.row(@key()) else return false
  saved = stored.read(private_rows.read_as(@books.choir_id)) else return false
  instruction
      == Instruction { books: @books, correction_id: @correction_id, revision: saved.revision }
    and instruction.leaves(db, saved.pencil)
}

// Unlike other decisions, this isn't refused if the correction has changed: the singers have
// already marked what was shown. The result is none if their books had that mark anyway.
export mutation tick(user: User, edit db: State, edit tx: Tx, seen: Seen<Instruction>) -> TickId? {
  // The rules can't see a request, so this ties what's saved to what the screen showed.
  claim if succeeds and result is some(new) {
    new.records(db, seen.value) and db.ticks.differs_only_at((old db).ticks, new.key())
  }

  claim if succeeds and result is none {
    identical(db, old db)
      and seen.value.leaves(db, paper.mark(db, seen.value.books, seen.value.correction_id))
  }

  check_may_tick(db, user, seen.value.books)
  record(edit db, edit tx, user, seen.value)
}

// Ticks each line as `tick` does, in one change. The result has just the ticks that are new.
export mutation tick_song(
  user: User,
  edit db: State,
  edit tx: Tx,
  seen: Seen<SongLines>,
) -> SongTicks {
  SongLines { books, song_id, revisions } = seen.value
  check_may_tick(db, user, books)
  var ids = Map<Text, Text>()
  for correction_id, revision in revisions {
    if db.corrections.get(correction_id)?.place.song_id != song_id {
      fail calls.not_found("That song has no such correction.")
    }

    instruction = Instruction { books, correction_id, revision }
    if record(edit db, edit tx, user, instruction) is some(new) { ids[correction_id] = new.id }
  }

  SongTicks { books, ids }
}

fn check_may_tick(db: State, user: User, books: Books) {
  _ = access.choir(db, user, books.choir_id, :conduct)
  printings.check_exists(db, books.printing_id)
}

fn record(edit db: State, edit tx: Tx, user: User, instruction: Instruction) -> TickId? {
  Instruction { books, correction_id, revision } = instruction
  shown = db.revisions.get((correction_id, revision))
    else fail calls.not_found("There's no such correction.")

  pencil = shown.ruling.verdict(books.printing_id).pencil()
  if access.latest_tick(db, user, books, correction_id)?.tick.pencil == pencil { return none }
  if pencil is not none
      and not db.has_asked_for_pencil(correction_id, books.printing_id, through: revision) {
    fail calls.invalid("The committee hasn't asked for a mark there in that printing.")
  }

  id = tx.new_id()
  new_tick = Tick { revision, pencil, conductor_id: tx.user_id, at: tx.now }
  db.ticks.insert(books.key(correction_id, id), Private(books.choir_id, new_tick))
  TickId { books, correction_id, id }
}

// The books then have whatever they had before that tick.
export mutation undo(user: User, edit db: State, tick_id: TickId) {
  claim db.ticks.differs_only_at((old db).ticks, tick_id.key())
  claim if succeeds { db.ticks.row(tick_id.key()) is none }

  _ = access.choir(db, user, tick_id.books.choir_id, :conduct)
  if not may_undo(db, user, tick_id) {
    fail calls.invalid("That place has been ticked again since, so this tick can't be undone.")
  }

  db.ticks.remove(tick_id.key())
}

// Takes back what `tick_song` saved, in one change.
export mutation undo_song(user: User, edit db: State, saved: SongTicks) {
  SongTicks { books, ids } = saved
  _ = access.choir(db, user, books.choir_id, :conduct)
  if not ids.all((correction_id, id) => may_undo(db, user, TickId { books, correction_id, id })) {
    fail calls.invalid(one_is_ticked_again)
  }

  for correction_id, id in ids { db.ticks.remove(books.key(correction_id, id)) }
}

const one_is_ticked_again =
  "One of those places has been ticked again since, so nothing was undone. "
    + "You can undo each place under “Ticked off”."

// Whether the tick is the latest at its place, or has been undone already.
fn may_undo(db: State, user: User, tick_id: TickId) -> Bool {
  TickId { books, correction_id, id } = tick_id
  not db.ticks.has(tick_id.key()) or access.latest_tick(db, user, books, correction_id)?.id == id
}
