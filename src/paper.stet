// What a choir's books have at a place, according to the saved rows. The claims about lists and
// counts are stated in these terms, and none of this is built.
import ./pencil { current_reading, reads, Verdict }
import ./state { Books, State }

// The books that a choir sings a song from. It's none if the choir doesn't sing that song.
pub spec fn books_of(db: State, choir_id: Str, song_id: Str) -> Books? {
  main = try db.choirs.row(choir_id)?.printing_id
  if db.songs.row(song_id) is none { return none }
  if db.chosen(choir_id, song_id) is some(choice) {
    return Books { choir_id, printing_id: try choice.printing_id }
  }

  if db.omissions.row((main, song_id)) is none {
    Books { choir_id, printing_id: main }
  } else {
    none
  }
}

// What the committee says now about the books' printing.
pub spec fn verdict(db: State, books: Books, correction_id: Str) -> Verdict? {
  db.last_revision(correction_id)?.1.ruling.verdict(books.printing_id)
}

pub spec fn mark(db: State, books: Books, correction_id: Str) -> Text? {
  db.ticked(books, correction_id)?.pencil
}

// Whether the books are known to differ from the current reading, counting their pencil mark.
pub spec fn differs(db: State, books: Books, correction_id: Str) -> Bool {
  current = verdict(db, books, correction_id) else return false
  has = reads(current.printed, mark(db, books, correction_id))
  has is not none and has != current_reading(current)
}

pub spec fn needs_erasing(db: State, books: Books, correction_id: Str) -> Bool {
  differs(db, books, correction_id) and mark(db, books, correction_id) is not none
}

// Whether the correction is in force, and the books have its right reading in pencil.
pub spec fn has_needed_mark(db: State, books: Books, correction_id: Str) -> Bool {
  right = verdict(db, books, correction_id)?.right else return false
  mark(db, books, correction_id) == right
}

// Whether the correction is in force, and nobody knows what the books have there.
pub spec fn is_unknown(db: State, books: Books, correction_id: Str) -> Bool {
  current = verdict(db, books, correction_id) else return false
  current.right is not none and reads(current.printed, mark(db, books, correction_id)) is none
}
