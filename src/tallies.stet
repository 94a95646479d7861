// How far a choir has got, in numbers.
import server/backend { User }
import ./access
import ./paper
import ./pencil { Verdict }
import ./programmes
import ./revisions { Latest }
import ./state { Books, State, Tick }

// `erasures` counts those of the places that are `left` where a mark has to be erased.
pub data Tally {
  songs: Int = 0,  // that the choir sings
  left: Int = 0,
  erasures: Int = 0,
  done: Int = 0,
  unchecked: Int = 0,
}

// Each correction counts only if the choir sings its song, and then by the books that it sings
// from.
spec fn Tally.counts(self, db: State, choir_id: Str, corrections: [Latest]) -> Bool {
  @left == corrections.count(it => {
    paper.books_of(db, choir_id, it.place.song_id) is some(books)
      and paper.differs(db, books, it.id)
  })
    and @erasures == corrections.count(it => {
      paper.books_of(db, choir_id, it.place.song_id) is some(books)
        and paper.needs_erasing(db, books, it.id)
    })
    and @unchecked == corrections.count(it => {
      paper.books_of(db, choir_id, it.place.song_id) is some(books)
        and paper.is_unknown(db, books, it.id)
    })
}

pub fn of_choir(db: State, user: User, choir_id: Str, corrections: [Latest]) -> Tally {
  proved require every correction in corrections { correction.is_current(db) }
  claim if succeeds { result.counts(db, choir_id, corrections) }
  claim if succeeds {
    (result.songs > 0) == any song_id: Text { paper.books_of(db, choir_id, song_id) is not none }
  }

  main = Books { choir_id, printing_id: access.choir(db, user, choir_id, :read).printing_id }
  sung = programmes.books_by_song(db, user, main)
  var tally = Tally { songs: sung.size }
  for done, correction in corrections {
    invariant tally.counts(db, choir_id, corrections[..done]) and tally.songs == sung.size

    books = sung.get(correction.place.song_id) else continue
    saved = access.latest_tick(db, user, books, correction.id)
    tally.add(correction.revision.ruling.verdict(books.printing_id), saved?.tick)
  }

  tally
}

pub fn Tally.add(edit self, verdict: Verdict, latest_tick: Tick?) {
  pencil = latest_tick?.pencil
  if verdict.step(pencil) is some(step) {
    @left += 1
    if step.erase is not none { @erasures += 1 }
  } else if latest_tick is not none {
    @done += 1
  }

  if verdict.is_unchecked(pencil) { @unchecked += 1 }
}
