// How far a choir has got, in numbers.
import server/backend { User }
import ./access
import ./paper
import ./pencil { Verdict }
import ./revisions { Latest }
import ./state { Books, State, Tick }

// `erasures` counts those of the places that are `left` where a mark has to be erased.
pub data Tally { left: Int = 0, erasures: Int = 0, done: Int = 0, unchecked: Int = 0 }

spec fn Tally.counts(self, db: State, books: Books, corrections: [Latest]) -> Bool {
  @left == corrections.count(it => paper.differs(db, books, it.id))
    and @erasures == corrections.count(it => paper.needs_erasing(db, books, it.id))
    and @unchecked == corrections.count(it => paper.is_unknown(db, books, it.id))
}

pub fn of_books(db: State, user: User, books: Books, corrections: [Latest]) -> Tally {
  proved require every correction in corrections { correction.is_current(db) }
  claim if succeeds { result.counts(db, books, corrections) }

  var tally = Tally {}
  for done, correction in corrections {
    invariant tally.counts(db, books, corrections[..done])

    saved = access.latest_tick(db, user, books, correction.id)
    tally.add(correction.revision.ruling.verdict(books.printing_id), saved?.tick)
  }

  tally
}

pub fn Tally.add(edit self, verdict: Verdict, latest_tick: Tick?) {
  pencil = latest_tick?.pencil
  if verdict.step(pencil) is some(step) {
    @left += 1
    if step.erase is not none { @erasures += 1 }
  } else if latest_tick is not none {
    @done += 1
  }

  if verdict.is_unchecked(pencil) { @unchecked += 1 }
}
