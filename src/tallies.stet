// How far a choir has got, in numbers.
import server/backend { User }
import ./access
import ./pencil { Verdict }
import ./revisions { Latest }
import ./state { Books, State, Tick }

// `erasures` counts those of the places that are `left` where a mark has to be erased.
pub data Tally { left: Int = 0, erasures: Int = 0, done: Int = 0, unchecked: Int = 0 }

pub fn of_books(db: State, user: User, books: Books, corrections: [Latest]) -> Tally {
  var tally = Tally {}
  for correction in corrections {
    saved = access.latest_tick(db, user, books, correction.id)
    tally.add(correction.revision.ruling.verdict(books.printing_id), saved?.tick)
  }

  tally
}

pub fn Tally.add(edit self, verdict: Verdict, latest_tick: Tick?) {
  pencil = latest_tick?.pencil
  if verdict.step(pencil) is some(step) {
    @left += 1
    if step.erase is not none { @erasures += 1 }
  } else if latest_tick is not none {
    @done += 1
  }

  if verdict.is_unchecked(pencil) { @unchecked += 1 }
}
