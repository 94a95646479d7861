// A printout is an old screen too. These are the instructions that a choir may have followed
// without ticking them, and that the committee has since replaced.
import ../share/places { Place }
import ./pencil { Step }
import ./revisions { Latest }
import ./state { Books, State, Tick }
import ./ticks { Instruction }

pub data Replaced { instruction: Instruction, song: Text, place: Place, step: Step, until: Moment }

// Newest first. Whatever came before the choir's latest tick is settled by that tick.
pub fn at(db: State, books: Books, song: Str, correction: Latest, tick: Tick?) -> List<Replaced> {
  // Each row says what the revision that it names asked for, which is what ticking it records.
  claim every row in result {
    row.instruction.books == books
      and row.instruction.correction_id == correction.id
      and db.revisions.row((correction.id, row.instruction.revision)) is some(named)
      and named.ruling.verdict(books.printing_id).step(tick?.pencil) == row.step
  }

  current_step = correction.revision.ruling.verdict(books.printing_id).step(tick?.pencil)
  var found = List<Replaced>(), until = correction.revision.at
  for number in reverse ((tick?.revision else 0) + 1)..correction.number {
    revision = db.revisions.get((correction.id, number)) else panic("revisions have no gaps")
    if revision.ruling.verdict(books.printing_id).step(tick?.pencil) is some(step)
        and step != current_step
        and not found.any(other => other.step == step) {
      instruction = Instruction { books, correction_id: correction.id, revision: number }
      found.push(Replaced { instruction, song, place: correction.place, step, until })
    }

    until = revision.at
  }

  found
}
