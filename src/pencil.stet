// The heart of the app: what a choir has to do at one place in its books.

// What the committee says about one place in one printing.
pub data Verdict {
  right: Text?,    // none if the correction is withdrawn, so that it asks for no mark
  printed: Text?,  // none if nobody has looked it up in this printing
}

// What's left for the singers to do. They erase first.
pub data Step { erase: Text?, write: Text? }

// What singers read at the place: the pencil mark if there is one, and otherwise the print.
pub spec fn reads(printed: Text?, pencil: Text?) -> Text? {
  if pencil is none { printed } else { pencil }
}

// What they should be reading.
pub spec fn current_reading(verdict: Verdict) -> Text? {
  if verdict.right is none { verdict.printed } else { verdict.right }
}

// The pencil mark that a choir has once it has done as this verdict says.
pub fn Verdict.pencil(self) -> Text? {
  claim reads(@printed, result) == current_reading(self)
  claim result is none or result != @printed

  if @right == @printed { none } else { copy @right }
}

// `pencil` is the mark that the choir has now.
pub fn Verdict.step(self, pencil: Text?) -> Step? {
  spec has = reads(@printed, pencil)
  claim (result is not none) == (has is not none and has != current_reading(self))

  // Singers who do as they're told end up with the current reading, and with the mark that a tick
  // records.
  claim if result is some(step) {
    reads(@printed, step.write) == current_reading(self) and step.write == @pencil()
  }

  // They never write over an old mark, look for one that isn't there, copy out the print, or erase
  // something only to write it again.
  claim if result is some(step) {
    step.erase == pencil
      and step.erase != step.write
      and (step.write is none or step.write != @printed)
  }

  is_right = match (pencil, @printed) {
    (some(mark), _) => if @right is none { @printed == mark } else { @right == mark }
    (none, some(print)) => @right is none or @right == print
    (none, none) => return none
  }

  if is_right { none } else { Step { erase: copy pencil, write: @pencil() } }
}

// Whether there's no telling if the choir's books are right here.
pub fn Verdict.is_unchecked(self, pencil: Text?) -> Bool {
  claim result == (@right is not none and reads(@printed, pencil) is none)

  @right is not none and @printed is none and pencil is none
}

// Doing what one verdict says leaves nothing to do for it. If the committee has moved on to another
// by then, the place is listed again exactly when the two disagree.
pub proof fn a_late_tick_hides_nothing(shown: Verdict, current: Verdict) {
  claim shown.step(shown.pencil()) is none
  claim if shown.printed is not none and shown.printed == current.printed {
    (current.step(shown.pencil()) is none) == (current_reading(shown) == current_reading(current))
  }
}
