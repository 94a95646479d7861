// A choir's sheet: what's left to do in its books, and what has been ticked off.
import server/backend { User }
import ../share/places { Place }
import ./access { SavedTick }
import ./account
import ./paper
import ./pencil { Step, Verdict }
import ./printings
import ./programmes
import ./reminders { Reminder }
import ./replaced { Replaced }
import ./revisions { Latest }
import ./roles { Role }
import ./songs { Song }
import ./state { Books, State }
import ./tallies { Tally }
import ./ticks { Instruction, TickId }

pub data Line {
  instruction: Instruction,
  song: Song,
  printing: Text,  // the name of the one that the choir sings it from
  place: Place,
  verdict: Verdict,
  step: Step,
  note: Text,
  since: Moment,
  is_revised: Bool,      // whether an older list may have said something else
  keep: List<Reminder>,  // the neighbouring marks that have to outlast its erasing
}

// The latest tick at a place. It's outdated if the committee has since asked for something else.
pub data Ticked {
  id: TickId,
  revision: Int,  // the one that it recorded
  song: Text,
  place: Place,
  pencil: Text?,
  conductor: Text,
  at: Moment,
  is_outdated: Bool,
}

pub data Sheet {
  choir: Text,
  main_printing: Text,
  may_tick: Bool,
  sung: List<Song> = [],
  left_out: List<Song> = [],
  lines: List<Line> = [],
  ticked: List<Ticked> = [],
  replaced: List<Replaced> = [],
  tally: Tally = Tally {},
}

// Whether the choir sings the line's song from the books that it names, the line belongs on their
// list, and it says what the latest ruling asks of them.
spec fn Line.is_true(self, db: State, choir_id: Str) -> Bool {
  Instruction { books, correction_id: id, revision } = @instruction
  paper.books_of(db, choir_id, @song.id) == books
    and db.printings.row(books.printing_id)?.name == @printing
    and paper.differs(db, books, id)
    and db.corrections.row(id)?.place == @place
    and @song.id == @place.song_id
    and paper.verdict(db, books, id) == @verdict
    and @verdict.step(paper.mark(db, books, id)) == @step
    and db.revisions.row((id, revision))?.ruling.verdict(books.printing_id) == @verdict
    and @says_what_to_keep(db, books)
}

// Nobody is told to erase without being told of each neighbouring mark that's still needed.
spec fn Line.says_what_to_keep(self, db: State, books: Books) -> Bool {
  if @step.erase is none { @keep.is_empty() } else { reminders.are_true(@keep, db, books, @place) }
}

spec fn Sheet.is_true(self, db: State, choir_id: Str) -> Bool {
  every line in @lines { line.is_true(db, choir_id) }
    and @tally.left == @lines.size
    and @tally.erasures == @lines.count(line => line.step.erase is not none)
    and @tally.unchecked >= 0
}

// Two corrections in a measure may be on one note. So a line that just erases never follows one
// that writes there, and one that erases at all never follows one that just writes.
spec fn Line.may_follow(self, earlier: Line) -> Bool {
  (@song.id, @place.measure) != (earlier.song.id, earlier.place.measure)
    or ((@step.write is not none or earlier.step.write is none)
      and (@step.erase is none or earlier.step.erase is not none))
}

spec fn are_in_working_order(lines: [Line]) -> Bool {
  every later in 0..lines.size {
    every earlier in 0..later { lines[later].may_follow(lines[earlier]) }
  }
}

// Whether the sheet lists this correction if the books differ, and warns if there's no telling.
spec fn Sheet.accounts_for(self, db: State, books: Books, id: Str) -> Bool {
  is_listed = any line in @lines { line.instruction.correction_id == id }
  (is_listed or not paper.differs(db, books, id))
    and (@tally.unchecked > 0 or not paper.is_unknown(db, books, id))
}

export query of_choir(user: User, db: State, choir_id: Text) -> Sheet {
  claim if succeeds {
    db.conducts(user.id, choir_id) or user.role >= Role.committee.rank()
  }

  // Nothing is listed that the books already have, or that's for other songs or other books.
  claim if succeeds { result.is_true(db, choir_id) }

  // Nothing that they lack is left out, in any song that the choir sings.
  claim if succeeds {
    every id: Text {
      if db.corrections.row(id) is some(correction)
          and paper.books_of(db, choir_id, correction.place.song_id) is some(books) {
        result.accounts_for(db, books, id)
      }
    }
  }

  // Singers who work down the page erase before they write.
  claim if succeeds { are_in_working_order(result.lines) }

  // The page tells a choir that it sings nothing by this count.
  claim if succeeds {
    (result.tally.songs > 0) == any id: Text { paper.books_of(db, choir_id, id) is not none }
  }

  // No song goes missing unannounced.
  claim if succeeds {
    every id: Text {
      (db.songs.row(id) is not none and paper.books_of(db, choir_id, id) is none)
        == any song in result.left_out { song.id == id }
    }
  }

  choir = access.choir(db, user, choir_id, :read)
  sung_from = programmes.books_by_song(db, user, Books { choir_id, printing_id: choir.printing_id })
  var sheet = Sheet {
    choir: choir.name,
    main_printing: printings.name_of(db, choir.printing_id),
    may_tick: access.may(db, user, choir_id, :conduct),
  }

  repertoire = songs.by_title(db)
  for done, song in repertoire {
    invariant sheet.is_true(db, choir_id)
    invariant every earlier in repertoire[..done] {
      every id: Text {
        if db.corrections.row(id)?.place.song_id == earlier.id
            and sung_from.get(earlier.id) is some(books) {
          sheet.accounts_for(db, books, id)
        }
      }
    }

    if sung_from.get(song.id) is some(books) { sheet.add_song(db, user, books, song) }
  }

  sheet.lines = erasing_first(sheet.lines, repertoire)
  sheet.sung = repertoire.filter(song => sung_from.has(song.id))
  sheet.left_out = repertoire.filter(song => not sung_from.has(song.id))
  sheet.tally.songs = sung_from.size
  sheet
}

// ## The order
//
// All of a sheet goes by song, in the order of their titles, and then by measure. In a measure:
//
// - "Ticked off" and the older readings have withdrawn corrections first, and then go by voice, by
//   detail and by which was recorded first.
// - The lines are in three groups: those that only erase, those that erase and pencil in, and those
//   that only pencil in. Each group is in the same order as "Ticked off".

// One song's corrections. Withdrawn ones come first, since that's how a correction is moved.
fn in_place_order(corrections: [Latest]) -> List<Latest> {
  corrections.sorted_by(it => {
    (it.place.measure, not it.revision.ruling.is_withdrawn, it.place.score_order())
  })
}

// `lines` are in place order, and each group keeps that, since the sort is stable.
fn erasing_first(lines: [Line], repertoire: [Song]) -> List<Line> {
  proved require every line in lines { line.step.erase != line.step.write }
  claim is_permutation(result, lines)
  claim are_in_working_order(result)

  var positions = Map<Text, Int>()
  for position, song in repertoire { positions[song.id] = position }
  lines.sorted_by(line => (positions[line.song.id], line.place.measure, group_of(line.step)))
}

fn group_of(step: Step) -> Int {
  if step.write is none { 0 } else if step.erase is not none { 1 } else { 2 }
}

// ## Filling it in

fn Sheet.add_song(edit self, db: State, user: User, books: Books, song: Song) {
  proved require @is_true(db, books.choir_id)
    and paper.books_of(db, books.choir_id, song.id) == books
  claim @is_true(db, books.choir_id)
  claim every others: Books {
    every id: Text {
      if (old self).accounts_for(db, others, id) { @accounts_for(db, others, id) }
    }
  }

  claim if succeeds {
    every id: Text {
      if db.corrections.row(id)?.place.song_id == song.id { @accounts_for(db, books, id) }
    }
  }

  corrections = in_place_order(revisions.latest_in(db, song.id))
  for done, correction in corrections {
    invariant every earlier in corrections[..done] { @accounts_for(db, books, earlier.id) }

    @add(db, user, books, song, correction, access.latest_tick(db, user, books, correction.id))
  }
}

fn Sheet.add(
  edit self,
  db: State,
  user: User,
  books: Books,
  song: Song,
  correction: Latest,
  saved: SavedTick?,
) {
  proved require correction.is_current(db) and correction.place.song_id == song.id
  proved require saved?.tick == db.ticked(books, correction.id)
  proved require @is_true(db, books.choir_id)
    and paper.books_of(db, books.choir_id, song.id) == books
  claim @is_true(db, books.choir_id)
  claim every others: Books {
    every id: Text {
      if (old self).accounts_for(db, others, id) { @accounts_for(db, others, id) }
    }
  }

  claim if succeeds { @accounts_for(db, books, correction.id) }

  older = replaced.at(db, books, song.details.title, correction, saved?.tick)
  line = current_line(db, user, books, song, correction, saved?.tick.pencil, older)
  if saved is some(latest) {
    @ticked.push(ticked_row(db, books, song, correction, latest, is_outdated: line is not none))
  }

  if take line is some(open) { @lines.push(open) }
  @replaced.append(older)
  @tally.add(correction.revision.ruling.verdict(books.printing_id), saved?.tick)
}

fn ticked_row(
  db: State,
  books: Books,
  song: Song,
  correction: Latest,
  saved: SavedTick,
  is_outdated: Bool,
) -> Ticked {
  Ticked {
    id: TickId { books, correction_id: correction.id, id: saved.id },
    revision: saved.tick.revision,
    song: song.details.title,
    place: correction.place,
    pencil: saved.tick.pencil,
    conductor: account.name_of(db, saved.tick.conductor_id),
    at: saved.tick.at,
    is_outdated,
  }
}

// A line names the revision that first gave its verdict. So it doesn't seem to have changed when
// the committee has only looked at another printing.
fn current_line(
  db: State,
  user: User,
  books: Books,
  song: Song,
  correction: Latest,
  pencil: Text?,
  older: [Replaced],
) -> Line? {
  proved require correction.is_current(db)

  verdict = correction.revision.ruling.verdict(books.printing_id)
  step = try verdict.step(pencil)
  (revision, since) = revisions.first_with_same_verdict(db, correction, books.printing_id)
  keep = if step.erase is none { [] } else { reminders.around(db, user, books, correction.place) }
  Line {
    instruction: Instruction { books, correction_id: correction.id, revision },
    song,
    printing: printings.name_of(db, books.printing_id),
    place: correction.place,
    verdict,
    step,
    note: correction.revision.ruling.note,
    since,
    is_revised: step.erase is not none or not older.is_empty(),
    keep,
  }
}
