// A choir's sheet: what's left to do in its books, and what has been ticked off.
import server/backend { User }
import ../share/places { Place }
import ./access { SavedTick }
import ./account
import ./pencil { Step, Verdict }
import ./printings { Printing }
import ./replaced { Replaced }
import ./revisions { Latest }
import ./songs { Song }
import ./state { Books, State }
import ./tallies { Tally }
import ./ticks { Instruction, TickId }

pub data Line {
  instruction: Instruction,
  song: Song,
  place: Place,
  verdict: Verdict,
  step: Step,
  note: Text,
  since: Moment,
  is_revised: Bool = false,  // whether an older list may have said something else
}

// The latest tick at a place. It's outdated if the committee has since asked for something else.
pub data Ticked {
  id: TickId,
  song: Text,
  place: Place,
  pencil: Text?,
  conductor: Text,
  at: Moment,
  is_outdated: Bool,
}

pub data Sheet {
  choir: Text,
  printing: Printing,
  may_tick: Bool,
  lines: List<Line> = [],  // by song, and then in score order
  ticked: List<Ticked> = [],
  replaced: List<Replaced> = [],
  tally: Tally = Tally {},
}

export query of_choir(user: User, db: State, choir_id: Text) -> Sheet {
  choir = access.choir(db, user, choir_id, :read)
  books = Books { choir_id, printing_id: choir.printing_id }
  var sheet = Sheet {
    choir: choir.name,
    printing: printings.find(db, choir.printing_id),
    may_tick: access.may(db, user, choir_id, :conduct),
  }

  for song in songs.by_title(db) {
    for correction in revisions.latest_in(db, song.id) {
      saved = access.latest_tick(db, user, books, correction.id)
      sheet.add(db, books, song, correction, saved)
    }
  }

  sheet
}

fn Sheet.add(
  edit self,
  db: State,
  books: Books,
  song: Song,
  correction: Latest,
  saved: SavedTick?,
) {
  proved require correction.is_current(db)

  @tally.add(correction.revision.ruling.verdict(books.printing_id), saved?.tick)
  older = replaced.at(db, books, song.details.title, correction, saved?.tick)
  line = current_line(db, books, song, correction, saved?.tick.pencil)
  if saved is some(SavedTick { id, tick }) {
    @ticked.push(Ticked {
      id: TickId { books, correction_id: correction.id, id },
      song: song.details.title,
      place: correction.place,
      pencil: tick.pencil,
      conductor: account.name_of(db, tick.conductor_id),
      at: tick.at,
      is_outdated: line is not none,
    })
  }

  if line is some(open) {
    @lines.push(Line { ..open, is_revised: open.step.erase is not none or not older.is_empty() })
  }

  @replaced.append(older)
}

// A line names the revision that first gave its verdict. So it doesn't seem to have changed when
// the committee has only looked at another printing.
fn current_line(db: State, books: Books, song: Song, correction: Latest, pencil: Text?) -> Line? {
  proved require correction.is_current(db)

  verdict = correction.revision.ruling.verdict(books.printing_id)
  step = try verdict.step(pencil)
  (revision, since) = revisions.first_with_same_verdict(db, correction, books.printing_id)
  Line {
    instruction: Instruction { books, correction_id: correction.id, revision },
    song,
    place: correction.place,
    verdict,
    step,
    note: correction.revision.ruling.note,
    since,
  }
}
