// A neighbouring correction may be on the very note that a line says to erase. So that line reminds
// the singers of the marks that they still need.
import server/backend { User }
import ../share/places { Place }
import ./access
import ./paper
import ./state { Books, State }

pub data Reminder { key correction_id: Text, place: Place, mark: Text }

// Whether these are the marks that the books still need next to a place, and none is left out.
pub spec fn are_true(reminders: [Reminder], db: State, books: Books, place: Place) -> Bool {
  are_needed = every reminder in reminders {
    db.corrections.row(reminder.correction_id)?.place == reminder.place
      and reminder.place.is_neighbour_of(place)
      and paper.has_needed_mark(db, books, reminder.correction_id)
      and paper.mark(db, books, reminder.correction_id) == reminder.mark
  }

  are_complete = every id: Text {
    if db.corrections.row(id) is some(correction)
        and correction.place.is_neighbour_of(place)
        and paper.has_needed_mark(db, books, id) {
      any reminder in reminders { reminder.correction_id == id }
    }
  }

  are_needed and are_complete
}

pub fn around(db: State, user: User, books: Books, place: Place) -> List<Reminder> {
  claim if succeeds { are_true(result, db, books, place) }

  var reminders = List<Reminder>()
  neighbours = db.neighbours_in_force(place)
  for done, (id, neighbour) in neighbours {
    invariant every earlier in neighbours[..done] {
      not paper.has_needed_mark(db, books, earlier.0)
        or any it in reminders { it.correction_id == earlier.0 }
    }

    mark = access.latest_tick(db, user, books, id)?.tick.pencil else continue
    if db.last_revision(id)?.1.ruling.reading == mark {
      reminders.push(Reminder { correction_id: id, place: neighbour.place, mark })
    }
  }

  reminders
}
