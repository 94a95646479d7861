// The printings that choirs hold. Everyone may list them, and the committee keeps the list.
import calls { Edit, Seen }
import unicode
import extra/text_order
import server/backend { Staff, Tx, User }
import ../share/typed { Name, Remark }
import ./contents
import ./names
import ./state { State }

// `description` tells a conductor how to recognize it, as by the color of its cover.
pub data PrintingDetails { name: Name, description: Remark }

// `lacks` has the ids of the songs that it doesn't hold.
pub data Printing { key id: Text, details: PrintingDetails, lacks: List<Text> = [] }

pub fn find(db: State, id: Str) -> Printing { shown(db, id, saved_row(db, id)) }

pub fn name_of(db: State, id: Str) -> Text { saved_row(db, id).name }

pub fn check_exists(db: State, id: Str) { _ = saved_row(db, id) }

fn saved_row(db: State, id: Str) -> state.Printing {
  db.printings.get(id) else fail calls.not_found("That printing has been removed.")
}

pub fn by_name(db: State) -> List<Printing> {
  var printings = db.printings.all().map(row => shown(db, row.key(), row.value()))
  text_order.sort_by(edit printings, printing => printing.details.name)
  printings
}

pub fn holding(db: State, song_id: Str) -> List<Printing> {
  by_name(db).filter(printing => db.holds(printing.id, song_id))
}

fn shown(db: State, id: Str, saved: state.Printing) -> Printing {
  Printing {
    id,
    details: PrintingDetails { name: saved.name, description: saved.description },
    lacks: db.omissions.all().under(id).keys().map(key => copy key.1),
  }
}

export query list(_: User, db: State) -> List<Printing> { by_name(db) }

// It holds every song but those that it `lacks`, so also one that its form had yet to show.
export mutation add(
  _: Staff,
  edit db: State,
  edit tx: Tx,
  details: PrintingDetails,
  lacks: List<Text> = [],
) -> Text {
  id = tx.new_id()
  _ = save(edit db, id, details)
  for song_id in lacks {
    invariant contents.keeps_needed_songs(old db, db)

    contents.set(edit db, id, song_id, is_held: false)
  }

  id
}

export mutation update(
  _: Staff,
  edit db: State,
  id: Text,
  change: Edit<PrintingDetails>,
) -> PrintingDetails {
  details = change.over(find(db, id).details)
  save(edit db, id, details)
}

export mutation remove(_: Staff, edit db: State, seen: Seen<Printing>) {
  id = seen.value.id
  seen.check_unchanged(find(db, id))
  if db.needs_printing(id) {
    fail calls.invalid("That printing is in use, so it has to stay.")
  }

  db.printings.remove(id)
  _ = db.omissions.remove_range(:under(id))
}

fn save(edit db: State, id: Str, typed: PrintingDetails) -> PrintingDetails {
  details = PrintingDetails { ..typed, name: names.tidy(typed.name, "name") }
  namesake = db.printings.find(it => it.name, unicode.name_key(details.name))
  if namesake is some((other_id, _)) and other_id != id {
    fail calls.invalid("Another printing has that name.", field: "name")
  }

  db.printings.put(id, state.Printing { name: details.name, description: details.description })
  details
}
