// The choirs, and the main printing of each.
import calls { Edit, Seen }
import unicode
import extra/text_order
import server/backend { Tx, User }
import ../share/typed { Name }
import ./access
import ./names
import ./printings
import ./revisions
import ./state { Conductor, State }
import ./tallies { Tally }

pub data ChoirDetails { name: Name, printing_id: Text }
pub data Choir { key id: Text, details: ChoirDetails }

pub fn shown(id: Str, saved: state.Choir) -> Choir {
  Choir { id, details: ChoirDetails { name: saved.name, printing_id: saved.printing_id } }
}

pub data OwnChoir { key id: Text, name: Text, printing: Text, tally: Tally }

export query mine(user: User, db: State) -> List<OwnChoir> {
  corrections = revisions.all_latest(db)
  var own = access.own_choir_ids(db, user).map(id => {
    saved = access.choir(db, user, id, :read)
    OwnChoir {
      id,
      name: saved.name,
      printing: printings.name_of(db, saved.printing_id),
      tally: tallies.of_choir(db, user, id, corrections),
    }
  })

  text_order.sort_by(edit own, choir => choir.name)
  own
}

pub data Settings { choir: Choir, may_conduct: Bool }

export query settings(user: User, db: State, id: Text) -> Settings {
  Settings {
    choir: shown(id, access.choir(db, user, id, :read)),
    may_conduct: access.may(db, user, id, :conduct),
  }
}

export mutation add(user: User, edit db: State, edit tx: Tx, details: ChoirDetails) -> Text {
  id = tx.new_id()
  db.choirs.insert(id, row_for(db, id, details))
  db.conductors.insert((copy id, user.id), Conductor { since: tx.now })
  id
}

export mutation update(
  user: User,
  edit db: State,
  id: Text,
  change: Edit<ChoirDetails>,
) -> ChoirDetails {
  details = change.over(shown(id, access.choir(db, user, id, :conduct)).details)
  choir = row_for(db, id, details)
  db.choirs.put(id, choir)
  shown(id, choir).details
}

export mutation remove(user: User, edit db: State, seen: Seen<Choir>) {
  id = seen.value.id
  seen.check_unchanged(shown(id, access.choir(db, user, id, :manage)))
  db.choirs.remove(id)
  _ = db.conductors.remove_range(:under(id))
  _ = db.join_requests.remove_range(:under(id))
  _ = db.choices.remove_range(:under(id))
  _ = db.ticks.remove_range(:under(id))
}

fn row_for(db: State, id: Str, details: ChoirDetails) -> state.Choir {
  name = names.tidy(details.name, "name")
  if not db.printings.has(details.printing_id) {
    fail calls.invalid("Choose one of the listed printings.", field: "printing_id")
  }

  namesake = db.choirs.find(it => it.name, unicode.name_key(name))
  if namesake is some((other_id, _)) and other_id != id {
    fail calls.invalid(
      "A choir with that name is already here. You can ask to join it.",
      field: "name",
    )
  }

  state.Choir { name, printing_id: details.printing_id }
}
