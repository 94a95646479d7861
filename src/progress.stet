// Shows the committee how far the choirs have got.
import fields
import extra/text_order
import server/backend { Staff, User }
import ./access
import ./account
import ./printings
import ./programmes
import ./revisions
import ./songs
import ./state { Books, Choir, State }
import ./tallies { Tally }

pub data ChoirProgress {
  id: Text,
  name: Text,
  conductors: Text,
  printing: Text,
  left: Int,
  erasures: Int,
  done: Int,
  unchecked: Int,
  songs: Int,
}

pub ChoirProgress is fields.Fields

export query of_choirs(staff: Staff, db: State) -> List<ChoirProgress> {
  (user, corrections) = (User.of_staff(staff), revisions.all_latest(db))
  var rows = db.choirs.all().to_list().map(((id, choir)) => {
    choir_progress(db, id, choir, tallies.of_choir(db, user, id, corrections))
  })

  text_order.sort_by(edit rows, row => row.name)
  rows
}

fn choir_progress(db: State, id: Str, choir: Choir, tally: Tally) -> ChoirProgress {
  conductors = db.conductors.all().under(id).keys().map(key => account.name_of(db, key.1))
  Tally { left, erasures, done, unchecked, .. } = tally
  ChoirProgress {
    id,
    name: choir.name,
    conductors: conductors.join(", "),
    printing: printings.name_of(db, choir.printing_id),
    left,
    erasures,
    done,
    unchecked,
    songs: tally.songs,
  }
}

// How many choirs a change of mind would send back to their books, and how many have yet to act.
// A choir that doesn't sing the song is neither.
pub data Reach { pencilled: Int = 0, left: Int = 0 }

export query of_correction(staff: Staff, db: State, id: Text) -> Reach {
  (user, correction) = (User.of_staff(staff), revisions.latest(db, id))
  song_id = songs.find(db, correction.place.song_id).id
  var reach = Reach {}
  for (choir_id, choir) in db.choirs.all().to_list() {
    main = Books { choir_id, printing_id: choir.printing_id }
    books = programmes.books_for(db, user, main, song_id) else continue
    pencil = access.latest_tick(db, user, books, id)?.tick.pencil
    if correction.revision.ruling.verdict(books.printing_id).step(pencil) is not none {
      reach.left += 1
    } else if pencil is not none {
      reach.pencilled += 1
    }
  }

  reach
}
