// Which songs each printing holds. The committee chooses, and `printings.list` shows everyone.
import calls
import server/backend { Staff }
import ./printings
import ./songs
import ./state { Omission, OmissionKey, State }

// Call this before saving anything new about a song in a printing.
pub fn check_holds(db: State, printing_id: Str, song_id: Str, field: Str? = none) {
  name = printings.name_of(db, printing_id)
  if not db.holds(printing_id, song_id) {
    fail calls.invalid("{name} doesn't hold {songs.label(db, song_id)}.", field: field)
  }
}

// `holds` has just the songs that were ticked or unticked, so it undoes nobody's change to another.
export mutation change(_: Staff, edit db: State, printing_id: Text, holds: Map<Text, Bool>) {
  var refusals = List<Text>()
  for song_id, is_held in holds {
    invariant keeps_needed_songs(old db, db)

    // It goes on after a song that has to stay, so as to name them all.
    set(edit db, printing_id, song_id, is_held) catch refusal {
      if refusal.kind is :not_found { fail refusal }
      refusals.push(refusal.message)
    }
  }

  if not refusals.is_empty() {
    fail calls.invalid("{refusals.sorted().join(" ")} Nothing was saved.")
  }
}

// It's none for a song that's out already, though an old screen may have ticked it since.
fn reason_to_stay(db: State, printing_id: Str, song_id: Str) -> Str? {
  if not db.holds(printing_id, song_id) { return none }
  if db.is_ticked_in(printing_id, song_id) { return "a choir has a tick there" }
  if db.is_named_for(printing_id, song_id) { return "a choir has named that printing for it" }
  if db.has_report_waiting(printing_id, song_id) { return "a report about it there is waiting" }
  none
}

// Whether no song has been taken out of a printing that has a tick, a choice or a report about it.
pub spec fn keeps_needed_songs(before: State, after: State) -> Bool {
  every key: OmissionKey {
    if before.omissions.row(key) is none and after.omissions.row(key) is not none {
      reason_to_stay(before, key.0, key.1) is none
    }
  }
}

pub fn set(edit db: State, printing_id: Str, song_id: Str, is_held: Bool) {
  (printing, song) = (printings.name_of(db, printing_id), songs.label(db, song_id))
  if is_held {
    db.omissions.remove((printing_id, song_id))
  } else if reason_to_stay(db, printing_id, song_id) is some(reason) {
    fail calls.invalid("{song} has to stay in {printing}, since {reason}.")
  } else {
    db.omissions.put((printing_id, song_id), Omission {})
  }
}
