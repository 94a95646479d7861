// How the committee records corrections, and changes its mind.
import calls { Edit, Seen }
import server/backend { Staff, Tx }
import ../share/places { Place }
import ../share/readings { is_tidy, Reading }
import ../share/typed { Remark }
import ./contents
import ./printings
import ./revisions { Latest }
import ./songs
import ./spellings { tidy_reading }
import ./state { Ruling, State }

// `says` is none if nobody has looked it up yet.
pub data PrintedAs { key printing_id: Text, says: Reading? }

// What the committee's form holds. It has a line for each printing that holds the song.
pub data Wording { reading: Reading, printed: List<PrintedAs>, note: Remark = "" }

pub data NewCorrection { place: Place, wording: Wording }

// A correction as someone saw it when they chose to withdraw or reinstate it.
pub data Version { correction_id: Text, number: Int }

pub fn wording_of(db: State, song_id: Str, ruling: Ruling) -> Wording {
  printed = printings.holding(db, song_id).map(printing => PrintedAs {
    printing_id: printing.id,
    says: copy ruling.printed.get(printing.id),
  })

  Wording { reading: ruling.reading, printed, note: ruling.note }
}

// `prefix` begins the names of the wording's fields in its form.
fn ruling_of(db: State, place: Place, wording: Wording, prefix: Str = "") -> Ruling {
  claim if succeeds {
    is_tidy(place.aspect, result.reading) and every printing_id, says in result.printed {
      is_tidy(place.aspect, says) and db.holds(printing_id, place.song_id)
    }
  }

  reading = tidy_reading(place.aspect, wording.reading, "{prefix}reading")
  var printed = Map<Text, Reading>()
  for i, line in wording.printed {
    says = line.says else continue
    field = "{prefix}printed[{i}].says"
    contents.check_holds(db, line.printing_id, place.song_id, field: field)
    printed[line.printing_id] = tidy_reading(place.aspect, says, field)
  }

  Ruling { reading, printed, note: wording.note }
}

export mutation record(_: Staff, edit db: State, edit tx: Tx, correction: NewCorrection) -> Text {
  add_correction(edit db, edit tx, correction)
}

pub fn add_correction(edit db: State, edit tx: Tx, correction: NewCorrection) -> Text {
  place = correction.place.tidied()
  songs.check_exists(db, place.song_id)
  check_no_clash(db, place, advice_on_recording)
  if db.corrections.find(it => it.identity, place.identity()) is not none {
    fail calls.invalid(
      "That place already has a correction, which was withdrawn. Reinstate that one, or say where in the measure this one is."
    )
  }

  id = tx.new_id()
  db.corrections.insert(id, state.Correction { place })
  prove db.corrections.count_by(it => it.identity, place.identity()) == 1
  revisions.add(edit db, tx, id, ruling_of(db, place, correction.wording, prefix: "wording."))
  id
}

export mutation revise(
  _: Staff,
  edit db: State,
  edit tx: Tx,
  id: Text,
  change: Edit<Wording>,
) -> Wording {
  current = in_force(db, id)
  (place, saved) = (current.place, current.revision.ruling)
  typed = ruling_of(db, place, change.over(wording_of(db, place.song_id, saved)))
  revisions.add(edit db, tx, id, with_kept_readings(db, place.song_id, typed, saved))
  wording_of(db, place.song_id, typed)
}

// The form doesn't show the printings that lack the song. Their readings count again if it's put
// back.
fn with_kept_readings(db: State, song_id: Str, typed: Ruling, saved: Ruling) -> Ruling {
  claim result.reading == typed.reading and result.is_withdrawn == typed.is_withdrawn
  claim every id: Text {
    is_kept = saved.printed.has(id) and not db.holds(id, song_id)
    result.printed.get(id) == if is_kept { saved.printed.get(id) } else { typed.printed.get(id) }
  }

  var printed = copy typed.printed
  for printing_id, says in saved.printed {
    invariant every id: Text {
      is_kept = saved.printed.has(id) and not _rest.has(id) and not db.holds(id, song_id)
      printed.get(id) == if is_kept { saved.printed.get(id) } else { typed.printed.get(id) }
    }

    if not db.holds(printing_id, song_id) { printed[printing_id] = says }
  }

  Ruling { ..typed, printed }
}

export mutation set_withdrawn(
  _: Staff,
  edit db: State,
  edit tx: Tx,
  seen: Seen<Version>,
  is_withdrawn: Bool,
) {
  current = revisions.latest(db, seen.value.correction_id)
  seen.check_unchanged(Version { correction_id: current.id, number: current.number })
  if current.revision.ruling.is_withdrawn and not is_withdrawn {
    check_no_clash(db, current.place, advice_on_reinstating)
  }

  revisions.add(edit db, tx, current.id, Ruling { ..current.revision.ruling, is_withdrawn })
}

fn in_force(db: State, id: Str) -> Latest {
  current = revisions.latest(db, id)
  if current.revision.ruling.is_withdrawn {
    fail calls.invalid("This correction has been withdrawn. Reinstate it before you change it.")
  }

  current
}

// Call this before a correction comes into force at the place.
fn check_no_clash(db: State, place: Place, advice: Str) {
  clashes = db.clashes_at(place)
  if clashes.is_empty() { return }
  names = clashes.map(((id, other)) => {
    "{other.place.label_in_measure()} (“{revisions.latest(db, id).revision.ruling.reading}”)"
  })

  fail calls.invalid(
    "That place already has a correction. In force for the same singers: {names.join(" and ")}. {advice}"
  )
}

const advice_on_recording = "Revise that, withdraw it if it's for the wrong voices, or give this one a different beat or verse."

const advice_on_reinstating = "Withdraw that before you reinstate this one, or record this one again with a different beat or verse."
