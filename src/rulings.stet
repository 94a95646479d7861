// How the committee records corrections, and changes its mind.
import calls { Edit, Seen }
import server/backend { Staff, Tx }
import ../share/places { Aspect, Place }
import ../share/readings { is_tidy, Reading }
import ../share/typed { Remark }
import ./printings
import ./revisions { Latest, tidy_reading }
import ./songs
import ./state { Ruling, State }

// `says` is none if nobody has looked it up yet.
pub data PrintedAs { key printing_id: Text, says: Reading? }

// What the committee's form holds. It has a line for each printing.
pub data Wording { reading: Reading, printed: List<PrintedAs>, note: Remark = "" }

pub data NewCorrection { place: Place, wording: Wording }

// A correction as someone saw it when they chose to withdraw or reinstate it.
pub data Version { correction_id: Text, number: Int }

pub fn wording_of(db: State, ruling: Ruling) -> Wording {
  printed = printings.by_name(db).map(printing => PrintedAs {
    printing_id: printing.id,
    says: copy ruling.printed.get(printing.id),
  })

  Wording { reading: ruling.reading, printed, note: ruling.note }
}

// `prefix` begins the names of the wording's fields in its form.
fn ruling_of(db: State, aspect: Aspect, wording: Wording, prefix: Str = "") -> Ruling {
  claim if succeeds {
    is_tidy(aspect, result.reading) and every _, says in result.printed { is_tidy(aspect, says) }
  }

  reading = tidy_reading(aspect, wording.reading, "{prefix}reading")
  var printed = Map<Text, Reading>()
  for i, line in wording.printed {
    says = line.says else continue
    field = "{prefix}printed[{i}].says"
    printed[printings.find(db, line.printing_id).id] = tidy_reading(aspect, says, field)
  }

  Ruling { reading, printed, note: wording.note }
}

export mutation record(_: Staff, edit db: State, edit tx: Tx, correction: NewCorrection) -> Text {
  add_correction(edit db, edit tx, correction)
}

pub fn add_correction(edit db: State, edit tx: Tx, correction: NewCorrection) -> Text {
  place = correction.place.tidied()
  songs.check_exists(db, place.song_id)
  check_no_clash(db, place, advice_on_recording)
  if db.corrections.find(it => it.identity, place.identity()) is not none {
    fail calls.invalid(
      "That place already has a correction, which was withdrawn. Reinstate that one, or say where in the measure this one is."
    )
  }

  id = tx.new_id()
  db.corrections.insert(id, state.Correction { place })
  prove db.corrections.count_by(it => it.identity, place.identity()) == 1
  revisions.add(
    edit db,
    tx,
    id,
    ruling_of(db, place.aspect, correction.wording, prefix: "wording."),
  )
  id
}

export mutation revise(
  _: Staff,
  edit db: State,
  edit tx: Tx,
  id: Text,
  change: Edit<Wording>,
) -> Wording {
  current = in_force(db, id)
  typed = change.over(wording_of(db, current.revision.ruling))
  ruling = ruling_of(db, current.place.aspect, typed)
  revisions.add(edit db, tx, id, ruling)
  wording_of(db, ruling)
}

export mutation set_withdrawn(
  _: Staff,
  edit db: State,
  edit tx: Tx,
  seen: Seen<Version>,
  is_withdrawn: Bool,
) {
  current = revisions.latest(db, seen.value.correction_id)
  seen.check_unchanged(Version { correction_id: current.id, number: current.number })
  if current.revision.ruling.is_withdrawn and not is_withdrawn {
    check_no_clash(db, current.place, advice_on_reinstating)
  }

  revisions.add(edit db, tx, current.id, Ruling { ..current.revision.ruling, is_withdrawn })
}

fn in_force(db: State, id: Str) -> Latest {
  current = revisions.latest(db, id)
  if current.revision.ruling.is_withdrawn {
    fail calls.invalid("This correction has been withdrawn. Reinstate it before you change it.")
  }

  current
}

// Call this before a correction comes into force at the place.
fn check_no_clash(db: State, place: Place, advice: Str) {
  clashes = db.clashes_at(place)
  if clashes.is_empty() { return }
  names = clashes.map(((id, other)) => {
    "{other.place.label_in_measure()} (“{revisions.latest(db, id).revision.ruling.reading}”)"
  })

  fail calls.invalid(
    "That place already has a correction. In force for the same singers: {names.join(" and ")}. {advice}"
  )
}

const advice_on_recording = "Revise that, withdraw it if it's for the wrong voices, or give this one a different beat or verse."

const advice_on_reinstating = "Withdraw that before you reinstate this one, or record this one again with a different beat or verse."
