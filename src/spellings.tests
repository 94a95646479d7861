// A pitch is saved only if its spelling settles which note is meant.
import calls { Edit }
import server/scenarios { stored_rows }
import ../share/readings { Reading }
import ./helpers { Rehearsal, open_rehearsal, place_in }
import ./main { play }
import ./reports { Mistake }
import ./rulings { NewCorrection }
import ./answers
import ./checking

with scenarios

test "a pitch that doesn't say which note is meant never reaches a choir's list" {
  (right, printed, named) = each(
    ("B", "Bb", "B"),
    ("F#", "F", "F#"),
    ("f#2", "f2", "f#2"),
    ("a2 h2 c3", "a2 h2 h2", "c3"),
    ("Fis1", "fis1", "Fis1"),
  )

  play(() => {
    elva = open_rehearsal()
    _ = elva.tick_first()
    place = place_in(elva.festival.koit, 1)
    expect elva.festival.record(place, right, first: printed, second: "") fails e
      and e.message.contains("“{named}”")
    expect elva.steps().is_empty()
  })
}

// ## Every field that takes a reading

table Entrance   | field: Str {
  reported_print | "says"
  reported_right | "should_be"
  recorded_right | "wording.reading"
  recorded_print | "wording.printed[1].says"
  accepted_right | "wording.reading"
  accepted_print | "wording.printed[1].says"
  revised_right  | "reading"
  revised_print  | "printed[1].says"
  checked_print  | "says"
}

// The form's other readings are all D4. The correction that's there isn't checked in any printing.
fn enter(elva: Rehearsal, report_id: Str, entrance: Entrance, typed: Reading) {
  (festival, kai) = (elva.festival, elva.festival.committee)
  is_right = entrance is :reported_right | :recorded_right | :accepted_right | :revised_right
  (right, print): (Reading, Reading) = if is_right { (typed, "D4") } else { ("D4", typed) }
  place = place_in(festival.koit, 1)
  match entrance {
    :reported_print | :reported_right => {
      mistake = Mistake { place, printing_id: festival.first, says: print, should_be: right }
      _ = elva.ann.send(Server.reports.send(mistake))
    }
    :recorded_right | :recorded_print => _ = festival.record(place, right, "", second: print)
    :accepted_right | :accepted_print => {
      wording = festival.wording(right, "", second: print)
      _ = kai.send(Server.answers.accept(report_id, NewCorrection { place, wording }))
    }
    :revised_right | :revised_print => festival.revise(elva.sharp, right, "", second: print)
    :checked_print => kai.send(Server.checking.found(elva.sharp, festival.second, print))
  }
}

fn saved_rows() -> List<Text> {
  tables = ["corrections", "revisions", "reports", "answers"]
  tables.flat_map(name => stored_rows(name).map(row => copy row.value))
}

test "whichever field a pitch is typed in, it's saved as the note that was meant or not at all" {
  entrance = each(Entrance.all)
  play(() => {
    elva = open_rehearsal()
    elva.festival.revise(elva.sharp, "G4", first: "", second: "")
    report_id = elva.festival.report(elva.ann, measure: 1)
    before = saved_rows()
    for typed in ["F", "F#", "fis", "H", "Fis1", "F1", "f#2", "bb3", "c3", "C7"] {
      expect enter(elva, report_id, entrance, typed) fails e
        and e.field == entrance.field
        and e.message.starts_with("“{typed}”")
      expect saved_rows() == before
    }

    enter(elva, report_id, entrance, "a2 h2 c³")
    expect saved_rows().count(row => row.contains("\"A5 B5 C6\"")) == 1
  })
}
