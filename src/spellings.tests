// A pitch is saved only if its spelling settles which note is meant.
import calls { Edit, Seen }
import test_tabs { BrowserTab, css }
import server/scenarios { stored_rows }
import ../share/notes
import ./helpers { Rehearsal, open_rehearsal, place_in }
import ./main { play }
import ./reports { Mistake }
import ./rulings { NewCorrection }
import ./answers
import ./checking
import ./corrections

with scenarios

test "a pitch that doesn't say which note is meant never reaches a choir's list" {
  (right, printed, named) = each(
    ("B", "Bb", "B"),
    ("F#", "F", "F#"),
    ("f#2", "f2", "f#2"),
    ("a2 h2 c3", "a2 h2 h2", "c3"),
    ("Fis1", "fis1", "Fis1"),
  )

  play(() => {
    elva = open_rehearsal()
    _ = elva.tick_first()
    place = place_in(elva.festival.koit(), 1)
    expect elva.festival.record(place, right, first: printed, second: "") fails e
      and e.message.contains("“{named}”")
    expect elva.steps().is_empty()
  })
}

test "two spellings of the same notes put nothing on the list" {
  (right, printed) = each(("fis2", "F#5"), ("b1, h1", "bb4 B♮4"), ("H3 c³", "B3 c6"))
  play(() => {
    elva = open_rehearsal()
    _ = elva.festival.record(place_in(elva.festival.koit(), 1), right, first: printed, second: "")
    expect elva.steps() == ["write F♯4"]
  })
}

// ## Every field that takes a reading

table Entrance   | field: Str {
  reported_print | "says"
  reported_right | "should_be"
  recorded_right | "wording.reading"
  recorded_print | "wording.printed[1].says"
  accepted_right | "wording.reading"
  accepted_print | "wording.printed[1].says"
  revised_right  | "reading"
  revised_print  | "printed[1].says"
  checked_print  | "says"
  shown_print    | "shown"
}

// The form's other readings are D4, apart from what an answer has to say about the sender's
// printing. The correction that's there isn't checked in any printing.
fn enter(elva: Rehearsal, report_id: Str, entrance: Entrance, typed: Reading) {
  (festival, kai) = (elva.festival, elva.festival.committee)
  is_right = entrance is :reported_right | :recorded_right | :accepted_right | :revised_right
  (right, print): (Reading, Reading) = if is_right { (typed, "D4") } else { ("D4", typed) }
  place = place_in(festival.koit(), 1)
  match entrance {
    :reported_print | :reported_right => {
      mistake = Mistake { place, printing_id: festival.first, says: print, should_be: right }
      _ = elva.conductor.send(Server.reports.send(mistake))
    }
    :recorded_right | :recorded_print => _ = festival.record(place, right, "", second: print)
    :accepted_right | :accepted_print => {
      wording = festival.wording(right, first: "E4", second: print)
      _ = kai.send(Server.answers.accept(report_id, NewCorrection { place, wording }))
    }
    :revised_right | :revised_print => festival.revise(elva.sharp(), right, "", second: print)
    :checked_print => kai.send(Server.checking.found(elva.sharp(), festival.second, print))
    :shown_print =>
      kai.send(Server.checking.found_as_shown(elva.sharp(), festival.second, Seen.of(print)))
  }
}

fn saved_rows() -> List<Text> {
  tables = ["corrections", "revisions", "reports", "answers"]
  tables.flat_map(name => stored_rows(name).map(row => copy row.value))
}

test "whichever field a pitch is typed in, it's saved as the note that was meant or not at all" {
  entrance = each(Entrance.all)
  play(() => {
    elva = open_rehearsal()
    elva.festival.revise(elva.sharp(), "G4", first: "", second: "")
    report_id = elva.festival.report(elva.conductor, measure: 1)
    before = saved_rows()
    for typed in ["F", "F#", "fis", "H", "Fis1", "F1", "f#2", "bb3", "c3", "C7"] {
      expect enter(elva, report_id, entrance, typed) fails e
        and e.field == entrance.field
        and e.message.starts_with("“{typed}”")
      expect saved_rows() == before
    }

    enter(elva, report_id, entrance, "a2 h2 c³")
    expect saved_rows().count(row => row.contains("\"A5 B5 C6\"")) == 1
  })
}

// ## Through the page

// Whether the form's one complaint stands by this field, and names this note.
fn is_refused(tab: BrowserTab, label: Str, note: Str) -> Bool {
  message = css("div:has(> [aria-invalid=true], > label > [aria-invalid=true]) > .field-error")
  tab.attribute(label, "aria-invalid") == "true"
    and tab.count(css(".field-error, .form-error")) == 1
    and tab.has_text(message, "“{note}” doesn't settle which note is meant.")
    and tab.has_text(message, "The Estonian g is G3, and G is G2.")
}

fn choose_place(tab: BrowserTab, aspect: Str) {
  tab.type("Song", "Koit (Mihkel Lüdig)")
  tab.type("Measure", "1")
  tab.type("Voice", "Alto")
  tab.type("What's wrong", aspect)
}

test "a correction is refused at the field whose note is unclear, until that's spelled out"
    with test_tabs {
  play(() => {
    elva = open_rehearsal()
    _ = elva.tick_first()
    tab = elva.festival.committee.open_tab("/corrections/new")
    choose_place(tab, "Pitch")
    tab.type("Right reading", "B")
    tab.type("First printing", "Bb4")
    expect tab.count(css(".staff")) == 0 and tab.texts(css("form .badge")) == ["Not checked"]
    tab.click("Record the correction")
    expect is_refused(tab, "Right reading", "B")

    tab.type("Right reading", "B4")
    tab.type("First printing", "Bb")
    expect tab.count(css(".staff")) == 1 and tab.texts(css("form .badge")) == ["Not checked"]
    tab.click("Record the correction")
    expect is_refused(tab, "First printing", "Bb")
    expect elva.conductor.send(Server.corrections.list()).size == 1

    tab.type("First printing", "Bb4")
    tab.click("Record the correction")
    list = elva.open_sheet()
    expect list.texts(css(".side > small")) == ["Printed", "Pencil in"]
    expect list.texts(css(".side .reading")) == ["B♭4", "B4"]
  })
}

test "a report with an unclear note is refused, and its form keeps what was typed" with test_tabs {
  play(() => {
    elva = open_rehearsal()
    tab = elva.conductor.open_tab("/reports/new?printing={elva.festival.first}")
    choose_place(tab, "Pitch")
    tab.type("What it says", "f")
    tab.type("What it should say, if you know", "fis1")
    tab.type("Why you think so", "It clashes.")
    expect tab.texts(css(".notation:has(.staff) .reading")) == ["F♯4"]
    tab.click("Send to the committee")
    expect is_refused(tab, "What it says", "f")
    labels = ["Measure", "What it says", "What it should say, if you know", "Why you think so"]
    expect labels.map(label => tab.value(label)) == ["1", "f", "fis1", "It clashes."]

    tab.type("What it says", "f1")
    tab.type("What it should say, if you know", "fis")
    tab.click("Send to the committee")
    expect is_refused(tab, "What it should say, if you know", "fis")
    tab.type("What it should say, if you know", "fis1")
    tab.click("Send to the committee")
    expect tab.texts(css("h1")) == ["Koit, m. 1, Alto"]
    expect tab.texts(css(".reading")) == ["F4", "F♯4"]
  })
}

test "a report on dynamics is sent as it was typed" with test_tabs {
  play(() => {
    elva = open_rehearsal()
    tab = elva.conductor.open_tab("/reports/new?printing={elva.festival.first}")
    choose_place(tab, "Dynamics")
    tab.type("What it says", "f")
    tab.type("What it should say, if you know", "p")
    tab.click("Send to the committee")
    expect tab.texts(css(".mistake .reading")) == ["f", "p"]
  })
}

test "a report isn't accepted with an unclear note" with test_tabs {
  label = each("Right reading", "Second printing")
  play(() => {
    elva = open_rehearsal()
    tab = elva.festival.committee.open_tab("/reports/{elva.festival.report(elva.conductor, 1)}")
    tab.click("Record a correction")
    tab.type(label, "F#")
    tab.click("Record the correction")
    expect is_refused(tab, label, "F#") and tab.is_visible("Waiting")
  })
}

test "a revision with an unclear note adds nothing to the history" with test_tabs {
  label = each("Right reading", "Second printing")
  play(() => {
    elva = open_rehearsal()
    tab = elva.festival.committee.open_tab("/corrections/{elva.sharp()}")
    tab.click("Revise")
    tab.type(label, "G")
    tab.click("Save the revision")
    expect is_refused(tab, label, "G")
    expect elva.conductor.send(Server.corrections.one(elva.sharp())).history.size == 1
  })
}

test "a place stays unchecked until its note is spelled out" with test_tabs {
  play(() => {
    elva = open_rehearsal()
    festival = elva.festival
    for measure in [1, 2] {
      _ = festival.record(place_in(festival.koit(), measure), "A3", "", "")
    }

    tab = festival.committee.open_tab("/repertoire/printings/{festival.first}")
    place = "Koit, m. 2, Alto, pitch"
    tab.type("What it says at {place}", "g")
    tab.click("Save {place}")
    expect is_refused(tab, "What it says at {place}", "g")
    expect tab.texts(css(".unchecked a")) == ["Koit, m. 1", "Koit, m. 2"]

    tab.type("What it says at {place}", "G3")
    tab.click("Save {place}")
    expect tab.texts(css(".unchecked a")) == ["Koit, m. 1"]
    expect elva.sheet().lines[0].verdict.printed == "G3"
  })
}

test "a pitch reading that isn't only note names is saved as typed, with no staff" with test_tabs {
  play(() => {
    elva = open_rehearsal()
    id = elva.festival.record(
      place_in(elva.festival.koit(), 1),
      "a quarter rest",
      "F##4",
      "F#4 tied",
    )
    tab = elva.conductor.open_tab("/corrections/{id}")
    expect tab.texts(css(".reading")) == ["a quarter rest", "F##4", "F#4 tied"]
    expect tab.count(css(".staff")) == 0
  })
}

fn is_left_as_typed(tab: BrowserTab, label: Str) -> Bool {
  tab.attribute(label, "autocapitalize") == "none"
    and tab.attribute(label, "autocorrect") == "off"
    and tab.attribute(label, "spellcheck") == "false"
}

test "a phone is told not to capitalize or correct a reading" with test_tabs {
  play(() => {
    festival = open_rehearsal().festival
    tab = festival.committee.open_tab("/reports/new")
    expect is_left_as_typed(tab, "What it says")
    expect is_left_as_typed(tab, "What it should say, if you know")
    tab.visit("/corrections/new")
    expect is_left_as_typed(tab, "Right reading") and is_left_as_typed(tab, "Second printing")

    _ = festival.record(place_in(festival.koit(), 1), "A3", "", "")
    tab.visit("/repertoire/printings/{festival.first}")
    expect is_left_as_typed(tab, "What it says at Koit, m. 1, Alto, pitch")
  })
}

// ## Every way to type a note's name

// What each sign stands for, and then each Estonian name and octave.
const signs: List<(Text, Text)> = [
  ("", ""), ("♮", ""), ("#", "♯"), ("♯", "♯"), ("b", "♭"), ("♭", "♭"),
]

const estonian_names: List<(Text, Text)> = [
  ("ces", "C♭"), ("c", "C"), ("cis", "C♯"), ("des", "D♭"), ("d", "D"), ("dis", "D♯"),
  ("es", "E♭"), ("e", "E"), ("eis", "E♯"), ("fes", "F♭"), ("f", "F"), ("fis", "F♯"),
  ("ges", "G♭"), ("g", "G"), ("gis", "G♯"), ("as", "A♭"), ("a", "A"), ("ais", "A♯"),
  ("b", "B♭"), ("h", "B"), ("his", "B♯"),
]

const estonian_octaves: List<(Text, Text)> = [
  ("1", "4"), ("¹", "4"), ("2", "5"), ("²", "5"), ("³", "6"),
]

// The note that a musician means by each spelling that settles it.
fn meanings() -> Map<Text, Text> {
  var meant = Map<Text, Text>()
  for (name, note) in estonian_names {
    for (typed, octave) in estonian_octaves { meant["{name}{typed}"] = "{note}{octave}" }
  }

  for letter in "ABCDEFGH".chars {
    for (typed, sign) in signs {
      for octave in 2..=6 {
        spelling = "{letter}{typed}{octave}"
        note = "{if letter == 'H' { 'B' } else { letter }}{sign}{octave}"
        meant[spelling] = note
        if octave >= 4 { meant[spelling.lower_ascii()] = note }
      }
    }
  }

  meant
}

fn note_names() -> List<Text> {
  var stems: List<Text> = ["as", "es", "As", "Es", "AS", "ES"]
  for letter in "ABCDEFGHabcdefgh".chars {
    for mark in ["", "♮", "#", "♯", "b", "♭", "is", "es", "IS", "ES"] {
      stems.push("{letter}{mark}")
    }
  }

  octaves = ["", "0", "1", "2", "3", "4", "5", "6", "7", "04", "12", "¹", "²", "³", "⁴", "₁"]
  stems.flat_map(stem => octaves.map(octave => "{stem}{octave}"))
}

fn saved(typed: Reading) -> Text { tidy_reading(:pitch, typed, "says") }

test "a note's name is saved and drawn as the note that it settles, or else not at all" {
  meant = meanings()
  for name in note_names() {
    (among_others, drawn) = ("C4, {name} h2", notes.parse(name)?.map(note => note.english()))
    if meant.get(name) is some(note) {
      expect (name, drawn) == (name, some([copy note]))
      expect saved(name) == note and saved(among_others) == "C4 {note} B5"
    } else {
      expect (name, drawn) == (name, none)
      expect saved(name) fails e and e.message.starts_with("“{name}”")
      expect saved(among_others) fails e and e.message.starts_with("“{name}”")
    }
  }
}
