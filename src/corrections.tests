import test_tabs { css }
import server/scenarios { anonymous }
import ../share/places { Place }
import ./account { joined }
import ./helpers { add_printing, column, open_festival, open_rehearsal, place_in }
import ./main { play }
import ./checking
import ./sheets

with scenarios

test "the shared list is in score order, and says which printings are wrong" with test_tabs {
  play(() => {
    festival = open_festival()
    tab = joined("ann").open_tab("/corrections")
    expect tab.is_visible("The committee hasn't recorded any corrections yet.")

    _ = festival.record(place_in(festival.tuljak(), 2), "A4", first: "G4", second: "B4")
    _ = festival.record_f_sharp()
    _ = festival.record(place_in(festival.koit(), 9, :bass), "D3", first: "", second: "E3")
    festival.withdraw(festival.record(place_in(festival.koit(), 9), "C4", first: "D4", second: ""))
    tab.reload()

    expect tab.texts(css("tbody a")) == ["Koit", "Koit", "Koit", "Tuljak"]
    expect column(tab, 2) == ["9", "9", "12", "2"]
    expect column(tab, 3) == ["Alto", "Bass", "Alto", "Alto"]
    expect column(tab, 5) == ["C4", "D3", "F♯4", "A4"]
    expect column(tab, 6)
      == ["–", "Second printing", "First printing", "First printing, Second printing"]
    expect column(tab, 7) == ["Withdrawn", "Not fully checked", "In force", "In force"]
  })
}

test "a correction shows what each printing says, and how the committee got there" with test_tabs {
  play(() => {
    festival = open_festival()
    id = festival.record(place_in(festival.koit(), 12), "G4", first: "F4", second: "")
    festival.revise(id, "F#4", first: "F4", second: "F#4")
    festival.revise(id, "fis1", first: "f1", second: "fis1")  // This changes nothing.
    _ = add_printing(festival.committee, "Third printing")

    tab = joined("ann").open_tab("/corrections/{id}")
    expect tab.texts(css("h1")) == ["Koit, m. 12, Alto"]
    expect tab.texts(css(".ruling .reading")) == ["F♯4"]
    expect tab.texts(css(".printed .reading")) == ["F4", "F♯4"]
    expect tab.texts(css(".printed .badge")) == ["Needs pencil", "Right as printed", "Not checked"]
    expect tab.count(css(".history li")) == 2
    expect tab.texts(css(".history p")) == [
      "Changed the reading from “G4” to “F♯4”.",
      "Found “F♯4” in Second printing.",
      "Recorded “G4” as the right reading.",
    ]
  })
}

test "pitches are drawn in the voice's clef, and other readings aren't drawn" with test_tabs {
  play(() => {
    (festival, ann) = (open_festival(), joined("ann"))
    id = festival.record(place_in(festival.koit(), 1, :bass_2), "Bb2 C4", first: "", second: "")
    tab = ann.open_tab("/corrections/{id}")
    expect tab.attribute(css(".staff.bass ellipse:nth-of-type(1)"), "cy") == "24"
    expect tab.attribute(css(".staff.bass ellipse:nth-of-type(2)"), "cy") == "-8"
    expect tab.count(css(".staff .flat")) == 1 and tab.count(css(".staff .sharp")) == 0
    expect tab.is_visible("B c¹")

    forte = festival.record(place_in(festival.koit(), 1, :bass, :dynamics), "f", "p", "f")
    tab.visit("/corrections/{forte}")
    expect tab.texts(css(".reading")) == ["f", "p", "f"] and tab.count(css(".staff")) == 0
  })
}

test "a visitor can't read the corrections" {
  play(() => {
    id = open_festival().record_f_sharp()
    expect anonymous().send(Server.corrections.list()) fails e and e.kind is :signed_out
    expect anonymous().send(Server.corrections.one(id)) fails e and e.kind is :signed_out
  })
}

test "details are listed as a person would sort them, on every screen" with test_tabs {
  play(() => {
    elva = open_rehearsal()
    (festival, kai) = (elva.festival, elva.festival.committee)
    for detail in ["beat 10", "beat 2", "Beat 3", "beat 1", ""] {
      _ = festival.record(
        Place { ..place_in(festival.tuljak(), 12), detail },
        "F#4",
        "F4",
        second: "",
      )
    }

    _ = elva.tick_first()
    details: List<Text> = ["", "beat 1", "beat 2", "Beat 3", "beat 10"]
    sheet = Server.sheets.of_choir(elva.id)
    expect elva.conductor.send(sheet).lines.map(it => copy it.place.detail) == details
    checklist = kai.send(Server.checking.checklist(festival.second))
    expect checklist.unchecked.map(it => copy it.place.detail) == details
    for _ in details { _ = elva.tick_first() }
    expect elva.conductor.send(sheet).ticked[1..].map(it => copy it.place.detail) == details

    subjects = details.map(detail => if detail == "" { "Pitch" } else { "Pitch, {detail}" })
    in_measure = kai.send(Server.corrections.in_measure(festival.tuljak(), 12))
    expect in_measure.map(it => copy it.subject) == subjects
    tab = kai.open_tab("/corrections?search=tuljak{each("", "&sort=subject")}")
    expect column(tab, 4) == subjects
  })
}

test "a withdrawn correction's page says what's printed, and calls no printing right"
    with test_tabs {
  play(() => {
    festival = open_festival()
    id = festival.record(place_in(festival.koit(), 40, :bass), "F#4", first: "F4", second: "F4")
    tab = festival.committee.open_tab("/corrections/{id}")
    tab.click("Withdraw")
    expect tab.has_text(css("dialog"), "no longer ask for a mark")
    expect not tab.has_text(css("dialog"), "as printed")
    tab.click("Withdraw it")
    expect tab.has_text(css(".alert"), "no longer asks for a mark")
    expect tab.texts(css(".printed .reading")) == ["F4", "F4"]
    expect not tab.has_text(css("main"), "as printed")
  })
}

test "a printing is called right just where a correction in force has what it prints"
    with test_tabs {
  (is_withdrawn, printed) = (each(false, true), each("F#4", "F4", ""))
  play(() => {
    festival = open_festival()
    id = festival.record(place_in(festival.koit(), 12), "F#4", first: printed, second: printed)
    if is_withdrawn { festival.withdraw(id) }
    for reader in [joined("ann"), copy festival.committee] {
      tab = reader.open_tab("/corrections/{id}")
      expect tab.has_text(css("main"), "as printed") == (not is_withdrawn and printed == "F#4")
      expect tab.has_text(css("main"), "Needs pencil") == (not is_withdrawn and printed == "F4")
      expect tab.has_text(css("main"), "Not checked") == (printed == "")
    }
  })
}
