import test_tabs { css }
import server/scenarios { wait }
import ./helpers { add_printing, open_rehearsal, place_in }
import ./main { play }
import ./sheets

with scenarios

test "the committee checks a printing that turns up late, and its choirs get their list"
    with test_tabs {
  play(() => {
    elva = open_rehearsal()
    festival = elva.festival
    _ = festival.record(place_in(festival.koit, 3), "A4", first: "G4", second: "")
    festival.withdraw(festival.record(place_in(festival.koit, 5), "A4", first: "G4", second: ""))
    elva.choose_printing(add_printing(festival.committee, "Third printing"))
    expect elva.steps().is_empty()

    tab = festival.committee.open_tab("/repertoire")
    expect tab.texts(css(".printings a")) == ["Check 1 place", "Check 2 places"]
    tab.click("Check 2 places")
    expect tab.texts(css(".unchecked a")) == ["Koit, m. 3", "Koit, m. 12"]
    tab.click("It says that at Koit, m. 3, Alto, pitch")
    tab.type("What it says at Koit, m. 12, Alto, pitch", "e1")
    tab.click("Save Koit, m. 12, Alto, pitch")
    expect tab.is_visible("Every correction has been checked in this printing.")
    expect elva.steps() == ["write F♯4"]
  })
}

test "a late check keeps a newer reading, and doesn't overwrite what someone else found" {
  play(() => {
    elva = open_rehearsal()
    (kai, first) = (elva.festival.committee, elva.festival.first)
    elva.festival.revise(elva.sharp, "G4", first: "", second: "")
    kai.send(Server.checking.found(elva.sharp, first, "F♯4"))
    kai.send(Server.checking.found(elva.sharp, first, "fis1"))
    expect elva.steps() == ["write G4"]

    overwriting = Server.checking.found(elva.sharp, first, "G4")
    expect kai.send(overwriting) fails e and e.message.contains("has found “F♯4” there")
    expect elva.ann.send(overwriting) fails e and e.kind is :forbidden
  })
}

test "a printing that's found to be right from an old checklist says what that showed" {
  play(() => {
    elva = open_rehearsal()
    elva.festival.revise(elva.sharp, "G4", first: "", second: "")
    finding = Server.checking.found_as_shown(elva.sharp, elva.festival.first, Seen.of("F♯4"))
    expect elva.ann.send(finding) fails e and e.kind is :forbidden
    elva.festival.committee.send(finding)
    expect elva.ann.send(Server.sheets.of_choir(elva.id)).lines[0].verdict.printed == "F♯4"
  })
}

test "a reading that changes on the checklist stops the first press, so the book is read again"
    with test_tabs {
  play(() => {
    elva = open_rehearsal()
    elva.festival.revise(elva.sharp, "F#4", first: "", second: "")
    tab = elva.festival.committee.open_tab("/repertoire/printings/{elva.festival.first}")
    elva.festival.revise(elva.sharp, "G4", first: "", second: "")
    wait(3s)
    tab.click("It says that at Koit, m. 12, Alto, pitch")
    expect tab.texts(css(".unchecked .reading")) == ["G4"]
    expect elva.ann.send(Server.sheets.of_choir(elva.id)).tally.unchecked == 1

    tab.click("It says that at Koit, m. 12, Alto, pitch")
    expect tab.is_visible("Every correction has been checked in this printing.")
  })
}
