// A line that erases says which neighbouring marks to keep.
import test_tabs { css }
import server/scenarios { wait }
import ../share/places { Place }
import ./account { joined }
import ./helpers { Rehearsal, add_choir, lines_on, open_rehearsal, place_in, press_undo }
import ./main { play }

with scenarios, test_tabs

const keep_for_all = "All voices: the pencilled F♯4 must still be there afterwards."
const print_elsewhere = "Sing the printed “F4” only where no mark below applies."

// The altos' F♯4 has been ticked, withdrawn and recorded again for all voices.
fn open_widened_rehearsal() -> Rehearsal {
  elva = open_rehearsal()
  _ = elva.tick_first()
  elva.festival.withdraw(elva.sharp())
  _ = elva.festival.record(place_in(elva.festival.koit(), 12, :all_voices), "F#4", "F4", "")
  elva
}

test "a conductor who ticks the new mark first is told to keep it when she erases the old one" {
  play(() => {
    elva = open_widened_rehearsal()
    tab = elva.open_sheet()
    untouched: List<Text> = [
      "m.12 Alto Erase F♯4 Sing as printed F4",
      "m.12 All voices Printed F4 Pencil in F♯4",
    ]
    expect lines_on(tab) == untouched

    tab.click("Tick off Koit, m. 12, All voices, pitch")
    expect lines_on(tab) == ["m.12 Alto Erase F♯4 {print_elsewhere} {keep_for_all}"]
    expect tab.is_visible("1 place to mark")

    undoes = each(true, false)
    if undoes {
      press_undo(tab)
      expect lines_on(tab) == untouched
    }

    // Neither the reminder's coming nor its going stops this press.
    tab.click("Tick off Koit, m. 12, Alto, pitch")
    expect elva.steps() == if undoes { ["write F♯4"] } else { [] }
  })
}

test "the altos' printout says what to keep" {
  play(() => {
    elva = open_widened_rehearsal()
    tab = elva.open_sheet()
    tab.click("Tick off Koit, m. 12, All voices, pitch")
    tab.click("Altos 1")
    tab.set_printing(true)
    expect tab.is_visible("For the altos only.")
    expect lines_on(tab) == ["m.12 Alto Erase F♯4 {print_elsewhere} {keep_for_all}"]
  })
}

test "a line names just the neighbouring marks that this choir has ticked and still needs" {
  play(() => {
    elva = open_rehearsal()
    (festival, alto, bo) = (elva.festival, place_in(elva.festival.koit(), 12), joined("bo"))
    parnu = Rehearsal { ..elva, conductor: bo, id: add_choir(bo, "Pärnu", festival.first) }
    on_beat_3 = festival.record(Place { ..alto, detail: "beat 3" }, "F#4", "F4", "")
    _ = festival.record(Place { ..alto, voice: :tenor }, "F#4", "F4", "")
    for _ in 0..3 { _ = elva.tick_first() }
    _ = parnu.tick_first()

    festival.revise(elva.sharp(), "G4", first: "F4", second: "")
    tab = elva.open_sheet()
    keep = "Alto, beat 3: the pencilled F♯4 must still be there afterwards."
    expect lines_on(tab) == ["m.12 Alto Erase F♯4 Pencil in G4 {keep}"]
    expect parnu.steps()[0] == "erase F♯4, write G4"
    expect bo.open_tab("/choirs/{parnu.id}").count(css(".keep")) == 0

    festival.withdraw(on_beat_3)
    wait(3s)
    expect lines_on(tab)
      == ["m.12 Alto Erase F♯4 Sing as printed F4", "m.12 Alto Erase F♯4 Pencil in G4"]
  })
}

test "of two marks that differ only in detail, the one that stays is named when the other goes" {
  play(() => {
    elva = open_rehearsal()
    place = Place { ..place_in(elva.festival.koit(), 12), detail: "beat 3" }
    on_beat_3 = elva.festival.record(place, "F#4", "F4", "")
    for _ in 0..2 { _ = elva.tick_first() }

    (withdrawn, kept) = each((elva.sharp(), "Alto, beat 3"), (copy on_beat_3, "Alto"))
    elva.festival.withdraw(withdrawn)
    keep = "{kept}: the pencilled F♯4 must still be there afterwards."
    expect lines_on(elva.open_sheet()) == ["m.12 Alto Erase F♯4 {print_elsewhere} {keep}"]
  })
}

test "a line for all voices names every voice's mark, whether or not the print is still known" {
  play(() => {
    elva = open_rehearsal()
    (festival, alto) = (elva.festival, place_in(elva.festival.koit(), 12))
    everyone =
      festival.record(Place { ..alto, voice: :all_voices, detail: "beat 1" }, "G4", "F4", "")
    _ = festival.record(Place { ..alto, voice: :bass }, "A2", "F4", "")
    _ = festival.record(Place { ..alto, aspect: :words }, "koit", "kolt", "")
    for _ in 0..4 { _ = elva.tick_first() }

    festival.revise(everyone, "G4", first: "", second: "")
    festival.withdraw(everyone)
    expect lines_on(elva.conductor.open_tab("/choirs/{elva.id}?section=altos")) == [
      "m.12 All voices Erase G4 Sing the print only where no mark below applies. "
        + "Alto: the pencilled F♯4 must still be there afterwards. "
        + "Bass: the pencilled A2 must still be there afterwards.",
    ]
  })
}
