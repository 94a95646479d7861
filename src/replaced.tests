import test_tabs { css }
import server/scenarios { wait }
import ./helpers { Rehearsal, open_rehearsal }
import ./main { play }

with scenarios

fn offered(elva: Rehearsal) -> List<Text> {
  elva.sheet().replaced.map(it => it.step.write else "erase")
}

test "each replaced reading is offered once, until the choir ticks a later one" {
  play(() => {
    elva = open_rehearsal()
    for right in ["G4", "F#4", "F4", "A4"] { elva.festival.revise(elva.sharp(), right, "F4", "") }
    elva.festival.revise(elva.sharp(), "A4", first: "F4", second: "A4")
    expect offered(elva) == ["F♯4", "G4"]

    _ = elva.tick_first()
    expect offered(elva).is_empty()
    for right in ["F4", "A4"] { elva.festival.revise(elva.sharp(), right, "F4", "") }
    expect offered(elva) == ["erase"] and elva.steps().is_empty()
  })
}

test "a conductor records a withdrawn reading from her printout, and is told to erase it"
    with test_tabs {
  play(() => {
    elva = open_rehearsal()
    wait(24h)
    elva.festival.withdraw(elva.sharp())
    tab = elva.open_sheet()
    tab.click("Did you mark from an older list?")
    expect tab.has_text(css(".replaced small"), "Replaced Mar 2, 2027")
    tab.click("We pencilled in “F♯4” at Koit, m. 12, Alto")
    expect elva.steps() == ["erase F♯4"] and tab.count(css(".replaced")) == 0
  })
}

test "a line says so if a printout may have had another reading" with test_tabs {
  play(() => {
    elva = open_rehearsal()
    tab = elva.open_sheet()
    expect tab.count(css(".reason")) == 0
    elva.festival.revise(elva.sharp(), "G4", first: "F4", second: "")
    tab.reload()
    expect tab.texts(css(".reason")) == ["The committee revised this on Mar 1."]
  })
}
