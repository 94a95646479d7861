import test_tabs { css }
import server/scenarios
import ./account { joined }
import ./helpers { Rehearsal, add_choir, add_printing, column, open_rehearsal, place_in }
import ./main { play }

with scenarios, test_tabs

// Elva has pencilled the sharp, Pärnu hasn't, Tartu's printing is right, and Võru's is unchecked.
fn four_choirs() -> Rehearsal {
  (elva, bo) = (open_rehearsal(), joined("bo"))
  _ = add_choir(bo, "Võru", add_printing(elva.festival.committee, "Third printing"))
  _ = add_choir(bo, "Tartu", elva.festival.second)
  _ = add_choir(bo, "Pärnu", elva.festival.first)
  _ = elva.tick_first()
  elva
}

test "the committee sees how far each choir has got" {
  play(() => {
    elva = four_choirs()
    festival = elva.festival
    _ = festival.record(place_in(festival.koit(), 20), "A4", first: "B4", second: "A4")
    _ = elva.tick_first()
    festival.revise(elva.sharp(), "G4", first: "F4", second: "G4")

    tab = festival.committee.open_tab("/progress")
    expect tab.texts(css("tbody a")) == ["Elva", "Pärnu", "Tartu", "Võru"]
    expect column(tab, 2) == ["ann", "bo", "bo", "bo"]
    expect column(tab, 4) == ["1", "2", "0", "0"] and column(tab, 5) == ["1", "0", "0", "0"]
    expect column(tab, 6) == ["1", "0", "0", "0"] and column(tab, 7) == ["0", "0", "0", "2"]
    expect tab.texts(css(".stats dd")) == ["4", "1", "2", "1"]
  })
}

test "before changing its mind, the committee sees who has already pencilled the reading" {
  play(() => {
    elva = four_choirs()
    _ = add_choir(elva.conductor, "Rakvere", elva.festival.first)
    tab = elva.festival.committee.open_tab("/corrections/{elva.sharp()}")
    expect tab.texts(css(".stats dd")) == ["1", "2"]

    // Elva's mark is now wrong, and Tartu's print is too.
    elva.festival.revise(elva.sharp(), "G4", first: "F4", second: "F#4")
    tab.reload()
    expect tab.texts(css(".stats dd")) == ["0", "4"]
  })
}

test "a conductor can't see how other choirs are doing" {
  play(() => {
    elva = open_rehearsal()
    expect elva.conductor.send(Server.progress.of_choirs()) fails e and e.kind is :forbidden
    expect elva.conductor.send(Server.progress.of_correction(elva.sharp())) fails e
      and e.kind is :forbidden
    expect not elva.conductor.open_tab("/").is_visible("Progress")
  })
}
