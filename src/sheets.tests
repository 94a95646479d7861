import test_tabs { css }
import server/scenarios { becomes_true, wait }
import ../share/places { Place }
import ./account { joined }
import ./helpers { lines_on, open_one_song, open_rehearsal, place_in, press_undo }
import ./main { play }
import ./rulings { NewCorrection, Wording }

with scenarios, test_tabs

const mark_the_sharp = "Tick off Koit, m. 12, Alto, pitch"

test "the list has just what's wrong in the choir's printing, by song and measure" {
  play(() => {
    elva = open_rehearsal()
    (festival, koit) = (elva.festival, elva.festival.koit())
    _ = festival.record(place_in(festival.tuljak(), 2, :bass, :dynamics), "pp", "p", "pp")
    _ = festival.record(place_in(koit, 9, :all_voices, :words), "koit", "kolt", "koit")
    _ = festival.record(place_in(koit, 20), "A4", first: "A4", second: "B4")
    _ = festival.record(place_in(koit, 21), "A4", first: "", second: "B4")

    tab = elva.open_sheet()
    expect tab.texts(css(".song h2"))
      == ["Koit Mihkel Lüdig First printing", "Tuljak Miina Härma First printing"]
    expect lines_on(tab) == [
      "m.9 All voices Printed kolt Pencil in koit",
      "m.12 Alto Printed F4 Pencil in F♯4",
      "m.2 Bass Printed p Pencil in pp",
    ]
    expect tab.is_visible("3 places to mark") and tab.is_visible("0 of 3 done")
    expect tab.has_text(css(".summary"), "yet to check 1 place in these books")

    expect tab.texts(css(".segmented small")) == ["1", "2", "1", "2"]
    tab.click("Basses 2")
    tab.reload()
    expect tab.texts(css(".measure")) == ["m.9", "m.2"]
    expect tab.has_text(css(".alert"), "A tick is for the whole choir")
  })
}

test "a line has the committee's note, and a tick that's been overtaken says so" {
  play(() => {
    elva = open_rehearsal()
    place = Place { ..place_in(elva.festival.koit(), 30, :tenor, :rhythm), detail: "beat 3" }
    wording = Wording { ..elva.festival.wording("half", "quarter", ""), note: "As in 1923." }
    _ = elva.festival.committee.send(Server.rulings.record(NewCorrection { place, wording }))
    tab = elva.open_sheet()
    expect tab.texts(css(".reason")) == ["As in 1923."] and tab.is_visible("Rhythm, beat 3")

    for _ in 0..2 { _ = elva.tick_first() }
    elva.festival.revise(elva.sharp(), "G4", first: "F4", second: "")
    tab.reload()
    tab.click("Ticked off (2)")
    expect tab.texts(css(".ticked li:has(.badge) a")) == ["Koit, m. 12, Alto"]
  })
}

test "a natural sign is drawn where it cancels the print's sharp, or an earlier note's" {
  play(() => {
    elva = open_rehearsal()
    elva.festival.revise(elva.sharp(), "F4 G#4 G4 A4", first: "F#4 G#4 G#4 A4", second: "")
    tab = elva.open_sheet()
    expect tab.count(css(".write .natural")) == 2 and tab.count(css(".natural")) == 2
  })
}

test "eight notes are drawn on a staff, and nine are only named" {
  play(() => {
    elva = open_one_song()
    elva.festival.revise(
      elva.at(4),
      "c1 d1 e1 f1 g1 a1 h1 c2 d2",
      "C4 D4 E4 F4 G4 A4 B4 C5",
      second: "F4",
    )
    tab = elva.open_sheet()
    expect tab.count(css(".line:first-child .side:first-child .staff ellipse")) == 8
    expect tab.count(css(".line:first-child .write .staff")) == 0
    expect tab.texts(css(".line:first-child .write .notation :is(.reading, small)"))
      == ["C4 D4 E4 F4 G4 A4 B4 C5 D5", "c¹ d¹ e¹ f¹ g¹ a¹ h¹ c² d²"]
  })
}

test "a section that has nothing to mark is told so, under the whole choir's counts" {
  play(() => {
    tab = open_one_song().open_sheet()
    tab.click("Tenors 0")
    expect tab.count(css(".line, .whole-song")) == 0
    expect tab.texts(css(".summary > :is(strong, span), .empty"))
      == ["2 places to mark", "0 of 2 done", "There's nothing for the tenors to mark."]
  })
}

test "a conductor ticks a line off, and can undo that at once or later" {
  play(() => {
    tab = open_rehearsal().open_sheet()
    tab.click(mark_the_sharp)
    expect lines_on(tab).is_empty() and tab.is_visible("The books have every correction")
    press_undo(tab)
    expect lines_on(tab) == ["m.12 Alto Printed F4 Pencil in F♯4"]

    tab.click(mark_the_sharp)
    tab.click("Ticked off (1)")
    expect tab.texts(css(".ticked small")) == ["Pencilled “F♯4” · ann · Mar 1"]
    tab.click("Undo Koit, m. 12, Alto, pitch")
    expect tab.is_visible("1 place to mark")
  })
}

test "after two quick ticks, the one Undo that's offered is for the second" {
  play(() => {
    elva = open_rehearsal()
    _ = elva.festival.record(place_in(elva.festival.koit(), 30), "A4", first: "B4", second: "")
    tab = elva.open_sheet()
    tab.click(mark_the_sharp)
    tab.click("Tick off Koit, m. 30, Alto, pitch")
    press_undo(tab)
    expect elva.steps() == ["write A4"]
  })
}

test "a choir isn't told that its books are right while a place is unchecked" {
  play(() => {
    elva = open_rehearsal()
    elva.festival.revise(elva.sharp(), "F#4", first: "", second: "F4")
    tab = elva.open_sheet()
    expect tab.texts(css(".summary strong")) == ["Nothing to mark for now"]
      and lines_on(tab).is_empty()
  })
}

test "each change of mind tells the choir what to erase" {
  play(() => {
    elva = open_rehearsal()
    _ = elva.festival.record(place_in(elva.festival.koit(), 30), "A4", first: "B4", second: "")
    tab = elva.open_sheet()
    tab.click(mark_the_sharp)
    tab.click("Tick off Koit, m. 30, Alto, pitch")
    wait(48h)

    elva.festival.revise(elva.sharp(), "G4", first: "F4", second: "F#4")
    expect becomes_true(5s, () => lines_on(tab) == ["m.12 Alto Erase F♯4 Pencil in G4"])
    expect tab.is_visible("1 of 2 done") and tab.is_visible("The committee revised this on Mar 3.")
    expect tab.is_visible("Bring erasers: the committee has changed its mind at 1 place.")
    wait(1s)
    tab.click(mark_the_sharp)

    elva.festival.withdraw(elva.sharp())
    expect becomes_true(5s, () => lines_on(tab) == ["m.12 Alto Erase G4 Sing as printed F4"])
    wait(1s)
    tab.click("Tick off Koit, m. 12, Alto, pitch")
    expect tab.is_visible("The books have every correction")
  })
}

test "a mark counts as done while its print is unknown, and is erased if it's then withdrawn" {
  play(() => {
    elva = open_one_song()
    festival = elva.festival
    _ = elva.tick_first()
    festival.revise(elva.at(4), "F#4", first: "", second: "F4")
    expect festival.committee.open_tab("/corrections/{elva.at(4)}")
        .texts(css(".history li:first-child p"))
      == ["Left Book to be checked again."]
    expect elva.sheet().tally == Tally { songs: 1, left: 1, done: 1, unchecked: 2 }

    wait(24h)
    festival.withdraw(elva.at(4))
    expect elva.open_sheet().texts(css(".erasing :is(.side > small, .reading, p)"))
      == ["Erase", "F♯4", "Sing as printed", "The committee withdrew this correction on Mar 2."]
  })
}

test "a tick that's overtaken by a change of mind records what the screen showed" {
  play(() => {
    elva = open_rehearsal()
    tab = elva.open_sheet()
    tab.set_network(:late_request(5s))
    tab.click(mark_the_sharp)
    elva.festival.revise(elva.sharp(), "G4", first: "F4", second: "F#4")
    tab.set_network(:ok)
    wait(20s)
    expect lines_on(tab) == ["m.12 Alto Erase F♯4 Pencil in G4"]
  })
}

test "a tick is saved once whatever the network does, and stays on the list if it can't be" {
  play(() => {
    elva = open_rehearsal()
    tab = elva.open_sheet()
    tab.set_network(:offline)
    tab.click(mark_the_sharp)
    wait(1m)
    expect tab.is_visible("1 place to mark") and tab.has_text(css("body"), "can't be reached")

    tab.set_network(each(:lost_request(1), :lost_reply(1), :repeat(5s)))
    tab.click(mark_the_sharp)
    wait(45s)
    tab.click("Ticked off (1)")
    tab.click("Undo Koit, m. 12, Alto, pitch")
    expect elva.steps() == ["write F♯4"]
  })
}

test "the committee can look at a choir's list but has no button, and a stranger is turned away" {
  play(() => {
    elva = open_rehearsal()
    office = elva.festival.committee.open_tab("/choirs/{elva.id}")
    expect lines_on(office) == ["m.12 Alto Printed F4 Pencil in F♯4"]
      and office.count(css(".line button")) == 0
    stranger = joined("bo").open_tab("/choirs/{elva.id}")
    expect stranger.is_visible("Only this choir's conductors can see its list.")
  })
}
