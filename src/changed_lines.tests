// A line that changes while its list is open stops a press, so nobody ticks what she hasn't read.
// open_lists.tests plays longer stories against the same rule.
import test_tabs { BrowserTab, css }
import server/scenarios { wait }
import ./helpers {
  lines_on, open_one_song, open_rehearsal, open_three_songs, open_two_songs, place_in, press_undo,
}
import ./main { play }
import ./checking
import ./ticks

with scenarios, test_tabs

pub const line_stop = "That line changed while it was on your screen, so it wasn't ticked. "
  + "Press again once your singers have what it says now."

pub fn song_stop(at: Str) -> Text {
  "Koit changed at {at} while it was on your screen, so nothing was ticked. "
    + "Press again once your singers have what it says now."
}

pub type Gesture = click | double_click | two_quick_clicks | double_tap | two_quick_enters

// Returns what the page then warns of, which is empty if the press went through.
pub fn try_press(tab: BrowserTab, button: Str, gesture: Gesture = :click) -> Text {
  match gesture {
    :click => tab.click(button)
    :double_click => tab.double_click(button)
    :two_quick_clicks => twice(tab, button, () => tab.click(button))
    :double_tap => twice(tab, button, () => tab.tap(button))
    :two_quick_enters => twice(tab, button, () => tab.press_in(button, "enter"))
  }

  wait(1s)
  warning_on(tab)
}

fn twice(tab: BrowserTab, button: Str, press: fn()) {
  press()
  wait(150ms)
  if tab.is_visible(button) { press() }
}

fn warning_on(tab: BrowserTab) -> Text {
  tab.texts(css("[role=alert]")).join("").replace(" Dismiss", "")
}

pub const measure_4 = "Tick off Koit, m. 4, Alto, pitch"
pub const measure_12 = "Tick off Koit, m. 12, Alto, pitch"
pub const both_lines = "Tick off all 2 in Koit"
const all_four = "Tick off all 4 in Koit"

// ## A line's own button

test "a line that changes on the screen stops the first press, unless it's for another printing" {
  play(() => {
    elva = open_rehearsal()
    (tab, is_new_reading) = (elva.open_sheet(), each(true, false))
    right = if is_new_reading { "G4" } else { "F#4" }
    elva.festival.revise(elva.sharp(), right, first: "F4", second: "E4")
    wait(3s)
    if is_new_reading {
      expect try_press(tab, measure_12) == line_stop
      expect elva.steps() == ["write G4"]
    }

    tab.click(measure_12)
    expect elva.steps().is_empty()
  })
}

test "a line that changed early in a rehearsal still stops the first press at its end" {
  play(() => {
    elva = open_rehearsal()
    _ = elva.festival.record(place_in(elva.festival.koit(), 3), "A4", first: "G4", second: "")
    tab = elva.open_sheet()
    elva.festival.revise(elva.sharp(), "G4", first: "F4", second: "")
    wait(15m)
    tab.click("Tick off Koit, m. 3, Alto, pitch")
    expect try_press(tab, measure_12) == line_stop
    expect elva.steps() == ["write G4"]
  })
}

test "a line that gains an erasure stops the first press on it, or on its song" {
  play(() => {
    elva = open_one_song()
    bo = elva.second_conductor()
    printout = elva.first_line()
    elva.festival.revise(elva.at(4), "G4", first: "F4", second: "F4")
    tab = elva.open_sheet()
    (button, stop): (Str, Text) = each((measure_4, line_stop), (both_lines, song_stop(at: "m. 4")))
    _ = bo.conductor.send(Server.ticks.tick(printout))
    wait(15m)
    expect try_press(tab, button) == stop
    expect elva.steps() == ["erase F♯4, write G4", "write G4"]
    tab.click(button)
    expect not elva.measures_left().has(4)
  })
}

test "a line that has moved to another printing stops a press, which ticks it in neither" {
  play(() => {
    elva = open_three_songs()
    (bo, tab, tuljak) = (elva.second_conductor(), elva.open_sheet(), elva.festival.tuljak())
    bo.choose(tuljak, :named(elva.festival.second))
    wait(20s)
    expect try_press(tab, "Tick off Tuljak, m. 12, Alto, pitch") == line_stop
    expect lines_on(tab)
      == ["m.12 Alto Printed F4 Pencil in F♯4", "m.12 Alto Printed E4 Pencil in F♯4"]
    bo.choose(tuljak, :follow_main)
    expect elva.sheet().lines.map(it => copy it.printing) == ["Book", "Book"]
  })
}

test "a tick that's overtaken by a change of mind leaves a line that stops the next press" {
  play(() => {
    elva = open_rehearsal()
    tab = elva.open_sheet()
    tab.set_network(:late_request(5s))
    tab.click(measure_12)
    elva.festival.revise(elva.sharp(), "G4", first: "F4", second: "F#4")
    tab.set_network(:ok)
    wait(20s)
    if each(false, true) {
      // The line leaves for a while, which doesn't count as her having ticked it off.
      for right in ["F#4", "G4"] {
        elva.festival.revise(elva.sharp(), right, first: "F4", second: "F#4")
        wait(3s)
      }
    }

    // She may think that the first press didn't take.
    expect try_press(tab, measure_12) == line_stop
    expect lines_on(tab) == ["m.12 Alto Erase F♯4 Pencil in G4"]
    tab.click(measure_12)
    expect elva.steps().is_empty()
  })
}

test "a place that she has ticked off comes back as a new line, however late the tick's answer" {
  play(() => {
    elva = open_rehearsal()
    tab = elva.open_sheet()
    tab.set_network(:late_reply(each(10ms, 3s)), only: "/_calls/ticks/tick")
    tab.click(measure_12)
    wait(10s)
    elva.festival.revise(elva.sharp(), "G4", first: "F4", second: "F#4")
    wait(3s)
    expect try_press(tab, measure_12) == "" and elva.steps().is_empty()
  })
}

test "a line that changes again during its stop stops the next press too" {
  play(() => {
    elva = open_one_song()
    festival = elva.festival
    tab = elva.open_sheet()
    festival.revise(elva.at(4), "G4", first: "F4", second: "F4")
    wait(3s)
    tab.click(measure_4)
    wait(100ms)
    festival.revise(elva.at(4), "A4", first: "F4", second: "F4")
    expect warning_on(tab) == ""
    wait(5s)
    expect try_press(tab, measure_4) == line_stop
    expect elva.measures_left() == [4, 8]

    tab.click(measure_4)
    expect elva.sheet().ticked.map(it => copy it.pencil) == [some("A4")]
  })
}

// ## A song's button

test "a line that has changed on the screen stops its song's first press, and no other's" {
  play(() => {
    elva = open_two_songs()
    festival = elva.festival
    tab = elva.open_sheet()
    festival.revise(elva.at(8), "A4", first: "E4", second: "E4")
    festival.revise(elva.at(16), "F2", first: "A2", second: "G2")
    wait(15m)
    tab.click("Tick off all 2 in Tuljak")
    expect try_press(tab, all_four) == song_stop(at: "m. 8, m. 16")
    expect elva.measures_left() == [4, 8, 12, 16]
    tab.click(all_four)
    expect elva.measures_left().is_empty()
  })
}

type Arrival = recorded | looked_up | revised_after_her_tick | undone_by_a_colleague

test "a line that has joined the open list stops its song's first press" {
  play(() => {
    elva = open_two_songs()
    festival = elva.festival
    (bo, arrival) = (elva.second_conductor(), each(Arrival.all))
    bos_tick = bo.tick_first() else panic("it's a new mark")
    tab = elva.open_sheet()
    tab.click("Tick off Koit, m. 8, Alto II, pitch")
    match arrival {
      :recorded => _ = festival.record(place_in(festival.koit(), 30), "A4", "G4", "")
      :looked_up =>
        festival.committee.send(Server.checking.found(elva.at(24), festival.first, "A4"))
      :revised_after_her_tick => festival.revise(elva.at(8), "A4", first: "E4", second: "E4")
      :undone_by_a_colleague => bo.conductor.send(Server.ticks.undo(bos_tick))
    }

    wait(15m)
    expect try_press(tab, "Tick off all 3 in Koit")
      == song_stop(at: "m. {[30, 24, 8, 4][Int(arrival)]}")
    expect elva.measures_left().size == 5
    tab.click("Tick off all 3 in Koit")
    expect elva.measures_left() == [1, 2]
  })
}

test "a song's press isn't stopped by a line that left, that she brought back, or that isn't its own" {
  play(() => {
    elva = open_two_songs()
    festival = elva.festival
    _ = elva.tick_first()
    _ = festival.record(place_in(festival.koit(), 30), "A4", "G4", "")
    tab = elva.open_sheet()
    tab.click("Ticked off (1)")
    tab.click("Undo Koit, m. 4, Alto, pitch")
    festival.withdraw(elva.at(8))
    festival.revise(elva.at(12), "E4", first: "C4", second: "D4")
    wait(3s)
    tab.click("Altos 3")
    tab.click("Tick off the altos’ 2 in Koit")
    expect elva.measures_left() == [12, 16, 1, 2]

    tab.click("Everyone")
    expect try_press(tab, both_lines) == song_stop(at: "m. 12")
  })
}

test "a new line's own button isn't stopped, and nor is its song's once she has undone that" {
  play(() => {
    elva = open_two_songs()
    festival = elva.festival
    tab = elva.open_sheet()
    _ = festival.record(place_in(festival.koit(), 30), "A4", "G4", "")
    wait(3s)
    tab.click("Tick off Koit, m. 30, Alto, pitch")
    press_undo(tab)
    tab.click("Tick off all 5 in Koit")
    expect elva.measures_left() == [1, 2]
  })
}

test "a stop on a song's button counts for its line's own button too" {
  play(() => {
    elva = open_one_song()
    tab = elva.open_sheet()
    elva.festival.revise(elva.at(4), "G4", first: "F4", second: "F4")
    wait(3s)
    expect try_press(tab, both_lines) == song_stop(at: "m. 4")
    expect try_press(tab, measure_4) == ""
    expect elva.measures_left() == [8]
  })
}

test "a song's stop doesn't name a line that's back as she ticked it, whatever came between" {
  play(() => {
    elva = open_one_song()
    (bo, koit) = (elva.second_conductor(), elva.festival.koit())
    tab = elva.open_sheet()
    expect try_press(tab, measure_4) == ""
    in_book = copy bo.sheet().ticked[0].id
    bo.choose(koit, :named(elva.festival.second))
    wait(3s)
    expect try_press(tab, measure_4) == ""
    bo.conductor.send(Server.ticks.undo(in_book))
    bo.choose(koit, :follow_main)
    wait(3s)
    expect try_press(tab, both_lines) == song_stop(at: "m. 8")
  })
}

// ## Double presses

test "a double press on a line that has changed ticks nothing, and the next press ticks it" {
  play(() => {
    elva = open_one_song()
    tab = elva.open_sheet()
    elva.festival.revise(elva.at(4), "G4", first: "F4", second: "F4")
    wait(3s)
    expect try_press(tab, measure_4, each(Gesture.all)) == line_stop
    expect elva.measures_left() == [4, 8]
    tab.click("Did you mark from an older list?")
    expect tab.texts(css(".replaced button")) == ["We pencilled in “F♯4”"]

    tab.click(measure_4)
    expect elva.sheet().ticked.map(it => copy it.pencil) == [some("G4")]
  })
}

test "a double click on a line that hasn't changed ticks it once" {
  play(() => {
    elva = open_one_song()
    tab = elva.open_sheet()
    expect try_press(tab, "Tick off Koit, m. 8, Alto II, pitch", :double_click) == ""
    expect elva.measures_left() == [4] and tab.is_visible("Ticked off (1)")
  })
}

test "a double click doesn't get past a line that has changed" {
  play(() => {
    elva = open_two_songs()
    tab = elva.open_sheet()
    elva.festival.revise(elva.at(8), "A4", first: "E4", second: "E4")
    wait(3s)
    expect try_press(tab, all_four, :double_click) == song_stop(at: "m. 8")
    expect elva.measures_left() == [4, 8, 12, 16, 1, 2]
  })
}

// ## An older reading's button

test "an older reading whose song has moved to other books stops the first press on it" {
  play(() => {
    elva = open_one_song()
    (festival, bo, koit) = (elva.festival, elva.second_conductor(), elva.festival.koit())
    festival.revise(elva.at(4), "G4", first: "F4", second: "F4")
    (tab, older) = (elva.open_sheet(), "We pencilled in “F♯4” at Koit, m. 4, Alto")
    tab.click("Did you mark from an older list?")
    bo.choose(koit, :named(festival.second))
    wait(each(3s, 15m))
    expect try_press(tab, older) == line_stop
    expect elva.steps() == ["write G4", "write G4"]

    tab.click(older)
    expect elva.steps() == ["erase F♯4, write G4", "write G4"]
    bo.choose(koit, :follow_main)
    expect elva.steps() == ["write G4", "write G4"]
  })
}
