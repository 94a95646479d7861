// A line that changes while its list is open stops a press, so nobody ticks what she hasn't read.
import calls { Seen }
import test_tabs { BrowserTab, css }
import server/scenarios { wait }
import ./helpers { Rehearsal, open_one_song }
import ./main { play }
import ./pencil { Step }
import ./ticks { Instruction }

with scenarios, test_tabs

const measure_4 = "Tick off Koit, m. 4, Alto, pitch"
const undo_measure_8 = "Undo Koit, m. 8, Alto II, pitch"
const whole_song = "Tick off all 2 in Koit"

fn is_told(tab: BrowserTab) -> Bool { tab.has_text(css("body"), "while it was on your screen") }

type Gesture = click | double_click | two_quick_clicks | double_tap | two_quick_enters

// It returns once the page has had time to answer.
fn Gesture.make(self, tab: BrowserTab, button: Str) {
  match self {
    :click => tab.click(button)
    :double_click => tab.double_click(button)
    :two_quick_clicks => twice(tab, button, () => tab.click(button))
    :double_tap => twice(tab, button, () => tab.tap(button))
    :two_quick_enters => twice(tab, button, () => tab.press_in(button, "enter"))
  }

  wait(2s)
}

fn twice(tab: BrowserTab, button: Str, press: fn()) {
  press()
  wait(150ms)
  if tab.is_visible(button) { press() }
}

test "a double press on a line that has changed ticks nothing, and the next press ticks it" {
  play(() => {
    elva = open_one_song()
    tab = elva.open_sheet()
    elva.festival.revise(elva.at(4), "G4", first: "F4", second: "F4")
    wait(3s)
    each(Gesture.all).make(tab, measure_4)
    expect elva.measures_left() == [4, 8] and is_told(tab)
    tab.click("Did you mark from an older list?")
    expect tab.texts(css(".replaced button")) == ["We pencilled in “F♯4”"]

    tab.click(measure_4)
    expect elva.sheet().ticked.map(it => copy it.pencil) == [some("G4")]
  })
}

test "a double click on a line that hasn't changed ticks it once" {
  play(() => {
    elva = open_one_song()
    tab = elva.open_sheet()
    Gesture.double_click.make(tab, "Tick off Koit, m. 8, Alto II, pitch")
    expect elva.measures_left() == [4] and tab.is_visible("Ticked off (1)") and not is_told(tab)
  })
}

test "a line that gains an erasure stops the first press on it, or on its song" {
  play(() => {
    elva = open_one_song()
    bo = elva.second_conductor()
    printout = elva.first_line()
    elva.festival.revise(elva.at(4), "G4", first: "F4", second: "F4")
    (tab, button) = (elva.open_sheet(), each(measure_4, whole_song))
    _ = bo.conductor.send(Server.ticks.tick(printout))
    wait(15m)
    Gesture.click.make(tab, button)
    expect elva.steps() == ["erase F♯4, write G4", "write G4"] and is_told(tab)
    tab.click(button)
    expect not elva.measures_left().has(4)
  })
}

test "a line that changes again during its stop stops the next press too" {
  play(() => {
    elva = open_one_song()
    festival = elva.festival
    tab = elva.open_sheet()
    festival.revise(elva.at(4), "G4", first: "F4", second: "F4")
    wait(3s)
    tab.click(measure_4)
    wait(100ms)
    festival.revise(elva.at(4), "A4", first: "F4", second: "F4")
    expect not is_told(tab)
    wait(5s)
    Gesture.click.make(tab, measure_4)
    expect elva.measures_left() == [4, 8] and is_told(tab)

    tab.click(measure_4)
    expect elva.sheet().ticked.map(it => copy it.pencil) == [some("A4")]
  })
}

test "a stop on a song's button counts for its line's own button too" {
  play(() => {
    elva = open_one_song()
    tab = elva.open_sheet()
    elva.festival.revise(elva.at(4), "G4", first: "F4", second: "F4")
    wait(3s)
    Gesture.click.make(tab, whole_song)
    expect tab.has_text(css("body"), "Koit changed at m. 4 while")
    Gesture.click.make(tab, measure_4)
    expect elva.measures_left() == [8] and not is_told(tab)
  })
}

test "an older reading whose song has moved to other books stops the first press on it" {
  play(() => {
    elva = open_one_song()
    (festival, bo, koit) = (elva.festival, elva.second_conductor(), elva.festival.koit())
    festival.revise(elva.at(4), "G4", first: "F4", second: "F4")
    (tab, older) = (elva.open_sheet(), "We pencilled in “F♯4” at Koit, m. 4, Alto")
    tab.click("Did you mark from an older list?")
    bo.choose(koit, :named(festival.second))
    wait(each(3s, 15m))
    Gesture.click.make(tab, older)
    expect tab.has_text(css("body"), "That line changed while it was on your screen")
    expect elva.steps() == ["write G4", "write G4"]

    tab.click(older)
    expect elva.steps() == ["erase F♯4, write G4", "write G4"]
    bo.choose(koit, :follow_main)
    expect elva.steps() == ["write G4", "write G4"]
  })
}

test "a song's stop doesn't name a line that's back as she ticked it, whatever came between" {
  play(() => {
    elva = open_one_song()
    (bo, koit) = (elva.second_conductor(), elva.festival.koit())
    tab = elva.open_sheet()
    Gesture.click.make(tab, measure_4)
    in_book = copy bo.sheet().ticked[0].id
    bo.choose(koit, :named(elva.festival.second))
    wait(3s)
    Gesture.click.make(tab, measure_4)
    bo.conductor.send(Server.ticks.undo(in_book))
    bo.choose(koit, :follow_main)
    wait(3s)
    Gesture.click.make(tab, whole_song)
    expect tab.has_text(css("body"), "Koit changed at m. 8 while")
  })
}

// ## Whatever changes a line, and however she presses

table Pitch | text: Str {
  printed   | "F4"
  f_sharp   | "F#4"
  g         | "G4"
}

// A number chooses among all that the line has said so far.
type Event =
  | revise(Pitch)
  | withdraw_or_reinstate
  | change_books
  | a_colleague_ticks(screen: u8)
  | a_colleague_undoes

data Press { is_for_song: Bool, is_double: Bool = false }
data Turn { event: Event? = none, press: Press? = none }

// What a conductor who is watching measure 4 has been shown, and what she's owed.
data Watch {
  elva: Rehearsal,
  bo: Rehearsal,
  tab: BrowserTab,
  screens: List<Instruction> = [],
  is_withdrawn: Bool = false,
  has_leaflet: Bool = false,
  step: Step? = none,  // what the line last said, unless she has ticked it since
  is_listed: Bool = true,
  is_unread: Bool = false,       // It has said something else since she was last stopped.
  is_disturbed: Bool = false,    // Anything at all has happened since then.
  has_song_moved: Bool = false,  // Measure 8 has changed books since she last pressed on the song.
}

fn Watch.look(edit self) {
  lines = @elva.sheet().lines
  found = lines.first_where(line => line.place.measure == 4)
  @is_listed = found is not none
  line = found else return
  if @step is not none and @step != line.step { @is_unread = true }
  @step = line.step
  @screens.push(line.instruction)
}

fn Watch.press(edit self, press: Press) {
  if not @is_listed { return }
  gesture: Gesture = if press.is_double { :two_quick_clicks } else { :click }
  gesture.make(@tab, if press.is_for_song { whole_song } else { measure_4 })
  is_ticked = not @elva.measures_left().has(4)
  expect is_ticked != is_told(@tab)
  expect not (is_ticked and @is_unread)
  expect is_ticked or @is_disturbed or (press.is_for_song and @has_song_moved)
  if press.is_for_song { @has_song_moved = false }
  (@is_unread, @is_disturbed) = (false, false)
  if not is_ticked { return }
  @step = none

  // The song needs a second line to keep its button.
  if not press.is_for_song { return }
  if not @tab.is_visible(undo_measure_8) { @tab.click(css("summary", showing: "Ticked off")) }
  @tab.click(undo_measure_8)
}

fn Watch.apply(edit self, event: Event) {
  (bo, festival, id) = (copy @bo, copy @elva.festival, @elva.at(4))
  match event {
    :revise(right) => if not @is_withdrawn { festival.revise(id, right.text, "F4", "F4") }
    :withdraw_or_reinstate => {
      if @is_withdrawn { festival.reinstate(id) } else { festival.withdraw(id) }
      @is_withdrawn = not @is_withdrawn
    }
    :change_books => {
      bo.choose(festival.koit(), if @has_leaflet { :follow_main } else { :named(festival.second) })
      (@has_leaflet, @has_song_moved) = (not @has_leaflet, true)
    }
    :a_colleague_ticks(screen) => {
      _ = bo.conductor.send(Server.ticks.tick(Seen.of(@screens[Int(screen) % @screens.size])))
    }
    :a_colleague_undoes => {
      ticked = bo.sheet().ticked
      if ticked.first() is some(last) { bo.conductor.send(Server.ticks.undo(last.id)) }
    }
  }

  @is_disturbed = true
  wait(3s)
}

fn watch(turns: [Turn]) {
  play(() => {
    elva = open_one_song()
    var watching = Watch { bo: elva.second_conductor(), tab: elva.open_sheet(), elva }
    watching.look()
    for turn in turns {
      if turn.event is some(event) { watching.apply(event) }
      watching.look()
      if turn.press is some(press) { watching.press(press) }
      watching.look()
    }
  })
}

test "a line that has said something else is only ticked after she has been stopped" (
  turns: [Turn; 10],
) {
  set_time_limit(5m)
  watch(turns)
}

test "a line that changes and changes back under the same revision still stops a press" {
  press = Press { is_for_song: each(false, true) }
  watch([
    Turn { event: :revise(:g), press },
    Turn { event: :a_colleague_ticks(0) },
    Turn { event: :a_colleague_undoes, press },
    Turn { press },
  ])
}
