// Two models of a conductor whose list stays open, which say when her press should be stopped.
//
// - OpenList knows exactly when, so it catches a stop that's needless as well as one that's
//   missing. Only it has the line out of sight, or changed long ago. But it just tries a few fixed
//   runs of revisions, and the line's own button.
// - Watch draws its stories, with withdrawals, other printings, a colleague's ticks, the song's
//   button and double presses. It catches a missing stop in any of those, but a needless one only
//   if nothing at all has happened.
import calls { Seen }
import test_tabs { BrowserTab, css }
import server/scenarios { wait }
import ./changed_lines {
  Gesture, both_lines, line_stop, measure_12, measure_4, song_stop, try_press,
}
import ./helpers { Rehearsal, open_one_song, open_rehearsal, place_in }
import ./main { play }
import ./pencil { Step }
import ./ticks { Instruction }

with scenarios, test_tabs

// ## OpenList

// The test goes by their positions. The first is what's printed.
const readings: List<Text> = ["F4", "F♯4", "G4"]

// What a conductor who has had the list open could believe about the altos' line.
data OpenList {
  elva: Rehearsal,
  tab: BrowserTab,
  right: Int = 1,
  in_books: Int = 0,
  was_listed: Bool = true,  // since she last ticked it
  is_unread: Bool = false,
}

fn OpenList.is_listed(self) -> Bool { @right != @in_books }

fn OpenList.revise(edit self, right: Int) {
  if right == @right { return }
  @right = right
  @elva.festival.revise(@elva.sharp(), readings[right], first: "F4", second: "")
  wait(3s)
  if @is_listed() { (@is_unread, @was_listed) = (@was_listed, true) }
}

fn OpenList.press(edit self) {
  if not @is_listed() { return }
  @tab.click("Everyone")
  expect try_press(@tab, measure_12) == if @is_unread { line_stop } else { "" }
  expect @elva.steps().is_empty() == not @is_unread
  if not @is_unread { (@in_books, @was_listed) = (@right, false) }
  @is_unread = false
}

fn OpenList.tick_another_line(self) {
  _ = @elva.festival.record(place_in(@elva.festival.koit(), 3), "A4", "G4", "")
  wait(3s)
  @tab.click("Tick off Koit, m. 3, Alto, pitch")
}

type Meanwhile = nothing | she_looks_at_the_tenors | she_rehearses_and_ticks_another_line

test "however it's revised while its list is open, a line's press is stopped just if it has changed" {
  set_time_limit(2m)
  (has_ticked, meanwhile) = (each(false, true), each(Meanwhile.all))
  revisions: List<Int> = each([], [2], [0], [0, 2], [0, 1], [2, 1], [2, 1, 2])
  play(() => {
    elva = open_rehearsal()
    var list = OpenList { tab: elva.open_sheet(), elva }
    if has_ticked { list.press() }
    for right in revisions {
      if meanwhile is :she_looks_at_the_tenors and list.is_listed() { list.tab.click("Tenors 0") }
      list.revise(right)
    }

    if meanwhile is :she_rehearses_and_ticks_another_line {
      wait(11m)
      list.tick_another_line()
    }

    for _ in 0..2 { list.press() }
  })
}

// ## Watch

const undo_measure_8 = "Undo Koit, m. 8, Alto II, pitch"

table Pitch | text: Str {
  printed   | "F4"
  f_sharp   | "F#4"
  g         | "G4"
}

// A number chooses among all that the line has said so far.
type Event =
  | revise(Pitch)
  | withdraw_or_reinstate
  | change_books
  | a_colleague_ticks(screen: u8)
  | a_colleague_undoes

data Press { is_for_song: Bool, is_double: Bool = false }
data Turn { event: Event? = none, press: Press? = none }

// What a conductor who is watching measure 4 has been shown, and what she's owed.
data Watch {
  elva: Rehearsal,
  bo: Rehearsal,
  tab: BrowserTab,
  screens: List<Instruction> = [],
  is_withdrawn: Bool = false,
  has_leaflet: Bool = false,
  step: Step? = none,  // what the line last said, unless she has ticked it since
  is_listed: Bool = true,
  is_unread: Bool = false,       // It has said something else since she was last stopped.
  is_disturbed: Bool = false,    // Anything at all has happened since then.
  has_song_moved: Bool = false,  // Measure 8 has changed books since she last pressed on the song.
}

fn Watch.look(edit self) {
  lines = @elva.sheet().lines
  found = lines.first_where(line => line.place.measure == 4)
  @is_listed = found is not none
  line = found else return
  if @step is not none and @step != line.step { @is_unread = true }
  @step = line.step
  @screens.push(line.instruction)
}

fn Watch.press(edit self, press: Press) {
  if not @is_listed { return }
  gesture: Gesture = if press.is_double { :two_quick_clicks } else { :click }
  warning = try_press(@tab, if press.is_for_song { both_lines } else { measure_4 }, gesture)
  is_ticked = not @elva.measures_left().has(4)
  stops = if press.is_for_song {
    ["m. 4", "m. 8", "m. 4, m. 8"].map(song_stop)
  } else {
    [Text(line_stop)]
  }

  expect if is_ticked { warning == "" } else { stops.has(warning) }
  expect not (is_ticked and @is_unread)
  expect is_ticked or @is_disturbed or (press.is_for_song and @has_song_moved)
  if press.is_for_song { @has_song_moved = false }
  (@is_unread, @is_disturbed) = (false, false)
  if not is_ticked { return }
  @step = none

  // The song needs a second line to keep its button.
  if not press.is_for_song { return }
  if not @tab.is_visible(undo_measure_8) { @tab.click(css("summary", showing: "Ticked off")) }
  @tab.click(undo_measure_8)
}

fn Watch.apply(edit self, event: Event) {
  (bo, festival, id) = (copy @bo, copy @elva.festival, @elva.at(4))
  match event {
    :revise(right) => if not @is_withdrawn { festival.revise(id, right.text, "F4", "F4") }
    :withdraw_or_reinstate => {
      if @is_withdrawn { festival.reinstate(id) } else { festival.withdraw(id) }
      @is_withdrawn = not @is_withdrawn
    }
    :change_books => {
      bo.choose(festival.koit(), if @has_leaflet { :follow_main } else { :named(festival.second) })
      (@has_leaflet, @has_song_moved) = (not @has_leaflet, true)
    }
    :a_colleague_ticks(screen) => {
      _ = bo.conductor.send(Server.ticks.tick(Seen.of(@screens[Int(screen) % @screens.size])))
    }
    :a_colleague_undoes => {
      ticked = bo.sheet().ticked
      if ticked.first() is some(last) { bo.conductor.send(Server.ticks.undo(last.id)) }
    }
  }

  @is_disturbed = true
  wait(3s)
}

fn watch(turns: [Turn]) {
  play(() => {
    elva = open_one_song()
    var watching = Watch { bo: elva.second_conductor(), tab: elva.open_sheet(), elva }
    watching.look()
    for turn in turns {
      if turn.event is some(event) { watching.apply(event) }
      watching.look()
      if turn.press is some(press) { watching.press(press) }
      watching.look()
    }
  })
}

test "a line that has said something else is only ticked after she has been stopped" (
  turns: [Turn; 10],
) {
  set_time_limit(5m)
  watch(turns)
}

test "a line that changes and changes back under the same revision still stops a press" {
  press = Press { is_for_song: each(false, true) }
  watch([
    Turn { event: :revise(:g), press },
    Turn { event: :a_colleague_ticks(0) },
    Turn { event: :a_colleague_undoes, press },
    Turn { press },
  ])
}
