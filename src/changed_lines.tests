// A line that changes while its list is open stops a press, so nobody ticks what she hasn't read.
import calls { Seen }
import test_tabs { BrowserTab, css }
import server/scenarios { wait }
import ./helpers { OneSong, Rehearsal, open_one_song }
import ./main { play }
import ./sheets
import ./ticks

with scenarios, test_tabs

const measure_4 = "Tick off Koit, m. 4, Alto, pitch"
const whole_song = "Tick off all 2 in Koit"

fn open_sheet(elva: Rehearsal) -> BrowserTab { elva.ann.open_tab("/choirs/{elva.id}") }
fn is_told(tab: BrowserTab) -> Bool { tab.has_text(css("body"), "while it was on your screen") }

type Gesture = click | double_click | two_quick_clicks | double_tap | two_quick_enters

// It returns once the page has had time to answer.
fn Gesture.make(self, tab: BrowserTab, button: Str) {
  match self {
    :click => tab.click(button)
    :double_click => tab.double_click(button)
    :two_quick_clicks => twice(() => tab.click(button))
    :double_tap => twice(() => tab.tap(button))
    :two_quick_enters => twice(() => tab.press_in(button, "enter"))
  }

  wait(2s)
}

fn twice(step: fn()) {
  step()
  wait(150ms)
  step()
}

test "a double press on a line that has changed ticks nothing, and the next press ticks it" {
  play(() => {
    OneSong { elva, festival, at, .. } = open_one_song()
    tab = open_sheet(elva)
    festival.revise(at[4], "G4", first: "F4", second: "F4")
    wait(3s)
    each(Gesture.all).make(tab, measure_4)
    expect elva.measures_left() == [4, 8] and is_told(tab)
    expect tab.count(css(".replaced li")) == 1

    tab.click(measure_4)
    expect elva.ann.send(Server.sheets.of_choir(elva.id)).ticked.map(it => copy it.pencil)
      == [some("G4")]
  })
}

test "a double click on a line that hasn't changed ticks it once" {
  play(() => {
    elva = open_one_song().elva
    tab = open_sheet(elva)
    Gesture.double_click.make(tab, "Tick off Koit, m. 8, Alto II, pitch")
    expect elva.measures_left() == [4] and tab.is_visible("Ticked off (1)") and not is_told(tab)
  })
}

test "a line that gains an erasure stops the first press on it, or on its song" {
  play(() => {
    OneSong { elva, bo, festival, at, .. } = open_one_song()
    printout = elva.first_line()
    festival.revise(at[4], "G4", first: "F4", second: "F4")
    (tab, button) = (open_sheet(elva), each(measure_4, whole_song))
    _ = bo.ann.send(Server.ticks.tick(printout))
    wait(15m)
    Gesture.click.make(tab, button)
    expect elva.steps() == ["erase F♯4, write G4", "write G4"] and is_told(tab)
    tab.click(button)
    expect not elva.measures_left().has(4)
  })
}
