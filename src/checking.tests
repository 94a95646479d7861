import test_tabs { BrowserTab, css }
import server/scenarios { wait }
import ./helpers { Rehearsal, add_printing, open_one_song, open_rehearsal, place_in }
import ./main { play }
import ./corrections

with scenarios

test "the committee checks a printing that turns up late, and its choirs get their list"
    with test_tabs {
  play(() => {
    elva = open_rehearsal()
    festival = elva.festival
    _ = festival.record(place_in(festival.koit(), 3), "A4", first: "G4", second: "")
    festival.withdraw(festival.record(place_in(festival.koit(), 5), "A4", first: "G4", second: ""))
    elva.choose_printing(add_printing(festival.committee, "Third printing"))
    expect elva.steps().is_empty()

    tab = festival.committee.open_tab("/repertoire")
    expect tab.texts(css(".printings a")) == ["Check 1 place", "Check 2 places"]
    tab.click("Check 2 places")
    expect tab.texts(css(".unchecked a")) == ["Koit, m. 3", "Koit, m. 12"]
    tab.click("It says that at Koit, m. 3, Alto, pitch")
    tab.type("What it says at Koit, m. 12, Alto, pitch", "e1")
    tab.click("Save Koit, m. 12, Alto, pitch")
    expect tab.is_visible("Every correction has been checked in this printing.")
    expect elva.steps() == ["write F♯4"]
  })
}

test "a late check keeps a newer reading, and doesn't overwrite what someone else found" {
  play(() => {
    elva = open_rehearsal()
    (kai, first) = (elva.festival.committee, elva.festival.first)
    elva.festival.revise(elva.sharp(), "G4", first: "", second: "")
    kai.send(Server.checking.found(elva.sharp(), first, "F♯4"))
    kai.send(Server.checking.found(elva.sharp(), first, "fis1"))
    expect elva.steps() == ["write G4"]

    overwriting = Server.checking.found(elva.sharp(), first, "G4")
    expect kai.send(overwriting) fails e and e.message.contains("has found “F♯4” there")
    expect elva.conductor.send(overwriting) fails e and e.kind is :forbidden
  })
}

test "a printing that's found to be right from an old checklist says what that showed" {
  play(() => {
    elva = open_rehearsal()
    elva.festival.revise(elva.sharp(), "G4", first: "", second: "")
    finding = Server.checking.found_as_shown(elva.sharp(), elva.festival.first, Seen.of("F♯4"))
    expect elva.conductor.send(finding) fails e and e.kind is :forbidden
    elva.festival.committee.send(finding)
    expect elva.sheet().lines[0].verdict.printed == "F♯4"
  })
}

test "a reading that changes on the checklist stops the first press, so the book is read again"
    with test_tabs {
  play(() => {
    elva = open_rehearsal()
    elva.festival.revise(elva.sharp(), "F#4", first: "", second: "")
    tab = elva.festival.committee.open_tab("/repertoire/printings/{elva.festival.first}")
    elva.festival.revise(elva.sharp(), "G4", first: "", second: "")
    wait(3s)
    tab.click("It says that at Koit, m. 12, Alto, pitch")
    expect tab.texts(css(".unchecked .reading")) == ["G4"]
    expect elva.sheet().tally.unchecked == 1

    tab.click("It says that at Koit, m. 12, Alto, pitch")
    expect tab.is_visible("Every correction has been checked in this printing.")
  })
}

// ## What's typed beside "It says that"

const at_24 = "Koit, m. 24, Alto, pitch"
const at_28 = "Koit, m. 28, Bass, pitch"

fn open_checklist(elva: Rehearsal) -> BrowserTab {
  elva.festival.committee.open_tab("/repertoire/printings/{elva.festival.first}")
}

fn in_book(elva: Rehearsal, measure: Int) -> Text? {
  printed = elva.festival.committee.send(Server.corrections.one(elva.at(measure))).wording.printed
  printed.first_where(it => it.printing_id == elva.festival.first)?.says
}

fn has_message(tab: BrowserTab) -> Bool { tab.texts(css("[role=alert]")).any(it => it != "") }

fn is_told_to_save_or_clear(tab: BrowserTab) -> Bool {
  tab.has_text(css("body"), "Save it or clear it")
}

test "“It says that” saves nothing while its box has a reading, which can then be saved"
    with test_tabs {
  play(() => {
    elva = open_one_song()
    tab = open_checklist(elva)
    tab.type("What it says at {at_24}", "A4")
    tab.click("It says that at {at_24}")
    expect in_book(elva, 24) is none and is_told_to_save_or_clear(tab)
    expect tab.value("What it says at {at_24}") == "A4" and has_message(tab)

    tab.click("Save {at_24}")
    expect in_book(elva, 24) == "A4" and not has_message(tab)
    expect elva.steps() == ["write F♯4", "write G4", "write B4"]
  })
}

test "neither spaces nor another row's box stop “It says that”" with test_tabs {
  play(() => {
    elva = open_one_song()
    tab = open_checklist(elva)
    tab.type("What it says at {at_28}", "A2")
    tab.type("What it says at {at_24}", "  ")
    tab.click("It says that at {at_24}")
    expect in_book(elva, 24) == "B4" and elva.measures_left() == [4, 8]
    expect tab.value("What it says at {at_28}") == "A2" and in_book(elva, 28) is none
    expect not has_message(tab)
  })
}

test "being told to clear the box doesn't use up the stop for a reading that has changed"
    with test_tabs {
  play(() => {
    elva = open_one_song()
    tab = open_checklist(elva)
    tab.type("What it says at {at_24}", "A4")
    elva.festival.revise(elva.at(24), "C5", first: "", second: "B4")
    wait(3s)
    tab.click("It says that at {at_24}")
    tab.type("What it says at {at_24}", "")
    tab.click("It says that at {at_24}")
    expect in_book(elva, 24) is none and has_message(tab)
    tab.click("It says that at {at_24}")
    expect in_book(elva, 24) == "C5"
  })
}

// `saved` is what "Save" records for it, and is empty if that refuses it.
table Entry  | text: Str  | saved: Str | is_blank: Bool {
  nothing    | ""         | ""         | true
  spaces     | " \u{a0} " | ""         | true
  other_note | " a1"      | "A4"       | false
  right_note | "B4"       | "B4"       | false
  unclear    | "A"        | ""         | false
}

type Deed = type_in(Entry) | reload | look_at_the_correction | say_that | save

data Turn { is_at_24: Bool, deed: Deed }

test "a printing is recorded as saying what's in its row's box, or if that's blank, what's shown" (
  turns: [Turn; 10],
) with test_tabs {
  set_time_limit(5m)
  play(() => {
    elva = open_one_song()
    tab = open_checklist(elva)
    for Turn { is_at_24, deed } in turns {
      (measure, label, shown) = if is_at_24 { (24, at_24, "B4") } else { (28, at_28, "G2") }
      if in_book(elva, measure) is not none { continue }
      box = "What it says at {label}"
      typed = tab.value(box)
      entry = Entry.all.first_where(it => it.text == typed) else panic("it was typed")
      var expected = ""
      match deed {
        :type_in(next) => tab.type(box, next.text)
        :reload => tab.reload()
        :look_at_the_correction => {
          tab.click("Koit, m. {measure}")
          tab.back()
        }
        :say_that => {
          tab.click("It says that at {label}")
          expect is_told_to_save_or_clear(tab) == not entry.is_blank
          if entry.is_blank { expected = shown }
        }
        :save => {
          tab.click("Save {label}")
          expected = entry.saved
        }
      }

      wait(1s)
      expect (in_book(elva, measure) else "") == expected
      if expected == "" and not entry.is_blank and deed is not :type_in(_) {
        expect tab.value(box) == typed
      }
    }
  })
}
