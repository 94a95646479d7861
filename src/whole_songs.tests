// The button at a song's heading, which ticks off all that's left in it.
import test_tabs { BrowserTab, css }
import server/scenarios { becomes_true, wait }
import ./helpers {
  Rehearsal, add_choir, add_song, lines_on, open_fifty_places, open_one_song, open_two_songs,
  place_in, press_undo,
}
import ./main { play }
import ./checking
import ./progress

with scenarios, test_tabs

const all_of_koit = "Tick off all 4 in Koit"

fn buttons(tab: BrowserTab) -> List<Text> { tab.texts(css(".whole-song")) }
fn measures(tab: BrowserTab) -> Text { tab.texts(css(".measure")).join(" ") }

test "one press ticks off a song, and every count follows" {
  play(() => {
    elva = open_two_songs()
    festival = elva.festival
    tab = elva.open_sheet()
    expect buttons(tab) == ["Tick off all 4", "Tick off all 2"]
    tab.click(all_of_koit)
    expect tab.texts(css(".song h2")) == ["Tuljak Härma Book"]
    expect tab.count(css(".toast")) == 1 and tab.is_visible("Ticked off 4 places in Koit")
    for screen in [tab, elva.conductor.open_tab("/")] {
      expect screen.is_visible("2 places to mark") and screen.is_visible("4 of 6 done")
      expect screen.has_text(css(".summary"), "yet to check 1 place")
    }

    row = copy festival.committee.send(Server.progress.of_choirs())[0]
    expect (row.left, row.done, row.unchecked) == (2, 4, 1)
    tab.click("Ticked off (4)")
    expect tab.texts(css(".ticked small"))
      == ["F♯4", "G4", "D4", "G2"].map(mark => "Pencilled “{mark}” · ann · Mar 1")

    festival.committee.send(Server.checking.found(elva.at(24), festival.first, "A4"))
    expect becomes_true(5s, () => measures(tab) == "m.24 m.1 m.2")
    expect buttons(tab) == ["Tick off all 2"] and tab.is_visible("Tick off all 2 in Tuljak")
  })
}

test "Undo takes back the press and no earlier tick, and each place can be undone by itself" {
  play(() => {
    tab = open_two_songs().open_sheet()
    tab.click("Tick off Koit, m. 4, Alto, pitch")
    tab.click("Tick off all 3 in Koit")
    press_undo(tab)
    expect measures(tab) == "m.8 m.12 m.16 m.1 m.2" and tab.is_visible("Ticked off (1)")

    tab.click("Tick off all 3 in Koit")
    tab.click("Ticked off (4)")
    tab.click("Undo Koit, m. 8, Alto II, pitch")
    expect measures(tab) == "m.8 m.1 m.2"
  })
}

test "Undo takes back nothing once a colleague has ticked one of the places again, and says so" {
  play(() => {
    elva = open_one_song()
    bo = elva.second_conductor()
    tab = elva.open_sheet()
    tab.click("Tick off all 2 in Koit")
    elva.festival.revise(elva.at(4), "G4", first: "F4", second: "F4")
    _ = bo.tick_first()
    wait(2s)
    press_undo(tab)
    expect tab.has_text(
      css("body"),
      "One of those places has been ticked again since, so nothing was undone. "
        + "You can undo each place under “Ticked off”.",
    )

    ticked = elva.sheet().ticked
    expect measures(tab) == ""
    expect ticked.map(it => "{it.place.measure} {it.pencil else ""}") == ["4 G4", "8 G4"]
  })
}

test "two songs that share a title each have their own heading, lines and button" {
  play(() => {
    elva = open_one_song()
    festival = elva.festival
    other = add_song(festival.committee, "Koit", "Mägi")
    for measure in [2, 4] {
      _ = festival.record(place_in(other, measure), "A4", "G4", "G4")
    }

    tab = elva.open_sheet()
    expect tab.texts(css(".song h2, .whole-song, .measure")) == [
      "Koit Lüdig Book", "Tick off all 2", "m.4", "m.8",
      "Koit Mägi Book", "Tick off all 2", "m.2", "m.4",
    ]
  })
}

test "one press erases and pencils in, and Undo brings the same lines back" {
  play(() => {
    elva = open_two_songs()
    festival = elva.festival
    yesterday = elva.open_sheet()
    yesterday.click(all_of_koit)
    yesterday.close()
    festival.revise(elva.at(4), "G4", first: "F4", second: "F4")
    festival.withdraw(elva.at(8))
    wait(24h)

    tab = elva.open_sheet()
    to_erase: List<Text> = [
      "m.4 Alto Erase F♯4 Pencil in G4",
      "m.8 Alto II Erase G4 Sing as printed E4",
    ]
    expect lines_on(tab, only: ".erasing") == to_erase
    tab.click("Tick off all 2 in Koit")
    expect measures(tab) == "m.1 m.2" and not tab.has_text(css(".summary"), "erasers")
    press_undo(tab)
    expect lines_on(tab, only: ".erasing") == to_erase and measures(tab) == "m.4 m.8 m.1 m.2"
  })
}

test "a section's button is for its own places, and leaves those for all voices" {
  play(() => {
    tab = open_two_songs().open_sheet()
    tab.click("Basses 2")
    expect measures(tab) == "m.12 m.16" and buttons(tab).is_empty()
    tab.click("Altos 3")
    expect measures(tab) == "m.4 m.8 m.12" and buttons(tab) == ["Tick off the altos’ 2"]
    tab.click("Tick off the altos’ 2 in Koit")
    expect tab.is_visible("Ticked off 2 places in Koit")
    tab.click("Everyone")
    expect measures(tab) == "m.12 m.16 m.1 m.2" and tab.is_visible("Tick off all 2 in Koit")
  })
}

test "a press is for the printing that the song is sung from, and for one choir" {
  play(() => {
    elva = open_two_songs()
    (festival, koit) = (elva.festival, elva.festival.koit())
    tartu =
      Rehearsal { ..elva, id: add_choir(elva.conductor, "Tartu", festival.first) }.open_sheet()
    elva.choose(koit, :named(festival.second))
    tab = elva.open_sheet()
    tab.click("Tick off all 2 in Koit")
    wait(3s)
    expect measures(tab) == "m.1 m.2" and tartu.is_visible("6 places to mark")
    elva.choose(koit, :follow_main)
    wait(3s)
    expect measures(tab) == "m.4 m.8 m.12 m.16 m.1 m.2" and tartu.is_visible("6 places to mark")
  })
}

test "the committee has no button for a song, and nor has a printout" {
  play(() => {
    elva = open_two_songs()
    office = elva.festival.committee.open_tab("/choirs/{elva.id}")
    expect office.is_visible("6 places to mark") and office.count(css(".song button")) == 0
    tab = elva.open_sheet()
    tab.set_printing(true)
    expect buttons(tab).is_empty() and tab.texts(css(".song h2")).size == 2
  })
}

test "a press is saved once whatever the network does, and can still be undone" {
  play(() => {
    elva = open_two_songs()
    tab = elva.open_sheet()
    tab.set_network(each(:lost_request(1), :lost_reply(1), :repeat(5s)))
    tab.click(all_of_koit)
    expect becomes_true(30s, () => tab.is_visible("Ticked off 4 places in Koit"))
    expect tab.is_visible("Ticked off (4)")
    press_undo(tab)
    wait(1m)
    expect elva.measures_left() == [4, 8, 12, 16, 1, 2]
  })
}

test "a colleague's tick that gets there first isn't counted, or undone" {
  play(() => {
    elva = open_two_songs()
    (bo, tab) = (elva.second_conductor(), elva.open_sheet())
    tab.set_network(:late_request(5s))
    tab.click(all_of_koit)
    (bos_count, message) = each(
      (1, "Ticked off 3 places in Koit"),
      (3, "Ticked off 1 place in Koit"),
      (4, "Those places in Koit had already been ticked off."),
    )

    for _ in 0..bos_count { _ = bo.tick_first() }
    tab.set_network(:ok)
    expect becomes_true(10s, () => tab.is_visible(message))
    if bos_count < 4 { press_undo(tab) }
    wait(20s)  // The page has sent it again meanwhile, so the late request comes after the Undo.
    expect elva.measures_left() == [4, 8, 12, 16, 1, 2][bos_count..]
  })
}

test "a double click doesn't also tick the song that moves up" {
  play(() => {
    elva = open_two_songs()
    tab = elva.open_sheet()
    tab.resize(390, 800)
    tab.double_click(all_of_koit)
    expect elva.measures_left() == [1, 2]
  })
}

test "a long heading and its button fit on a phone, and one press ticks 50 places" {
  play(() => {
    elva = open_fifty_places()
    tab = elva.open_sheet()
    tab.resize(390, 800)
    button = "Tick off all 50 in Ta lendab mesipuu poole"
    expect not tab.overflows_horizontally(css("html"))
    expect not tab.overflows_horizontally(css(".song"))

    // A thumb that's going down the lines' buttons doesn't meet it.
    box = tab.bounding_box(button)
    expect box.x + box.width < tab.bounding_boxes(css(".line button"))[0].x

    tab.click(button)
    expect tab.count(css(".toast")) == 1 and elva.measures_left().is_empty()
    expect tab.is_visible("Ticked off 50 places in Ta lendab mesipuu poole")
    press_undo(tab)
    expect tab.is_visible("50 places to mark") and tab.is_visible(button)
  })
}
