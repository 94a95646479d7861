// A choir's list and counts follow its programme.
import test_tabs { css }
import server/scenarios { wait }
import ../share/selections { Selection }
import ./helpers { Rehearsal, add_choir, column, open_three_songs, place_in }
import ./main { play }
import ./older_release { OlderCorrection, open_older_rehearsal }
import ./songs { SongDetails }
import ./tallies { Tally }
import ./choirs
import ./progress
import ./sheets
import ./ticks
import ./printings
import ./programmes

with scenarios, test_tabs

// As in "Koit in Book: F4, erase F♯4, write G4", where F4 is what's printed.
fn lines(elva: Rehearsal) -> List<Text> {
  (listed, steps) = (elva.sheet().lines, elva.steps())
  List.filled_by(listed.size, i => {
    line = listed[i]
    "{line.song.details.title} in {line.printing}: {line.verdict.printed else "?"}, {steps[i]}"
  })
}

// The list, the front page and the overview have to agree on this.
fn tally(elva: Rehearsal) -> Tally {
  on_list = elva.sheet().tally
  [own] = elva.conductor.send(Server.choirs.mine()) else panic("she has one choir")
  [row] = elva.festival.committee.send(Server.progress.of_choirs()) else panic("there's one choir")
  expect own.tally == on_list
  expect Tally {
    songs: row.songs,
    left: row.left,
    erasures: row.erasures,
    done: row.done,
    unchecked: row.unchecked,
  } == on_list

  on_list
}

const koit_in_book = "Koit in Book: F4, write F♯4"
const tuljak_in_book = "Tuljak in Book: F4, write F♯4"
const tuljak_in_leaflet = "Tuljak in Leaflet: E4, write F♯4"
const pohjamaa_in_leaflet = "Põhjamaa in Leaflet: G4, write F♯4"

test "a song that the main printing lacks is named as left out, until another is named for it" {
  play(() => {
    elva = open_three_songs()
    (festival, pohjamaa) = (elva.festival, elva.festival.pohjamaa())
    tab = elva.open_sheet()
    expect lines(elva) == [koit_in_book, tuljak_in_book] and tab.count(css(".left-out")) == 0
    expect tab.has_text(css(".summary"), "yet to check 1 place")

    festival.take_out(festival.first, [pohjamaa])
    tab.reload()
    expect tab.count(css(".summary .warning")) == 0 and tally(elva) == Tally { songs: 2, left: 2 }
    expect tab.has_text(css(".left-out"), "left out: Põhjamaa")

    elva.choose(pohjamaa, :named(festival.second))
    expect lines(elva) == [koit_in_book, pohjamaa_in_leaflet, tuljak_in_book]
    tab.reload()
    headings: List<Text> = ["Koit Lüdig Book", "Põhjamaa Vinter Leaflet", "Tuljak Härma Book"]
    expect tab.texts(css(".song h2")) == headings and tab.count(css(".left-out")) == 0
  })
}

test "the altos' printout names each song's printing, and the songs that are left out" {
  play(() => {
    elva = open_three_songs()
    festival = elva.festival
    elva.choose(festival.pohjamaa(), :named(festival.second))
    elva.choose(festival.tuljak(), :not_sung)
    tab = elva.open_sheet()
    tab.click("Altos 2")
    tab.set_printing(true)
    expect tab.is_visible("For the altos only.")
    expect tab.is_visible(css("h2 .printing", text: "Leaflet")) and tab.is_visible(css(".left-out"))
    expect tab.texts(css(".song h2")) == ["Koit Lüdig Book", "Põhjamaa Vinter Leaflet"]
  })
}

test "a dropped song isn't counted, and its mark comes back with the erasure that has come due" {
  play(() => {
    elva = open_three_songs()
    (festival, tuljak, in_tuljak) = (elva.festival, elva.festival.tuljak(), elva.at(12, "Tuljak"))
    _ = elva.tick_in(tuljak)
    elva.choose(tuljak, :not_sung)
    expect tally(elva) == Tally { songs: 2, left: 1, unchecked: 1 }
    expect festival.committee.open_tab("/corrections/{in_tuljak}").texts(css(".stats dd"))
      == ["0", "0"]

    before = elva.sheet()
    festival.withdraw(in_tuljak)
    expect elva.sheet() == before and before.ticked.is_empty()

    elva.choose(tuljak, :follow_main)
    expect lines(elva) == [koit_in_book, "Tuljak in Book: F4, erase F♯4"]
  })
}

test "marks stay with the books when a song or the whole choir changes printing" {
  play(() => {
    elva = open_three_songs()
    (festival, tuljak) = (elva.festival, elva.festival.tuljak())
    for song in [festival.koit(), tuljak] { _ = elva.tick_in(song) }
    elva.choose(tuljak, :named(festival.second))
    expect lines(elva) == [tuljak_in_leaflet]

    elva.choose_printing(festival.second)
    expect lines(elva) == [pohjamaa_in_leaflet, tuljak_in_leaflet]
    elva.choose_printing(festival.first)
    expect lines(elva) == [tuljak_in_leaflet]
    expect tally(elva) == Tally { songs: 3, left: 1, done: 1, unchecked: 1 }
    expect elva.sheet().ticked.map(it => copy it.song) == ["Koit"]

    elva.choose(tuljak, :follow_main)
    expect tally(elva) == Tally { songs: 3, done: 2, unchecked: 1 }
  })
}

test "older readings are offered only for the books that a song is sung from" {
  play(() => {
    elva = open_three_songs()
    festival = elva.festival
    festival.revise(elva.sharp(), "G4", first: "F4", second: "F#4")
    (choice, printing_ids): (Selection, List<Text>) =
      each((:follow_main, [festival.first]), (:named(festival.second), []), (:not_sung, []))
    elva.choose(festival.koit(), choice)
    replaced = elva.sheet().replaced
    expect replaced.map(it => copy it.instruction.books.printing_id) == printing_ids
  })
}

test "a tick that's overtaken by a change of printing goes to the books that the screen showed" {
  play(() => {
    elva = open_three_songs()
    (bo, tab, tuljak) = (elva.second_conductor(), elva.open_sheet(), elva.festival.tuljak())
    tab.set_network(:late_request(5s))
    tab.click("Tick off Tuljak, m. 12, Alto, pitch")
    bo.choose(tuljak, :named(elva.festival.second))
    tab.set_network(:ok)
    wait(20s)
    expect lines(elva) == [koit_in_book, tuljak_in_leaflet]
    bo.choose(tuljak, :follow_main)
    expect lines(elva) == [koit_in_book]
  })
}

test "an old screen's tick for a dropped song counts once it's sung again" {
  play(() => {
    elva = open_three_songs()
    koit = elva.festival.koit()
    shown = elva.line_in(koit)
    elva.choose(koit, :not_sung)
    expect elva.conductor.send(Server.ticks.tick(shown)) is not none and tally(elva).done == 0
    elva.choose(koit, :follow_main)
    expect lines(elva) == [tuljak_in_book] and tally(elva).done == 1
  })
}

test "a choir that sings no song is told so, and doesn't count as having every correction" {
  play(() => {
    elva = open_three_songs()
    festival = elva.festival
    for song in [festival.koit(), festival.tuljak(), festival.pohjamaa()] {
      elva.choose(song, :not_sung)
    }

    for path in ["/", "/choirs/{elva.id}"] {
      expect elva.conductor.open_tab(path).texts(css(".summary strong"))
        == ["This choir sings none of the festival's songs"]
    }

    office = festival.committee.open_tab("/progress")
    expect office.texts(css(".stats dd")) == ["1", "0", "0", "0"] and column(office, 8) == ["None"]

    // The new song has no corrections, so Elva has all that it needs.
    _ = festival.committee.send(Server.songs.add(SongDetails { title: "Öö", composer: "Saar" }, [
      festival.second,
    ]))
    tartu = Rehearsal { ..elva, id: add_choir(elva.conductor, "Tartu", festival.second) }
    office.reload()
    expect office.texts(css(".stats dd")) == ["2", "1", "1", "0"]
      and column(office, 8) == ["1", "3"]
    expect elva.open_sheet().has_text(css(".left-out"), "left out: Koit · Põhjamaa · Tuljak")
    expect tartu.open_sheet().has_text(css(".left-out"), "left out: Öö")
  })
}

test "a report begun from the list offers the printing that the chosen song is sung from" {
  play(() => {
    elva = open_three_songs()
    (festival, pohjamaa) = (elva.festival, elva.festival.pohjamaa())
    festival.take_out(festival.first, [pohjamaa])
    elva.choose(pohjamaa, :named(festival.second))
    elva.choose(festival.tuljak(), :not_sung)
    tab = elva.open_sheet()
    tab.click("Report a mistake")
    offered = ["Põhjamaa (Vinter)", "Koit (Lüdig)", "Tuljak (Härma)", "Koit (Lüdig)"].map(song => {
      tab.type("Song", song)
      tab.value("Your printing")
    })

    expect offered == [festival.second, festival.first, "", festival.first]

    // She may have another book in her hand.
    tab.type("Your printing", "Leaflet")
    tab.type("Measure", "3")
    tab.type("Voice", "Alto")
    tab.type("What's wrong", "Pitch")
    tab.type("What it says", "A4")
    if each(false, true) { tab.reload() }
    tab.click("Send to the committee")
    expect tab.texts(css("h1")) == ["Koit, m. 3, Alto"] and tab.is_visible("Leaflet says")
  })
}

test "older data opens with every song held and following the main printing, and keeps its ticks" {
  corrections = [12, 13].map(measure => OlderCorrection {
    id: "{measure}",
    place: place_in("koit", measure),
    right: "F♯4",
    first: "F4",
    is_ticked: measure == 12,
  })

  older_release.play(corrections, () => {
    festival = open_older_rehearsal().festival
    kai = festival.committee
    expect kai.send(Server.printings.list()).map(printing => printing.lacks.size) == [0, 0]
    [koit] = kai.send(Server.programmes.of_choir("tartu")).entries else panic("there's one song")
    expect koit.choice is :follow_main and koit.sung_from == "first"

    sheet = kai.send(Server.sheets.of_choir("tartu"))
    expect sheet.lines.map(it => it.place.measure) == [13]
      and sheet.ticked.map(it => it.place.measure) == [12]
    expect sheet.tally == Tally { songs: 1, left: 1, done: 1 }
    expect festival.take_out("first", ["koit"]) fails e and e.message.contains("has a tick there")
  })
}
