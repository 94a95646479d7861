import calls { Seen }
import test_tabs { css }
import server/scenarios { wait }
import ./helpers { Festival, add_choir, column, open_three_songs, place_in }
import ./main { play }
import ./printings { PrintingDetails }
import ./reports { Mistake }
import ./songs { SongDetails }
import ./answers
import ./checking
import ./ticks
import ./sheets

with scenarios

// As in "Book: Koit, Tuljak".
fn held(festival: Festival) -> List<Text> {
  all_songs = festival.committee.send(Server.songs.list())
  festival.committee.send(Server.printings.list()).map(printing => {
    holds = all_songs.filter(song => not printing.lacks.has(song.id))
    "{printing.details.name}: {holds.map(song => copy song.details.title).join(", ")}"
  })
}

const all_held: List<Text> = ["Book: Koit, Põhjamaa, Tuljak", "Leaflet: Koit, Põhjamaa, Tuljak"]

fn mistake_in(song_id: Str, printing_id: Str) -> Mistake {
  Mistake { place: place_in(song_id, 3), printing_id, says: "F4", should_be: none }
}

test "the committee takes songs out and puts them back, many in one save, and a conductor can't" {
  play(() => {
    elva = open_three_songs()
    (festival, koit) = (elva.festival, elva.festival.koit())
    expect held(festival) == all_held
    festival.take_out(festival.first, [koit, festival.pohjamaa()])
    expect held(festival) == ["Book: Tuljak", "Leaflet: Koit, Põhjamaa, Tuljak"]

    swapping = Server.contents.change(
      festival.first,
      Map.of([koit, festival.tuljak()], id => (copy id, id == koit)),
    )
    expect elva.conductor.send(swapping) fails e and e.kind is :forbidden
    festival.committee.send(swapping)
    expect held(festival)[0] == "Book: Koit"
  })
}

test "a new song or printing is left out only where its form said so" {
  play(() => {
    elva = open_three_songs()
    festival = elva.festival
    kai = festival.committee
    _ = kai.send(Server.songs.add(SongDetails { title: "Öö", composer: "Saar" }, [festival.second]))
    _ = kai.send(Server.printings.add(PrintingDetails { name: "Third", description: "" }, [
      festival.koit(),
    ]))
    expect held(festival) == [
      "Book: Koit, Öö, Põhjamaa, Tuljak",
      "Leaflet: Koit, Põhjamaa, Tuljak",
      "Third: Öö, Põhjamaa, Tuljak",
    ]
  })
}

test "a song or a printing can be removed whatever is left out, and then can't be named" {
  play(() => {
    elva = open_three_songs()
    (festival, koit) = (elva.festival, elva.festival.koit())
    kai = festival.committee
    id = kai.send(Server.songs.add(SongDetails { title: "Aeg", composer: "Saar" }, [
      festival.first,
    ]))
    kai.send(Server.songs.remove(Seen.of(kai.send(Server.songs.list())[0])))
    expect festival.take_out(festival.first, [id]) fails e and e.kind is :not_found

    festival.take_out(festival.second, [koit])
    kai.send(Server.printings.remove(Seen.of(kai.send(Server.printings.list())[1])))
    expect festival.take_out(festival.second, [koit]) fails e and e.kind is :not_found
    expect kai.send(Server.printings.list()).map(it => it.lacks.size) == [0]
  })
}

test "a tick keeps its song in that printing, and the rest of the save is refused with it" {
  play(() => {
    elva = open_three_songs()
    (festival, koit, pohjamaa) = (elva.festival, elva.festival.koit(), elva.festival.pohjamaa())
    id = elva.tick_in(koit) else panic("it's a new mark")
    expect festival.take_out(festival.first, each([pohjamaa, koit], [koit, pohjamaa])) fails e
      and e.message
        == "Koit (Lüdig) has to stay in Book, since a choir has a tick there. Nothing was saved."
    expect held(festival) == all_held

    festival.take_out(festival.second, [koit])
    elva.conductor.send(Server.ticks.undo(id))
    festival.take_out(festival.first, [koit, pohjamaa])
  })
}

test "a report keeps its song in that printing until it's answered" {
  play(() => {
    elva = open_three_songs()
    (festival, tuljak) = (elva.festival, elva.festival.tuljak())
    id = elva.conductor.send(Server.reports.send(mistake_in(tuljak, festival.second)))
    expect festival.take_out(festival.second, [tuljak]) fails e
      and e.message.starts_with("Tuljak (Härma) has to stay in Leaflet, since a report")
    festival.take_out(festival.second, [festival.koit()])
    festival.take_out(festival.first, [tuljak])

    festival.committee.send(Server.answers.decline(id, "No"))
    festival.take_out(festival.second, [tuljak])
    expect held(festival) == ["Book: Koit, Põhjamaa", "Leaflet: Põhjamaa"]
  })
}

test "an old screen's tick is recorded after its song was taken out, and counts once it's back" {
  play(() => {
    elva = open_three_songs()
    (festival, koit) = (elva.festival, elva.festival.koit())
    shown = elva.line_in(koit)
    festival.take_out(festival.first, [koit])
    expect elva.conductor.send(Server.ticks.tick(shown)) is not none
    festival.take_out(festival.first, [koit])  // It's out already, so the tick doesn't refuse this.

    festival.put_back(festival.first, [koit])
    expect elva.steps() == ["write F♯4"]
    expect elva.conductor.send(Server.ticks.tick(shown)) is none
  })
}

// ## Where a printing lacks a song

test "it isn't on the checklist, and no correction shows it as unchecked or wrong" with test_tabs {
  play(() => {
    elva = open_three_songs()
    festival = elva.festival
    (pohjamaa, in_pohjamaa) = (festival.pohjamaa(), elva.at(12, "Põhjamaa"))
    tab = festival.committee.open_tab("/corrections")
    expect column(tab, 7) == ["In force", "Not fully checked", "In force"]
    festival.take_out(festival.first, [pohjamaa])
    festival.take_out(festival.second, [festival.tuljak()])
    tab.reload()
    expect column(tab, 6) == ["Book", "Leaflet", "Book"]
    expect column(tab, 7) == ["In force", "In force", "In force"]

    tab.visit("/corrections/{in_pohjamaa}")
    expect tab.texts(css(".printed strong, .printed .badge")) == ["Leaflet", "Needs pencil"]
    tab.visit("/repertoire/printings/{festival.first}")
    expect tab.is_visible("Every correction has been checked in this printing.")
    tab.visit("/")
    expect tab.texts(css(".desk strong")) == ["Record a correction"]

    festival.take_out(festival.second, [pohjamaa])
    tab.visit("/corrections/{in_pohjamaa}")
    expect tab.is_visible("No printing holds this song.")
  })
}

test "a new report or reading is refused" {
  play(() => {
    elva = open_three_songs()
    (festival, tuljak, in_tuljak) = (elva.festival, elva.festival.tuljak(), elva.at(12, "Tuljak"))
    (kai, refusal) = (festival.committee, "Leaflet doesn't hold Tuljak (Härma).")
    festival.take_out(festival.second, [tuljak])
    expect elva.conductor.send(Server.reports.send(mistake_in(tuljak, festival.second))) fails e
      and e.message == refusal
    expect festival.record(place_in(tuljak, 3), "G4", first: "F4", second: "F4") fails e
      and e.message == refusal
    expect festival.revise(in_tuljak, "G4", first: "F4", second: "D4") fails e
      and e.message == refusal

    id = festival.record(place_in(tuljak, 3), "G4", first: "F4", second: "")
    expect kai.send(Server.checking.found(id, festival.second, "F4")) fails e
      and e.message == refusal
    expect kai.send(Server.checking.found_as_shown(id, festival.second, Seen.of("G4"))) fails e
      and e.message == refusal
  })
}

test "its reading outlasts a revision, and counts again when the song is put back" with test_tabs {
  play(() => {
    elva = open_three_songs()
    (festival, tuljak, in_tuljak) = (elva.festival, elva.festival.tuljak(), elva.at(12, "Tuljak"))
    festival.take_out(festival.second, [tuljak])
    tab = festival.committee.open_tab("/corrections/{in_tuljak}")
    tab.click("Revise")
    expect tab.texts(css("dialog fieldset label")) == ["Book"]
    tab.type("Right reading", "G4")
    tab.click("Save the revision")
    expect tab.texts(css(".history li:first-child p"))
      == ["Changed the reading from “F♯4” to “G4”."]

    festival.put_back(festival.second, [tuljak])
    sheet = elva.conductor.send(
      Server.sheets.of_choir(add_choir(elva.conductor, "Tartu", festival.second))
    )
    line = sheet.lines.first_where(it => it.song.id == tuljak) else panic("it's listed")
    expect line.verdict.printed == "E4" and line.step.write == "G4"
    expect festival.committee.send(Server.checking.checklist(festival.second)).unchecked.is_empty()
  })
}

test "its reading outlasts a revision that was begun before the song went or came back"
    with test_tabs {
  play(() => {
    elva = open_three_songs()
    (festival, tuljak, in_tuljak) = (elva.festival, elva.festival.tuljak(), elva.at(12, "Tuljak"))
    was_held = each(true, false)
    if not was_held { festival.take_out(festival.second, [tuljak]) }
    tab = festival.committee.open_tab("/corrections/{in_tuljak}")
    tab.click("Revise")
    tab.type("Right reading", "G4")
    if was_held {
      festival.take_out(festival.second, [tuljak])
    } else {
      festival.put_back(festival.second, [tuljak])
    }

    wait(2s)

    // The first press is stopped, to show the other person's change.
    for _ in 0..2 { tab.click("Save the revision") }
    festival.put_back(festival.second, [tuljak])
    tab.reload()
    expect tab.texts(css(".reading")) == ["G4", "F4", "E4"]
  })
}

test "a new correction's form doesn't ask about it, or send what was typed for another song"
    with test_tabs {
  play(() => {
    elva = open_three_songs()
    festival = elva.festival
    festival.take_out(festival.first, [festival.tuljak()])
    tab = festival.committee.open_tab("/corrections/new")
    tab.type("Song", "Koit (Lüdig)")
    tab.type("Book", "E4")
    tab.type("Song", "Tuljak (Härma)")
    expect tab.texts(css("fieldset label")) == ["Leaflet"]

    tab.type("Measure", "3")
    tab.type("Voice", "Alto")
    tab.type("What's wrong", "Pitch")
    tab.type("Right reading", "G4")
    tab.type("Leaflet", "F")
    tab.click("Record the correction")
    expect tab.has_text(css("fieldset .field-error"), "doesn't settle which note")
    tab.type("Leaflet", "F4")
    tab.click("Record the correction")
    expect tab.texts(css(".reading")) == ["G4", "F4"]
  })
}

test "a report's form doesn't offer it" with test_tabs {
  play(() => {
    elva = open_three_songs()
    festival = elva.festival
    festival.take_out(festival.first, [festival.tuljak()])
    tab = elva.conductor.open_tab("/reports/new")
    tab.type("Your printing", "Book")
    tab.type("Song", "Koit (Lüdig)")
    expect tab.value("Your printing") == festival.first
    tab.type("Song", "Tuljak (Härma)")
    expect tab.value("Your printing") == ""
    expect tab.count(css("option[value=\"{festival.first}\"]")) == 0
  })
}

// ## The repertoire's screen

test "the committee chooses a printing's songs in one save, and a conductor reads them"
    with test_tabs {
  play(() => {
    elva = open_three_songs()
    festival = elva.festival
    _ = elva.tick_in(festival.koit())
    tab = festival.committee.open_tab("/repertoire")
    tab.click("Choose the songs in Book")
    tab.click("None")
    tab.click("Tuljak Härma")
    tab.click("Save")
    expect tab.has_text(css(".form-error"), "Koit (Lüdig) has to stay in Book")
      and held(festival) == all_held
    tab.click("Koit Lüdig")
    tab.click("Save")
    expect tab.count(css("dialog")) == 0

    ann = elva.conductor.open_tab("/repertoire")
    expect ann.texts(css(".contents summary")) == ["Holds 2 of 3 songs", "Holds 3 of 3 songs"]
    ann.click("Holds 2 of 3 songs")
    expect ann.is_visible("Koit · Tuljak") and ann.count(css("main button")) == 0
  })
}

test "two who change different songs of a printing both keep their change" with test_tabs {
  play(() => {
    elva = open_three_songs()
    festival = elva.festival
    festival.take_out(festival.first, [festival.tuljak()])
    tab = festival.committee.open_tab("/repertoire")
    tab.click("Choose the songs in Book")
    tab.click("Tuljak Härma")
    festival.take_out(festival.first, [festival.koit()])
    wait(each(0s, 3s))
    tab.click("Save")
    expect held(festival)[0] == "Book: Põhjamaa, Tuljak"
  })
}

test "adding a song or a printing starts with every box ticked" with test_tabs {
  play(() => {
    festival = open_three_songs().festival
    tab = festival.committee.open_tab("/repertoire")
    tab.click("Add a song")
    tab.type("Title", "Koit")
    tab.type("Composer", "Saar")
    expect tab.count(css("dialog input:checked")) == 2
    tab.click(css("dialog label", text: "Leaflet"))
    tab.click("Save")

    tab.click("Add a printing")
    tab.type("Name", "Third")
    expect tab.count(css("dialog input:checked")) == 4
    for song in ["Koit Lüdig", "Tuljak Härma"] { tab.click(song) }
    tab.click("Save")
    expect held(festival)[..2]
      == ["Book: Koit, Koit, Põhjamaa, Tuljak", "Leaflet: Koit, Põhjamaa, Tuljak"]
    tab.click("Holds 2 of 4 songs")
    expect tab.is_visible("Koit (Saar) · Põhjamaa")
  })
}
