// The order of a list. In a measure, it has the singers erase before they pencil in.
import test_tabs
import server/scenarios
import ../share/places { Place, Voice }
import ./helpers { lines_on, open_festival, open_one_song, open_rehearsal, place_in }
import ./main { play }
import ./sheets { Line }

with scenarios, test_tabs

test "a correction that's recorded again for more voices is erased before it's written" {
  play(() => {
    elva = open_rehearsal()
    _ = elva.tick_first()
    elva.festival.withdraw(elva.sharp())
    _ = elva.festival.record(place_in(elva.festival.koit(), 12, :all_voices), "F#4", "F4", "")
    expect elva.steps() == ["erase F♯4", "write F♯4"]
  })
}

test "a mark that's revised away is erased before the one that replaces it is written" {
  play(() => {
    elva = open_one_song()
    festival = elva.festival
    _ = elva.tick_first()
    festival.revise(elva.at(4), "F4", first: "F4", second: "F4")
    place = Place { ..place_in(festival.koit(), 4, :all_voices), detail: "beat 3" }
    _ = festival.record(place, "F#4", first: "F4", second: "F4")

    tab = elva.open_sheet()
    if each(false, true) { tab.click("Altos 3") }
    if each(false, true) { tab.set_printing(true) }
    expect lines_on(tab) == [
      "m.4 Alto Erase F♯4 Sing as printed F4",
      "m.4 All voices Printed F4 Pencil in F♯4",
      "m.8 Alto II Printed E4 Pencil in G4",
    ]
  })
}

test "a measure's lines erase, then erase and pencil in, and then pencil in" {
  play(() => {
    elva = open_one_song()
    (festival, koit) = (elva.festival, elva.festival.koit())
    voices: List<Voice> = [:soprano, :alto, :tenor, :bass]
    ids = voices.map(voice => festival.record(place_in(koit, 40, voice), "F#4", "F4", "F4"))
    var shown = elva.song_lines(koit)
    shown.revisions.retain((id, _) => ids[1..].has(id))
    _ = elva.tick_song(shown)
    festival.revise(ids[1], "G4", first: "F4", second: "F4")
    festival.revise(ids[2], "F4", first: "F4", second: "F4")
    festival.withdraw(ids[3])

    expect lines_on(elva.open_sheet()) == [
      "m.4 Alto Printed F4 Pencil in F♯4",
      "m.8 Alto II Printed E4 Pencil in G4",
      "m.40 Bass Erase F♯4 Sing as printed F4",
      "m.40 Tenor Erase F♯4 Sing as printed F4",
      "m.40 Alto Erase F♯4 Pencil in G4",
      "m.40 Soprano Printed F4 Pencil in F♯4",
    ]
  })
}

// Each singer keeps to her own part, so a place for more voices is the same note in her book.
fn mark_after(lines: [Line], singer: Place, mark: Text?) -> Text? {
  own_lines = lines.filter(line => line.place.covers(singer))
  if own_lines.last() is some(last) { copy last.step.write } else { mark }
}

test "wherever a correction is moved to, singers who follow the list from the top end up right" {
  (old_voice, (old_detail, new_detail)) = (each(Voice.all), each(("", "beat 3"), ("beat 3", "")))
  play(() => {
    festival = open_festival()
    elva = festival.open_elva()
    moves = Voice.all.map(new_voice => {
      place = place_in(festival.koit(), 1 + Int(new_voice), old_voice)
      (
        Place { ..place, detail: old_detail },
        Place { ..place, voice: new_voice, detail: new_detail },
      )
    })

    ids = moves.map(((from, _)) => festival.record(from, "F#4", first: "F4", second: ""))
    _ = elva.tick_song(elva.song_lines(festival.koit()))
    for id in ids { festival.withdraw(id) }
    for (_, to) in moves { _ = festival.record(to, "F#4", first: "F4", second: "") }

    lines = elva.sheet().lines
    expect lines.map(line => line.place.measure) == lines.map(line => line.place.measure).sorted()
    for (from, to) in moves {
      for voice in Voice.all {
        singer = Place { ..to, voice }
        had: Text? = if from.covers(singer) { "F♯4" } else { none }
        expect (mark_after(lines, singer, had) == "F♯4") == to.covers(singer)
      }
    }
  })
}

test "ticks and older readings go by measure, then withdrawn first, then by voice and detail" {
  play(() => {
    elva = open_one_song()
    (festival, koit) = (elva.festival, elva.festival.koit())
    places: List<Place> = [
      place_in(koit, 41, :soprano),
      Place { ..place_in(koit, 40, :alto), detail: "beat 10" },
      place_in(koit, 40, :bass),
      Place { ..place_in(koit, 40, :alto), detail: "beat 2" },
      place_in(koit, 40, :soprano),
    ]

    ids = places.map(place => festival.record(place, "F#4", "F4", "F4"))
    _ = elva.tick_song(elva.song_lines(koit))
    for id in ids {
      for right in ["G4", "A4"] { festival.revise(id, right, "F4", "F4") }
    }

    festival.revise(ids[1], "F4", "F4", "F4")
    for id in [copy ids[0], copy ids[2]] { festival.withdraw(id) }

    sheet = elva.sheet()
    in_order = [2, 4, 3, 1, 0].map(number => copy places[number])
    expect sheet.ticked.map(it => copy it.place)[2..] == in_order
    expect sheet.replaced.filter(it => it.step.write == "G4").map(it => copy it.place) == in_order
    expect sheet.lines.map(it => copy it.place)
      == [2, 1, 4, 3, 0].map(number => copy places[number])
  })
}
