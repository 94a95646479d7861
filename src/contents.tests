import calls { Seen }
import server/scenarios
import ./helpers { Festival, ThreeSongs, add_choir, open_three_songs, place_in }
import ./main { play }
import ./printings { PrintingDetails }
import ./reports { Mistake }
import ./songs { SongDetails }
import ./answers
import ./ticks

with scenarios

// As in "Book: Koit, Tuljak".
fn held(festival: Festival) -> List<Text> {
  all_songs = festival.committee.send(Server.songs.list())
  festival.committee.send(Server.printings.list()).map(printing => {
    holds = all_songs.filter(song => not printing.lacks.has(song.id))
    "{printing.details.name}: {holds.map(song => copy song.details.title).join(", ")}"
  })
}

const all_held: List<Text> = ["Book: Koit, Põhjamaa, Tuljak", "Leaflet: Koit, Põhjamaa, Tuljak"]

fn mistake_in(song_id: Str, printing_id: Str) -> Mistake {
  Mistake { place: place_in(song_id, 3), printing_id, says: "F4", should_be: none }
}

test "the committee takes songs out and puts them back, many in one save, and a conductor can't" {
  play(() => {
    ThreeSongs { elva, festival, book, koit, tuljak, pohjamaa, .. } = open_three_songs()
    expect held(festival) == all_held
    festival.take_out(book, [koit, pohjamaa])
    expect held(festival) == ["Book: Tuljak", "Leaflet: Koit, Põhjamaa, Tuljak"]

    swapping = Server.contents.change(book, Map.of([koit, tuljak], id => (copy id, id == koit)))
    expect elva.ann.send(swapping) fails e and e.kind is :forbidden
    festival.committee.send(swapping)
    expect held(festival)[0] == "Book: Koit"
  })
}

test "a new song or printing is left out only where its form said so" {
  play(() => {
    ThreeSongs { festival, leaflet, koit, .. } = open_three_songs()
    kai = festival.committee
    _ = kai.send(Server.songs.add(SongDetails { title: "Öö", composer: "Saar" }, [leaflet]))
    _ = kai.send(Server.printings.add(PrintingDetails { name: "Third", description: "" }, [koit]))
    expect held(festival) == [
      "Book: Koit, Öö, Põhjamaa, Tuljak",
      "Leaflet: Koit, Põhjamaa, Tuljak",
      "Third: Öö, Põhjamaa, Tuljak",
    ]
  })
}

test "a song or a printing can be removed whatever is left out, and then can't be named" {
  play(() => {
    ThreeSongs { festival, book, leaflet, koit, .. } = open_three_songs()
    kai = festival.committee
    id = kai.send(Server.songs.add(SongDetails { title: "Aeg", composer: "Saar" }, [book]))
    kai.send(Server.songs.remove(Seen.of(kai.send(Server.songs.list())[0])))
    expect festival.take_out(book, [id]) fails e and e.kind is :not_found

    festival.take_out(leaflet, [koit])
    kai.send(Server.printings.remove(Seen.of(kai.send(Server.printings.list())[1])))
    expect festival.take_out(leaflet, [koit]) fails e and e.kind is :not_found
    expect kai.send(Server.printings.list()).map(it => it.lacks.size) == [0]
  })
}

test "a tick keeps its song in that printing, and the rest of the save is refused with it" {
  play(() => {
    ThreeSongs { elva, festival, book, leaflet, koit, pohjamaa, .. } = open_three_songs()
    id = elva.tick_in(koit) else panic("it's a new mark")
    expect festival.take_out(book, each([pohjamaa, koit], [koit, pohjamaa])) fails e
      and e.message
        == "Koit (Lüdig) has to stay in Book, since a choir has a tick there. Nothing was saved."
    expect held(festival) == all_held

    festival.take_out(leaflet, [koit])
    elva.ann.send(Server.ticks.undo(id))
    festival.take_out(book, [koit, pohjamaa])
  })
}

test "a report keeps its song in that printing until it's answered" {
  play(() => {
    ThreeSongs { elva, festival, book, leaflet, koit, tuljak, .. } = open_three_songs()
    id = elva.ann.send(Server.reports.send(mistake_in(tuljak, leaflet)))
    expect festival.take_out(leaflet, [tuljak]) fails e
      and e.message.starts_with("Tuljak (Härma) has to stay in Leaflet, since a report")
    festival.take_out(leaflet, [koit])
    festival.take_out(book, [tuljak])

    festival.committee.send(Server.answers.decline(id, "No"))
    festival.take_out(leaflet, [tuljak])
    expect held(festival) == ["Book: Koit, Põhjamaa", "Leaflet: Põhjamaa"]
  })
}

test "an old screen's tick is recorded after its song was taken out, and counts once it's back" {
  play(() => {
    ThreeSongs { elva, festival, book, koit, .. } = open_three_songs()
    shown = elva.line_in(koit)
    festival.take_out(book, [koit])
    expect elva.ann.send(Server.ticks.tick(shown)) is not none
    festival.take_out(book, [koit])  // It's out already, so the tick doesn't refuse this.

    festival.put_back(book, [koit])
    expect elva.steps() == ["write F♯4"]
    expect elva.ann.send(Server.ticks.tick(shown)) is none
  })
}
