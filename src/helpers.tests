// A small festival for scenes to start from.
import calls { Edit, Seen }
import test_tabs { BrowserTab, css }
import server/scenarios { TestClient }
import ../share/places { Aspect, Place, Voice }
import ../share/readings { Reading }
import ./account { signed_in }
import ./choirs { ChoirDetails }
import ./printings { PrintingDetails }
import ./rulings { NewCorrection, PrintedAs, Version, Wording }
import ./songs { SongDetails }
import ./corrections

// The committee's client, and the ids of two songs and two printings.
pub data Festival { committee: TestClient, koit: Text, tuljak: Text, first: Text, second: Text }

pub fn open_festival() -> Festival {
  committee = signed_in("admin")
  Festival {
    tuljak: add_song(committee, "Tuljak", "Miina Härma"),
    koit: add_song(committee, "Koit", "Mihkel Lüdig"),
    first: add_printing(committee, "First printing"),
    second: add_printing(committee, "Second printing"),
    committee,
  }
}

pub fn add_song(committee: TestClient, title: Str, composer: Str) -> Text {
  committee.send(Server.songs.add(SongDetails { title, composer }))
}

pub fn add_printing(committee: TestClient, name: Str) -> Text {
  committee.send(Server.printings.add(PrintingDetails { name, description: "" }))
}

pub fn add_choir(conductor: TestClient, name: Str, printing_id: Str) -> Text {
  conductor.send(Server.choirs.add(ChoirDetails { name, printing_id }))
}

pub fn place_in(
  song_id: Str,
  measure: Int,
  voice: Voice = :alto,
  aspect: Aspect = :pitch,
) -> Place {
  Place { song_id, measure, voice, aspect, detail: "" }
}

// An empty text stands for a printing that nobody has looked at.
pub fn Festival.wording(self, right: Str, first: Str, second: Str) -> Wording {
  printed: List<PrintedAs> = [
    PrintedAs { printing_id: @first, says: Reading.of(first) },
    PrintedAs { printing_id: @second, says: Reading.of(second) },
  ]

  Wording { reading: right, printed }
}

pub fn Festival.record(self, place: Place, right: Str, first: Str, second: Str) -> Text {
  wording = @wording(right, first, second)
  @committee.send(Server.rulings.record(NewCorrection { place, wording }))
}

// The correction that most scenes use. Only the first printing is wrong.
pub fn Festival.record_f_sharp(self) -> Text {
  @record(place_in(@koit, 12), "F#4", first: "F4", second: "F#4")
}

pub fn Festival.revise(self, id: Str, right: Str, first: Str, second: Str) {
  saved = @committee.send(Server.corrections.one(id)).wording
  _ = @committee.send(Server.rulings.revise(id, Edit.of(saved, @wording(right, first, second))))
}

pub fn Festival.withdraw(self, id: Str) {
  seen = Seen.of(@committee.send(Server.corrections.one(id)).version)
  @committee.send(Server.rulings.set_withdrawn(seen, true))
}

// What a column of the screen's table holds. The first is 1.
pub fn column(tab: BrowserTab, number: Int) -> List<Text> {
  tab.texts(css("tbody tr > :nth-child({number})"))
}
