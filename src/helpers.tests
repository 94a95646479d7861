// A small festival for scenes to start from.
import calls { Edit, Seen }
import test_tabs { BrowserTab, css }
import server/scenarios { TestClient }
import ../share/places { Aspect, Place, Voice }
import ../share/readings { Reading }
import ../share/selections { Selection }
import ./account { joined, signed_in }
import ./choirs { ChoirDetails }
import ./printings { PrintingDetails }
import ./programmes { Change }
import ./reports { Mistake }
import ./rulings { NewCorrection, PrintedAs, Version, Wording }
import ./sheets { Sheet }
import ./songs { SongDetails }
import ./ticks { Instruction, SongLines, SongTicks, TickId }
import ./conductors
import ./contents
import ./corrections

// The committee's client, and the ids of two printings. `songs` has ids too, by title.
pub data Festival {
  committee: TestClient,
  first: Text,
  second: Text,
  songs: Map<Text, Text> = Map(),
}

pub fn Festival.koit(self) -> Text { copy @songs["Koit"] }
pub fn Festival.tuljak(self) -> Text { copy @songs["Tuljak"] }
pub fn Festival.pohjamaa(self) -> Text { copy @songs["Põhjamaa"] }

// Each song has a title and a composer, and both printings hold them all.
fn festival_of(first: Str, second: Str, songs: [(Text, Text)]) -> Festival {
  committee = signed_in("admin")
  Festival {
    songs: Map.of(songs, ((title, composer)) => (copy title, add_song(committee, title, composer))),
    first: add_printing(committee, first),
    second: add_printing(committee, second),
    committee,
  }
}

pub fn open_festival() -> Festival {
  songs: List<(Text, Text)> = [("Tuljak", "Miina Härma"), ("Koit", "Mihkel Lüdig")]
  festival_of("First printing", "Second printing", songs)
}

pub fn add_song(committee: TestClient, title: Str, composer: Str) -> Text {
  committee.send(Server.songs.add(SongDetails { title, composer }))
}

pub fn add_printing(committee: TestClient, name: Str) -> Text {
  committee.send(Server.printings.add(PrintingDetails { name, description: "" }))
}

pub fn add_choir(conductor: TestClient, name: Str, printing_id: Str) -> Text {
  conductor.send(Server.choirs.add(ChoirDetails { name, printing_id }))
}

pub fn place_in(
  song_id: Str,
  measure: Int,
  voice: Voice = :alto,
  aspect: Aspect = :pitch,
) -> Place {
  Place { song_id, measure, voice, aspect, detail: "" }
}

// An empty text stands for a printing that nobody has looked at.
pub fn Festival.wording(self, right: Str, first: Str, second: Str) -> Wording {
  printed: List<PrintedAs> = [
    PrintedAs { printing_id: @first, says: Reading.of(first) },
    PrintedAs { printing_id: @second, says: Reading.of(second) },
  ]

  Wording { reading: right, printed }
}

pub fn Festival.record(self, place: Place, right: Str, first: Str, second: Str) -> Text {
  wording = @wording(right, first, second)
  @committee.send(Server.rulings.record(NewCorrection { place, wording }))
}

// The correction that most scenes use. Only the first printing is wrong.
pub fn Festival.record_f_sharp(self) -> Text {
  @record(place_in(@koit(), 12), "F#4", first: "F4", second: "F#4")
}

pub fn Festival.revise(self, id: Str, right: Str, first: Str, second: Str) {
  saved = @committee.send(Server.corrections.one(id)).wording
  _ = @committee.send(Server.rulings.revise(id, Edit.of(saved, @wording(right, first, second))))
}

pub fn Festival.withdraw(self, id: Str) { @set_withdrawn(id, true) }
pub fn Festival.reinstate(self, id: Str) { @set_withdrawn(id, false) }

fn Festival.set_withdrawn(self, id: Str, is_withdrawn: Bool) {
  seen = Seen.of(@committee.send(Server.corrections.one(id)).version)
  @committee.send(Server.rulings.set_withdrawn(seen, is_withdrawn))
}

pub fn Festival.take_out(self, printing_id: Str, song_ids: [Str]) {
  @committee.send(Server.contents.change(printing_id, Map.of(song_ids, id => (Text(id), false))))
}

pub fn Festival.put_back(self, printing_id: Str, song_ids: [Str]) {
  @committee.send(Server.contents.change(printing_id, Map.of(song_ids, id => (Text(id), true))))
}

// Reports that the first printing of Koit lacks a sharp in the altos' part.
pub fn Festival.report(self, sender: TestClient, measure: Int) -> Text {
  place = place_in(@koit(), measure)
  sender.send(Server.reports.send(Mistake {
    place,
    printing_id: @first,
    says: "f1",
    should_be: "fis1",
  }))
}

// ## Rehearsals to start from

// A choir, by its id, and one of its conductors.
pub data Rehearsal {
  festival: Festival,
  conductor: TestClient,
  id: Text,
  corrections: Map<(Text, Int), Text> = Map(),  // those that it opened with, by title and measure
}

pub fn Rehearsal.at(self, measure: Int, title: Str = "Koit") -> Text {
  copy @corrections[(Text(title), measure)]
}

// A correction of pitch: its song's title, measure and voice, what's right, and what the first and
// the second printing say.
type Misprint = (Text, Int, Voice, Text, Text, Text)

// Ann conducts the choir Elva, whose main printing is the first, and hasn't marked anything yet.
pub fn Festival.open_elva(self, misprints: [Misprint] = []) -> Rehearsal {
  ann = joined("ann")
  var elva = Rehearsal { festival: copy self, id: add_choir(ann, "Elva", @first), conductor: ann }
  for (title, measure, voice, right, first, second) in misprints {
    place = place_in(@songs[title], measure, voice)
    elva.corrections[(copy title, measure)] = @record(place, right, first, second)
  }

  elva
}

// Most scenes start here, with one line on the list.
pub fn open_rehearsal() -> Rehearsal {
  open_festival().open_elva([("Koit", 12, :alto, "F#4", "F4", "F#4")])
}

// That line's correction.
pub fn Rehearsal.sharp(self) -> Text { @at(12) }

// The first printing is Book, and the second is Leaflet.
pub fn book_and_leaflet(song_count: Int) -> Festival {
  songs: List<(Text, Text)> = [("Koit", "Lüdig"), ("Tuljak", "Härma"), ("Põhjamaa", "Vinter")]
  festival_of("Book", "Leaflet", songs[..song_count])
}

// Two lines, and two places that nobody has looked up in Book.
pub fn open_one_song() -> Rehearsal {
  book_and_leaflet(song_count: 1).open_elva([
    ("Koit", 4, :alto, "F#4", "F4", "F4"),
    ("Koit", 8, :alto_2, "G4", "E4", "E4"),
    ("Koit", 24, :alto, "B4", "", "B4"),
    ("Koit", 28, :bass, "G2", "", "G2"),
  ])
}

// Four lines in Koit, for several sections, and two in Tuljak.
pub fn open_two_songs() -> Rehearsal {
  book_and_leaflet(song_count: 2).open_elva([
    ("Koit", 4, :alto, "F#4", "F4", "F4"),
    ("Koit", 8, :alto_2, "G4", "E4", "E4"),
    ("Koit", 12, :all_voices, "D4", "C4", "D4"),
    ("Koit", 16, :bass, "G2", "A2", "G2"),
    ("Koit", 20, :alto, "A4", "A4", "A4"),
    ("Koit", 24, :alto, "B4", "", "B4"),
    ("Tuljak", 1, :soprano, "F#4", "F4", "F#4"),
    ("Tuljak", 2, :soprano, "F#4", "F4", "F#4"),
  ])
}

// In each song, what's listed depends on the printing.
pub fn open_three_songs() -> Rehearsal {
  book_and_leaflet(song_count: 3).open_elva([
    ("Koit", 12, :alto, "F#4", "F4", "F#4"),
    ("Tuljak", 12, :alto, "F#4", "F4", "E4"),
    ("Põhjamaa", 12, :alto, "F#4", "", "G4"),
  ])
}

// One song with a long title and 50 places to mark, in a printing with a long name.
pub fn open_fifty_places() -> Rehearsal {
  (printing, title) = ("Joint songs of the XXIX Song Celebration", "Ta lendab mesipuu poole")
  misprints: List<Misprint> = List.filled_by(50, i => (title, i + 1, :alto, "F#4", "F4", ""))
  festival_of(printing, "Leaflet", [(title, "Peep Sarapik")]).open_elva(misprints)
}

// ## What a conductor sees and does, through the server

pub fn Rehearsal.sheet(self) -> Sheet { @conductor.send(Server.sheets.of_choir(@id)) }

// The choir's list, as in "erase F♯4, write G4".
pub fn Rehearsal.steps(self) -> List<Text> {
  @sheet().lines.map(line => {
    var parts = List<Text>()
    if line.step.erase is some(mark) { parts.push("erase {mark}") }
    if line.step.write is some(mark) { parts.push("write {mark}") }
    parts.join(", ")
  })
}

pub fn Rehearsal.first_line(self) -> Seen<Instruction> { Seen.of(@sheet().lines[0].instruction) }

pub fn Rehearsal.tick_first(self) -> TickId? { @conductor.send(Server.ticks.tick(@first_line())) }

pub fn Rehearsal.choose_printing(self, printing_id: Str) {
  saved = @conductor.send(Server.choirs.settings(@id)).choir.details
  _ = @conductor.send(Server.choirs.update(@id, Edit.of(saved, ChoirDetails {
    ..saved,
    printing_id,
  })))
}

// The line of the one correction that the song has on the list.
pub fn Rehearsal.line_in(self, song_id: Str) -> Seen<Instruction> {
  lines = @sheet().lines
  [line] = lines.filter(it => it.song.id == song_id) else panic("it has one line")
  Seen.of(line.instruction)
}

pub fn Rehearsal.tick_in(self, song_id: Str) -> TickId? {
  @conductor.send(Server.ticks.tick(@line_in(song_id)))
}

// What a screen that's up to date would send for the whole song.
pub fn Rehearsal.song_lines(self, song_id: Str) -> SongLines {
  lines = @sheet().lines.filter(it => it.song.id == song_id)
  revisions = Map.of(lines, it => (copy it.instruction.correction_id, it.instruction.revision))
  SongLines { books: lines[0].instruction.books, song_id, revisions }
}

pub fn Rehearsal.tick_song(self, shown: SongLines) -> SongTicks {
  @conductor.send(Server.ticks.tick_song(Seen.of(shown)))
}

pub fn each_tick(saved: SongTicks) -> List<TickId> {
  saved.ids.map((correction_id, id) => TickId { books: saved.books, correction_id, id })
}

pub fn Rehearsal.measures_left(self) -> List<Int> { @sheet().lines.map(line => line.place.measure) }

// Changes one song of the programme, from a screen that's up to date.
pub fn Rehearsal.choose(self, song_id: Str, chosen: Selection) {
  entries = @conductor.send(Server.programmes.of_choir(@id)).entries
  seen = entries.first_where(entry => entry.song.id == song_id)?.choice else :follow_main
  @conductor.send(Server.programmes.choose(@id, one_change(song_id, seen, chosen)))
}

pub fn one_change(song_id: Str, seen: Selection, chosen: Selection) -> Map<Text, Change> {
  Map.of([song_id], id => (Text(id), Change { seen, chosen }))
}

// Lets Bo in, and gives the same choir with Bo in Ann's place.
pub fn Rehearsal.second_conductor(self) -> Rehearsal {
  bo = joined("bo")
  bo.send(Server.conductors.ask(@id))
  applicant = copy @conductor.send(Server.conductors.team(@id)).applicants[0]
  @conductor.send(Server.conductors.let_in(@id, applicant.id))
  Rehearsal { ..self, conductor: bo }
}

// ## Reading a screen

pub fn Rehearsal.open_sheet(self) -> BrowserTab { @conductor.open_tab("/choirs/{@id}") }

// What each line of a list says, as in "m.4 Alto Erase F♯4 Pencil in G4", and then its reminders.
// `only` can narrow them, as ".erasing" does.
pub fn lines_on(tab: BrowserTab, only: Str = "") -> List<Text> {
  parts = ".measure, .where strong, .side > small, .side .reading, p.side, .keep li"
  var lines = List<Text>()
  for words in tab.texts(css(".line{only} :is({parts})")) {
    if words.starts_with("m.") { lines.push(words) } else { lines[lines.size - 1] += " {words}" }
  }

  lines
}

// The Undo that's offered just after a tick.
pub fn press_undo(tab: BrowserTab) { tab.click(css(".toast button", text: "Undo")) }

// What a column of the screen's table holds. The first is 1.
pub fn column(tab: BrowserTab, number: Int) -> List<Text> {
  tab.texts(css("tbody tr > :nth-child({number})"))
}

// ## For screenshots

// Forty songs in five books, for looking at the screens on a phone.
pub fn forty_songs() -> Rehearsal {
  elva = busy_rehearsal()
  (kai, first) = (elva.festival.committee, elva.festival.first)
  for name in ["Women's choirs", "Men's choirs", "Joint songs of the XXIX Song Celebration"] {
    _ = add_printing(kai, name)
  }

  titles = ["Ta lendab mesipuu poole", "Ärkamise aeg", "Laul Põhjamaast", "Sind surmani"]
  for number in 0..37 {
    id = add_song(kai, "{titles[number % 4]} {number}", "Aleksander Kunileid")
    if number % 3 != 0 { elva.festival.take_out(first, [id]) }
  }

  elva
}

// A fuller festival, for looking at the screens with `stet eval`.
pub fn busy_rehearsal() -> Rehearsal {
  elva = open_rehearsal()
  (festival, koit, tuljak) = (elva.festival, elva.festival.koit(), elva.festival.tuljak())
  isamaa = add_song(festival.committee, "Mu isamaa on minu arm", "Gustav Ernesaks")
  _ = elva.tick_first()
  festival.revise(elva.sharp(), "G4", first: "F4", second: "F#4")
  _ = festival.record(place_in(koit, 4, :soprano_1, :dynamics), "mp", first: "mf", second: "mp")
  _ = elva.tick_first()
  _ = festival.record(place_in(koit, 27, :bass_2), "Bb2 A2 G2", first: "B2 A2 G2", second: "")
  _ = festival.record(place_in(isamaa, 18, :all_voices, :words), "sull’ lau-lan", "sul lau-lan", "")
  _ = festival.record(place_in(isamaa, 31, :tenor_1), "Eb4", first: "C3", second: "Eb4")
  _ = festival.record(place_in(tuljak, 40, :soprano), "A5", first: "", second: "G5")
  place = Place { ..place_in(tuljak, 112, :alto_2, :rhythm), detail: "beats 1–2" }
  _ = festival.record(
    place,
    "dotted quarter, eighth",
    first: "two quarters",
    second: "two quarters",
  )
  _ = add_choir(elva.conductor, "Tartu Ülikooli Akadeemiline Naiskoor", festival.second)
  elva
}
