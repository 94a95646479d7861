// A small festival for scenes to start from.
import calls { Edit, Seen }
import test_tabs { BrowserTab, css }
import server/scenarios { TestClient }
import ../share/places { Aspect, Place, Voice }
import ../share/readings { Reading }
import ./account { joined, signed_in }
import ./choirs { ChoirDetails }
import ./printings { PrintingDetails }
import ./programmes { Change, Choice }
import ./reports { Mistake }
import ./rulings { NewCorrection, PrintedAs, Version, Wording }
import ./songs { SongDetails }
import ./ticks { Instruction, SongLines, SongTicks, TickId }
import ./conductors
import ./contents
import ./corrections
import ./sheets

// The committee's client, and the ids of two printings. `songs` has ids too, by title.
pub data Festival {
  committee: TestClient,
  first: Text,
  second: Text,
  songs: Map<Text, Text> = Map(),
}

pub fn Festival.koit(self) -> Text { copy @songs["Koit"] }
pub fn Festival.tuljak(self) -> Text { copy @songs["Tuljak"] }

// Each song has a title and a composer, and both printings hold them all.
pub fn festival_of(first: Str, second: Str, songs: [(Text, Text)]) -> Festival {
  committee = signed_in("admin")
  Festival {
    songs: Map.of(songs, ((title, composer)) => (copy title, add_song(committee, title, composer))),
    first: add_printing(committee, first),
    second: add_printing(committee, second),
    committee,
  }
}

pub fn open_festival() -> Festival {
  songs: List<(Text, Text)> = [("Tuljak", "Miina Härma"), ("Koit", "Mihkel Lüdig")]
  festival_of("First printing", "Second printing", songs)
}

pub fn add_song(committee: TestClient, title: Str, composer: Str) -> Text {
  committee.send(Server.songs.add(SongDetails { title, composer }))
}

pub fn add_printing(committee: TestClient, name: Str) -> Text {
  committee.send(Server.printings.add(PrintingDetails { name, description: "" }))
}

pub fn add_choir(conductor: TestClient, name: Str, printing_id: Str) -> Text {
  conductor.send(Server.choirs.add(ChoirDetails { name, printing_id }))
}

pub fn place_in(
  song_id: Str,
  measure: Int,
  voice: Voice = :alto,
  aspect: Aspect = :pitch,
) -> Place {
  Place { song_id, measure, voice, aspect, detail: "" }
}

// An empty text stands for a printing that nobody has looked at.
pub fn Festival.wording(self, right: Str, first: Str, second: Str) -> Wording {
  printed: List<PrintedAs> = [
    PrintedAs { printing_id: @first, says: Reading.of(first) },
    PrintedAs { printing_id: @second, says: Reading.of(second) },
  ]

  Wording { reading: right, printed }
}

pub fn Festival.record(self, place: Place, right: Str, first: Str, second: Str) -> Text {
  wording = @wording(right, first, second)
  @committee.send(Server.rulings.record(NewCorrection { place, wording }))
}

// The correction that most scenes use. Only the first printing is wrong.
pub fn Festival.record_f_sharp(self) -> Text {
  @record(place_in(@koit(), 12), "F#4", first: "F4", second: "F#4")
}

pub fn Festival.revise(self, id: Str, right: Str, first: Str, second: Str) {
  saved = @committee.send(Server.corrections.one(id)).wording
  _ = @committee.send(Server.rulings.revise(id, Edit.of(saved, @wording(right, first, second))))
}

pub fn Festival.withdraw(self, id: Str) { @set_withdrawn(id, true) }
pub fn Festival.reinstate(self, id: Str) { @set_withdrawn(id, false) }

fn Festival.set_withdrawn(self, id: Str, is_withdrawn: Bool) {
  seen = Seen.of(@committee.send(Server.corrections.one(id)).version)
  @committee.send(Server.rulings.set_withdrawn(seen, is_withdrawn))
}

// Reports that the first printing of Koit lacks a sharp in the altos' part.
pub fn Festival.report(self, sender: TestClient, measure: Int) -> Text {
  place = place_in(@koit(), measure)
  sender.send(Server.reports.send(Mistake {
    place,
    printing_id: @first,
    says: "f1",
    should_be: "fis1",
  }))
}

// Ann conducts the choir Elva, which has the first printing and hasn't marked the F sharp yet.
pub data Rehearsal { festival: Festival, conductor: TestClient, id: Text, sharp: Text }

pub fn open_rehearsal() -> Rehearsal {
  (festival, ann) = (open_festival(), joined("ann"))
  Rehearsal {
    id: add_choir(ann, "Elva", festival.first),
    sharp: festival.record_f_sharp(),
    festival,
    conductor: ann,
  }
}

// The choir's list, as in "erase F♯4, write G4".
pub fn Rehearsal.steps(self) -> List<Text> {
  @conductor.send(Server.sheets.of_choir(@id)).lines.map(line => {
    var parts = List<Text>()
    if line.step.erase is some(mark) { parts.push("erase {mark}") }
    if line.step.write is some(mark) { parts.push("write {mark}") }
    parts.join(", ")
  })
}

pub fn Rehearsal.first_line(self) -> Seen<Instruction> {
  Seen.of(@conductor.send(Server.sheets.of_choir(@id)).lines[0].instruction)
}

pub fn Rehearsal.tick_first(self) -> TickId? { @conductor.send(Server.ticks.tick(@first_line())) }

pub fn Rehearsal.choose_printing(self, printing_id: Str) {
  saved = @conductor.send(Server.choirs.settings(@id)).choir.details
  _ = @conductor.send(Server.choirs.update(@id, Edit.of(saved, ChoirDetails {
    ..saved,
    printing_id,
  })))
}

pub fn Festival.take_out(self, printing_id: Str, song_ids: [Str]) {
  @committee.send(Server.contents.change(printing_id, Map.of(song_ids, id => (Text(id), false))))
}

pub fn Festival.put_back(self, printing_id: Str, song_ids: [Str]) {
  @committee.send(Server.contents.change(printing_id, Map.of(song_ids, id => (Text(id), true))))
}

// Three songs with an F♯4 each, in two printings. Elva's main printing is Book, which is `first`.
//
//              Book   Leaflet
//   Koit       F4     F♯4
//   Tuljak     F4     E4
//   Põhjamaa   ?      G4
pub data ThreeSongs {
  elva: Rehearsal,
  festival: Festival,
  book: Text,
  leaflet: Text,
  koit: Text,
  tuljak: Text,
  pohjamaa: Text,
  in_tuljak: Text,  // These two are corrections, and Koit's is `elva.sharp`.
  in_pohjamaa: Text,
}

pub fn open_three_songs() -> ThreeSongs {
  festival =
    festival_of("Book", "Leaflet", [("Koit", "Lüdig"), ("Tuljak", "Härma"), ("Põhjamaa", "Vinter")])
  (ann, book, leaflet) = (joined("ann"), copy festival.first, copy festival.second)
  (koit, tuljak, pohjamaa) = (festival.koit(), festival.tuljak(), copy festival.songs["Põhjamaa"])
  ThreeSongs {
    elva: Rehearsal {
      festival,
      id: add_choir(ann, "Elva", book),
      sharp: festival.record_f_sharp(),
      conductor: ann,
    },
    in_tuljak: festival.record(place_in(tuljak, 12), "F#4", first: "F4", second: "E4"),
    in_pohjamaa: festival.record(place_in(pohjamaa, 12), "F#4", first: "", second: "G4"),
    festival,
    book,
    leaflet,
    koit,
    tuljak,
    pohjamaa,
  }
}

// The line of the one correction that the song has on the list.
pub fn Rehearsal.line_in(self, song_id: Str) -> Seen<Instruction> {
  lines = @conductor.send(Server.sheets.of_choir(@id)).lines
  [line] = lines.filter(it => it.song.id == song_id) else panic("it has one line")
  Seen.of(line.instruction)
}

pub fn Rehearsal.tick_in(self, song_id: Str) -> TickId? {
  @conductor.send(Server.ticks.tick(@line_in(song_id)))
}

// Book, which is `first`, and Leaflet both hold both songs. Elva's main printing is Book.
//
//                               Right   Book   Leaflet
//   Koit, m. 4, Alto            F♯4     F4     F4
//   Koit, m. 8, Alto II         G4      E4     E4
//   Koit, m. 12, All voices     D4      C4     D4
//   Koit, m. 16, Bass           G2      A2     G2
//   Koit, m. 20, Alto           A4      A4     A4
//   Koit, m. 24, Alto           B4      ?      B4
//   Tuljak, m. 1 and 2, Soprano F♯4     F4     F♯4
pub data TwoSongs {
  elva: Rehearsal,
  festival: Festival,
  koit: Text,
  at: Map<Int, Text>,  // the corrections, by measure
}

pub fn open_two_songs() -> TwoSongs {
  festival = festival_of("Book", "Leaflet", [("Koit", "Lüdig"), ("Tuljak", "Härma")])
  (ann, book, koit, tuljak) =
    (joined("ann"), copy festival.first, festival.koit(), festival.tuljak())
  var at = Map<Int, Text>()
  at[4] = festival.record(place_in(koit, 4), "F#4", "F4", "F4")
  at[8] = festival.record(place_in(koit, 8, :alto_2), "G4", "E4", "E4")
  at[12] = festival.record(place_in(koit, 12, :all_voices), "D4", "C4", "D4")
  at[16] = festival.record(place_in(koit, 16, :bass), "G2", "A2", "G2")
  at[20] = festival.record(place_in(koit, 20), "A4", "A4", "A4")
  at[24] = festival.record(place_in(koit, 24), "B4", "", "B4")
  for measure in [1, 2] {
    at[measure] = festival.record(place_in(tuljak, measure, :soprano), "F#4", "F4", "F#4")
  }

  elva = Rehearsal { festival, id: add_choir(ann, "Elva", book), sharp: at[4], conductor: ann }
  TwoSongs { elva, festival, koit, at }
}

// Book, which is `first`, and Leaflet both hold Koit, and there's no Tuljak. Elva's main printing
// is Book, and `bo` is the same choir with its second conductor.
//
//                     Right   Book   Leaflet
//   m. 4, Alto        F♯4     F4     F4
//   m. 8, Alto II     G4      E4     E4
//   m. 24, Alto       B4      ?      B4
//   m. 28, Bass       G2      ?      G2
pub data OneSong {
  elva: Rehearsal,
  bo: Rehearsal,
  festival: Festival,
  koit: Text,
  at: Map<Int, Text>,  // the corrections, by measure
}

pub fn open_one_song() -> OneSong {
  festival = festival_of("Book", "Leaflet", [("Koit", "Lüdig")])
  (ann, book, koit) = (joined("ann"), copy festival.first, festival.koit())
  var at = Map<Int, Text>()
  at[4] = festival.record(place_in(koit, 4), "F#4", "F4", "F4")
  at[8] = festival.record(place_in(koit, 8, :alto_2), "G4", "E4", "E4")
  at[24] = festival.record(place_in(koit, 24), "B4", "", "B4")
  at[28] = festival.record(place_in(koit, 28, :bass), "G2", "", "G2")
  elva = Rehearsal { festival, id: add_choir(ann, "Elva", book), sharp: at[4], conductor: ann }
  OneSong { bo: elva.second_conductor(), elva, festival, koit, at }
}

// One song with a long title and 50 places to mark, in a printing with a long name.
pub fn open_fifty_places() -> Rehearsal {
  (opened, ann) = (open_festival(), joined("ann"))
  first = add_printing(opened.committee, "Joint songs of the XXIX Song Celebration")
  festival = Festival { ..opened, first }
  song_id = add_song(festival.committee, "Ta lendab mesipuu poole", "Peep Sarapik")
  ids = List.filled_by(50, i => festival.record(place_in(song_id, i + 1), "F#4", "F4", ""))
  Rehearsal { festival, id: add_choir(ann, "Elva", first), sharp: ids[0], conductor: ann }
}

// What a screen that's up to date would send for the whole song.
pub fn Rehearsal.song_lines(self, song_id: Str) -> SongLines {
  lines = @conductor.send(Server.sheets.of_choir(@id)).lines.filter(it => it.song.id == song_id)
  revisions = Map.of(lines, it => (copy it.instruction.correction_id, it.instruction.revision))
  SongLines { books: lines[0].instruction.books, song_id, revisions }
}

pub fn Rehearsal.tick_song(self, shown: SongLines) -> SongTicks {
  @conductor.send(Server.ticks.tick_song(Seen.of(shown)))
}

pub fn each_tick(saved: SongTicks) -> List<TickId> {
  saved.ids.map((correction_id, id) => TickId { books: saved.books, correction_id, id })
}

pub fn Rehearsal.measures_left(self) -> List<Int> {
  @conductor.send(Server.sheets.of_choir(@id)).lines.map(line => line.place.measure)
}

// Changes one song of the programme, from a screen that's up to date.
pub fn Rehearsal.choose(self, song_id: Str, chosen: Choice) {
  entries = @conductor.send(Server.programmes.of_choir(@id)).entries
  seen = entries.first_where(entry => entry.song.id == song_id)?.choice else :follow_main
  @conductor.send(Server.programmes.choose(@id, one_change(song_id, seen, chosen)))
}

pub fn one_change(song_id: Str, seen: Choice, chosen: Choice) -> Map<Text, Change> {
  Map.of([song_id], id => (Text(id), Change { seen, chosen }))
}

// Lets Bo in, and gives the same choir with Bo in Ann's place.
pub fn Rehearsal.second_conductor(self) -> Rehearsal {
  bo = joined("bo")
  bo.send(Server.conductors.ask(@id))
  applicant = copy @conductor.send(Server.conductors.team(@id)).applicants[0]
  @conductor.send(Server.conductors.let_in(@id, applicant.id))
  Rehearsal { ..self, conductor: bo }
}

// What a column of the screen's table holds. The first is 1.
pub fn column(tab: BrowserTab, number: Int) -> List<Text> {
  tab.texts(css("tbody tr > :nth-child({number})"))
}

// Forty songs in five books, for looking at the screens on a phone.
pub fn forty_songs() -> Rehearsal {
  elva = busy_rehearsal()
  (kai, first) = (elva.festival.committee, elva.festival.first)
  for name in ["Women's choirs", "Men's choirs", "Joint songs of the XXIX Song Celebration"] {
    _ = add_printing(kai, name)
  }

  titles = ["Ta lendab mesipuu poole", "Ärkamise aeg", "Laul Põhjamaast", "Sind surmani"]
  for number in 0..37 {
    id = add_song(kai, "{titles[number % 4]} {number}", "Aleksander Kunileid")
    if number % 3 != 0 { elva.festival.take_out(first, [id]) }
  }

  elva
}

// A fuller festival, for looking at the screens with `stet eval`.
pub fn busy_rehearsal() -> Rehearsal {
  elva = open_rehearsal()
  (festival, koit, tuljak) = (elva.festival, elva.festival.koit(), elva.festival.tuljak())
  isamaa = add_song(festival.committee, "Mu isamaa on minu arm", "Gustav Ernesaks")
  _ = elva.tick_first()
  festival.revise(elva.sharp, "G4", first: "F4", second: "F#4")
  _ = festival.record(place_in(koit, 4, :soprano_1, :dynamics), "mp", first: "mf", second: "mp")
  _ = elva.tick_first()
  _ = festival.record(place_in(koit, 27, :bass_2), "Bb2 A2 G2", first: "B2 A2 G2", second: "")
  _ = festival.record(place_in(isamaa, 18, :all_voices, :words), "sull’ lau-lan", "sul lau-lan", "")
  _ = festival.record(place_in(isamaa, 31, :tenor_1), "Eb4", first: "C3", second: "Eb4")
  _ = festival.record(place_in(tuljak, 40, :soprano), "A5", first: "", second: "G5")
  place = Place { ..place_in(tuljak, 112, :alto_2, :rhythm), detail: "beats 1–2" }
  _ = festival.record(
    place,
    "dotted quarter, eighth",
    first: "two quarters",
    second: "two quarters",
  )
  _ = add_choir(elva.conductor, "Tartu Ülikooli Akadeemiline Naiskoor", festival.second)
  elva
}
