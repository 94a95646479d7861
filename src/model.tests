// Plays random festivals against a model of the paper itself, which knows nothing of revisions.
// Singers do what some screen said, however old, and their conductor ticks it or takes a tick back.
import calls { Edit, Seen }
import server/scenarios { TestClient }
import ../share/places { Place }
import ../share/selections { Selection }
import ./account { joined }
import ./choirs { ChoirDetails }
import ./helpers { Festival, add_choir, each_tick, one_change, open_festival, place_in }
import ./main { play }
import ./pencil { Step }
import ./reminders { Reminder }
import ./tallies { Tally }
import ./ticks { Instruction, SongLines, SongTicks, TickId }
import ./checking
import ./corrections
import ./progress { Reach }
import ./rulings
import ./sheets
import ./programmes

with scenarios

table Pitch | text: Str {
  f         | "F4"
  f_sharp   | "F♯4"
  g         | "G4"
}

// A number chooses among all that have been seen so far.
type Deed =
  | revise(right: Pitch, first: Pitch?, second: Pitch?)
  | withdraw_or_reinstate
  | look_up(Pitch)
  | change_printing
  | follow_the_list
  | follow_an_old_list(u8)
  | undo_the_last_tick
  | undo_an_old_tick(u8)

type ChoirNumber = Int where 0 <= it < 2
type PlaceNumber = Int where 0 <= it < 3

// There are two songs, Koit and Tuljak, and two printings.
type SongNumber = Int where 0 <= it < 2
type BookNumber = Int where 0 <= it < 2

type Pick = follow_main | named(BookNumber) | not_sung

// The last three are the first choir's, so that its songs' presses meet its other ticks often.
// Their numbers also choose among all that have been seen so far.
type Turn =
  | at_a_place(choir: ChoirNumber, place: PlaceNumber, deed: Deed)
  | choose(choir: ChoirNumber, song: SongNumber, pick: Pick)
  | take_out_or_put_back(book: BookNumber, song: SongNumber)
  | by_the_first_choir(place: PlaceNumber, deed: Deed)
  | tick_off_a_song(screen: u8)
  | undo_a_song(press: u8)

// What the committee says about one place. `printed` has an item for each of the two printings.
data Known {
  id: Text,
  place: Place,
  right: Pitch = :f_sharp,
  is_withdrawn: Bool = false,
  printed: [Pitch?; 2] = [some(:f), some(:f_sharp)],
}

// What the singers left at a place. They read the last one, until its tick is taken back.
data Mark { book: Int, place: Int, pencil: Text?, tick: TickId }

data Shown { book: Int, place: Int, step: Step, instruction: Instruction }

data Choir {
  id: Text,
  conductor: TestClient,
  main: Int = 0,
  picks: [Pick; 2] = [:follow_main, :follow_main],
  marks: List<Mark> = [],
  shown: List<Shown> = [],
  ticks: List<TickId> = [],
  songs_shown: List<List<Shown>> = [],  // each song's lines, whenever it had a button
  presses: List<SongTicks> = [],        // on those buttons
}

type Layout = apart | in_one_measure | on_one_beat

// In the order of the score.
fn Layout.places(self, festival: Festival) -> List<Place> {
  match self {
    :apart => [
      place_in(festival.koit(), 3),
      place_in(festival.koit(), 12),
      place_in(festival.tuljak(), 3),
    ]
    :in_one_measure | :on_one_beat => [
      Place {
        ..place_in(festival.koit(), 12, :all_voices),
        detail: if self is :on_one_beat { "Beat3" } else { "" },
      },
      Place { ..place_in(festival.koit(), 12, :alto_1), detail: "beat 3" },
      Place { ..place_in(festival.koit(), 12, :alto_2), detail: "beat 3" },
    ]
  }
}

// In one measure, all voices include each of the others, but Alto I and Alto II share no singer.
fn Layout.are_neighbours(self, one: Int, other: Int) -> Bool {
  self is not :apart and (one == 0) != (other == 0)
}

// The choirs are in the order of their names.
data Paper {
  festival: Festival,
  layout: Layout,
  places: List<Known>,
  choirs: List<Choir>,
  holds: [[Bool; 2]; 2] = [[true, true], [true, true]],  // by printing and song
}

fn open_paper(layout: Layout) -> Paper {
  festival = open_festival()
  places = layout.places(festival).map(place => {
    var known = Known { id: festival.record(place, "F#4", first: "F4", second: "F#4"), place }
    if layout is :on_one_beat and place.voice is :all_voices {
      known.withdraw_or_reinstate(festival.committee)
    }

    known
  })

  choirs = ["ann", "bo"].map(name => {
    conductor = joined(name)
    Choir { id: add_choir(conductor, "{name}'s choir", festival.first), conductor }
  })

  Paper { festival, layout, places, choirs }
}

fn Paper.printing_id(self, book: Int) -> Text {
  if book == 0 { copy @festival.first } else { copy @festival.second }
}

fn Paper.song_id(self, song: Int) -> Text {
  if song == 0 { @festival.koit() } else { @festival.tuljak() }
}

fn Paper.song_at(self, place: Int) -> Int {
  if @places[place].place.song_id == @festival.koit() { 0 } else { 1 }
}

// ## What should be shown

// The book that the singers open for a song, if they sing it.
fn Paper.in_hand(self, choir: Choir, song: Int) -> Int? {
  match choir.picks[song] {
    :follow_main => if @holds[choir.main][song] { choir.main } else { none }
    :named(book) => Int(book)
    :not_sung => none
  }
}

fn Choir.mark_at(self, book: Int, place: Int) -> Mark? {
  copy @marks.last_where(mark => mark.book == book and mark.place == place)
}

fn Known.step(self, book: Int, mark: Text?) -> Step? {
  print = @printed[book].map(pitch => Text(pitch.text))
  wanted = if @is_withdrawn { copy print } else { some(Text(@right.text)) }
  if mark is not none {
    if wanted == mark { return none }
    return Step { erase: mark, write: if wanted == print { none } else { wanted } }
  }

  if print is none or print == wanted { none } else { Step { erase: none, write: wanted } }
}

// A measure's withdrawn corrections come first, under "Ticked off" and in each group of lines.
fn Paper.listing_order(self) -> List<Int> {
  [0, 1, 2].sorted_by(place => @layout is not :apart and not @places[place].is_withdrawn)
}

fn Paper.marks_to_keep(self, choir: Choir, book: Int, erased: Int) -> List<Reminder> {
  [0, 1, 2].filter_map(other => {
    Known { id, place, right, is_withdrawn, .. } = @places[other]
    mark = try choir.mark_at(book, other)?.pencil
    if not @layout.are_neighbours(erased, other) or is_withdrawn or mark != right.text {
      return none
    }

    Reminder { correction_id: id, place, mark }
  })
}

data Expected { correction_id: Text, printing_id: Text, step: Step, keep: List<Reminder> }

fn Paper.expected(self, choir: Choir) -> (List<Expected>, Tally) {
  var lines = List<Expected>()
  var tally = Tally { songs: [0, 1].count(song => @in_hand(choir, song) is not none) }
  for place in @listing_order() {
    book = @in_hand(choir, @song_at(place)) else continue
    (known, mark) = (@places[place], choir.mark_at(book, place))
    if known.step(book, mark?.pencil) is some(step) {
      keep = if step.erase is none { [] } else { @marks_to_keep(choir, book, place) }
      lines.push(Expected { correction_id: known.id, printing_id: @printing_id(book), step, keep })
    } else if mark is not none {
      tally.done += 1
    }

    is_blank = known.printed[book] is none and mark?.pencil is none
    if is_blank and not known.is_withdrawn { tally.unchecked += 1 }
  }

  if @layout is not :apart {
    lines = lines.filter(line => line.step.write is none)
      + lines.filter(line => line.step.erase is not none and line.step.write is not none)
      + lines.filter(line => line.step.erase is none)
  }

  (tally.left, tally.erasures) = (lines.size, lines.count(line => line.step.erase is not none))
  (lines, tally)
}

// Reads every choir's list and counts, and remembers what they showed.
fn Paper.look(edit self) {
  overview = @festival.committee.send(Server.progress.of_choirs())
  for number in 0..@choirs.size {
    choir = copy @choirs[number]
    (lines, tally) = @expected(choir)
    sheet = choir.conductor.send(Server.sheets.of_choir(choir.id))
    expect lines == sheet.lines.map(line => {
      Expected {
        correction_id: line.instruction.correction_id,
        printing_id: line.instruction.books.printing_id,
        step: line.step,
        keep: line.keep,
      }
    })

    expect sheet.tally == tally and choir.conductor.send(Server.choirs.mine())[0].tally == tally
    row = overview[number]
    expect (row.songs, row.left, row.erasures, row.done, row.unchecked)
      == (tally.songs, tally.left, tally.erasures, tally.done, tally.unchecked)

    left_out = [0, 1].filter(song => @in_hand(choir, song) is none)
    expect sheet.left_out.map(song => copy song.id) == left_out.map(song => @song_id(song))

    marks = @listing_order()
      .filter_map(place => choir.mark_at(try @in_hand(choir, @song_at(place)), place))
    expect sheet.ticked.map(it => (copy it.id, copy it.pencil))
      == marks.map(it => (copy it.tick, copy it.pencil))

    for older in sheet.replaced { @remember(number, older.step, older.instruction) }
    for line in sheet.lines { @remember(number, line.step, line.instruction) }
    listed = copy @choirs[number].shown[@choirs[number].shown.size - lines.size..]
    for song in 0..2 {
      in_song = listed.filter(line => @song_at(line.place) == song)
      if in_song.size >= 2 and @choirs[number].songs_shown.last() != in_song {
        @choirs[number].songs_shown.push(in_song)
      }
    }
  }
}

fn Paper.remember(edit self, choir: Int, step: Step, instruction: Instruction) {
  place =
    @places.find_where(known => known.id == instruction.correction_id) else panic("it's listed")
  book = @in_hand(@choirs[choir], @song_at(place)) else panic("only songs that are sung are listed")
  @choirs[choir].shown.push(Shown { book, place, step, instruction })
}

// ## What people do

fn Choir.follow(edit self, line: Shown) {
  Shown { book, place, step, instruction } = line
  saved = @conductor.send(Server.ticks.tick(Seen.of(instruction)))
  expect (saved is none) == (@mark_at(book, place)?.pencil == step.write)
  if saved is some(tick) {
    @marks.push(Mark { book, place, pencil: step.write, tick })
    @ticks.push(tick)
  }
}

fn Choir.undo(edit self, tick: TickId) {
  undoing = Server.ticks.undo(tick)
  if @marks.first_where(mark => mark.tick == tick) is some(mark)
      and @mark_at(mark.book, mark.place)?.tick != tick {
    expect @conductor.send(undoing) fails e and e.message.contains("ticked again")
    return
  }

  @conductor.send(undoing)
  @marks.retain(mark => mark.tick != tick)
}

fn Choir.follow_song(edit self, song_id: Str, lines: [Shown]) {
  revisions = Map.of(lines, it => (copy it.instruction.correction_id, it.instruction.revision))
  shown = SongLines { books: lines[0].instruction.books, song_id, revisions }
  press = @conductor.send(Server.ticks.tick_song(Seen.of(shown)))
  saved = each_tick(press)
  new = lines.filter(line => @mark_at(line.book, line.place)?.pencil != line.step.write)
  expect saved.size == new.size
  for i, line in new {
    @marks.push(Mark {
      book: line.book,
      place: line.place,
      pencil: line.step.write,
      tick: saved[i],
    })
  }

  @ticks.extend(saved)
  @presses.push(press)
}

fn Choir.undo_song(edit self, press: SongTicks) {
  (undoing, ticks) = (Server.ticks.undo_song(press), each_tick(press))
  if @marks.any(
    mark => ticks.has(mark.tick) and @mark_at(mark.book, mark.place)?.tick != mark.tick
  ) {
    expect @conductor.send(undoing) fails e and e.message.contains("ticked again")
    return
  }

  @conductor.send(undoing)
  @marks.retain(mark => not ticks.has(mark.tick))
}

fn Choir.change_printing(edit self, book: Int, printing_id: Str) {
  @main = book
  saved = @conductor.send(Server.choirs.settings(@id)).choir.details
  _ = @conductor.send(Server.choirs.update(@id, Edit.of(saved, ChoirDetails {
    ..saved,
    printing_id,
  })))
}

fn Known.withdraw_or_reinstate(edit self, committee: TestClient) {
  @is_withdrawn = not @is_withdrawn
  seen = Seen.of(committee.send(Server.corrections.one(@id)).version)
  committee.send(Server.rulings.set_withdrawn(seen, @is_withdrawn))
}

fn Paper.is_kept_out(self, place: Int) -> Bool {
  @layout is :on_one_beat
    and @places[place].is_withdrawn
    and [0, 1, 2].any(
      other => @layout.are_neighbours(place, other) and not @places[other].is_withdrawn
    )
}

fn Paper.act_at(edit self, number: Int, place: Int, deed: Deed) {
  var choir = copy @choirs[number], known = copy @places[place]
  lines = choir.shown.filter(line => line.place == place)
  song = @song_at(place)
  match deed {
    :revise(_, _, _) | :withdraw_or_reinstate if @is_kept_out(place) => {
      expect @festival.reinstate(known.id) fails e and e.kind is :invalid
    }
    :follow_the_list | :follow_an_old_list(_) if lines.is_empty() => expect @layout is :on_one_beat
    :revise(right, first, second) => {
      if known.is_withdrawn { known.withdraw_or_reinstate(@festival.committee) }
      known.right = right
      var typed: [Pitch?; 2] = [first, second]
      for book in 0..2 {
        if @holds[book][song] { known.printed[book] = typed[book] } else { typed[book] = none }
      }

      @festival.revise(known.id, right.text, typed[0]?.text else "", typed[1]?.text else "")
    }
    :withdraw_or_reinstate => known.withdraw_or_reinstate(@festival.committee)
    :look_up(pitch) => if @in_hand(choir, song) is some(book) and known.printed[book] is none {
      known.printed[book] = pitch
      @festival.committee.send(Server.checking.found(known.id, @printing_id(book), pitch.text))
    }
    :change_printing => choir.change_printing(1 - choir.main, @printing_id(1 - choir.main))
    :follow_the_list => choir.follow(lines[lines.size - 1])
    :follow_an_old_list(choice) => choir.follow(lines[Int(choice) % lines.size])
    :undo_the_last_tick => if copy choir.ticks.last() is some(tick) { choir.undo(tick) }
    :undo_an_old_tick(choice) => if not choir.ticks.is_empty() {
      choir.undo(copy choir.ticks[Int(choice) % choir.ticks.size])
    }
  }

  (@choirs[number], @places[place]) = (choir, known)
}

fn Paper.choice(self, pick: Pick) -> Selection {
  match pick {
    :follow_main => :follow_main
    :named(book) => :named(@printing_id(book))
    :not_sung => :not_sung
  }
}

fn Paper.choose(edit self, number: Int, song: Int, pick: Pick) {
  choir = copy @choirs[number]
  changes = one_change(@song_id(song), @choice(choir.picks[song]), @choice(pick))
  choosing = Server.programmes.choose(choir.id, changes)
  if pick is :named(book) and not @holds[book][song] {
    expect choir.conductor.send(choosing) fails e and e.message.contains("doesn't hold")
    return
  }

  choir.conductor.send(choosing)
  @choirs[number].picks[song] = pick
}

fn Paper.take_out_or_put_back(edit self, book: BookNumber, song: Int) {
  (printing_id, song_id) = (@printing_id(book), @song_id(song))
  is_needed = @choirs.any(choir => {
    choir.picks[song] == :named(book)
      or choir.marks.any(mark => mark.book == book and @song_at(mark.place) == song)
  })

  if not @holds[book][song] {
    @festival.put_back(printing_id, [song_id])
  } else if is_needed {
    expect @festival.take_out(printing_id, [song_id]) fails e and e.message.contains("has to stay")
    return
  } else {
    @festival.take_out(printing_id, [song_id])
  }

  @holds[book][song] = not @holds[book][song]
}

fn Paper.take_turn(edit self, turn: Turn) {
  match turn {
    :at_a_place(choir, place, deed) => @act_at(choir, place, deed)
    :choose(choir, song, pick) => @choose(choir, song, pick)
    :take_out_or_put_back(book, song) => @take_out_or_put_back(book, song)
    :by_the_first_choir(place, deed) => @act_at(0, place, deed)
    :tick_off_a_song(screen) => {
      lines = copy @choirs[0].songs_shown[Int(screen) % @choirs[0].songs_shown.size]
      song_id = @song_id(@song_at(lines[0].place))
      @choirs[0].follow_song(song_id, lines)
    }
    :undo_a_song(press) => if not @choirs[0].presses.is_empty() {
      saved = copy @choirs[0].presses[Int(press) % @choirs[0].presses.size]
      @choirs[0].undo_song(saved)
    }
  }
}

// What the committee is shown: each printing's checklist, and how far each correction has got.
fn Paper.look_as_committee(self) {
  kai = @festival.committee
  for book in 0..2 {
    unchecked = [0, 1, 2].filter(place => {
      known = @places[place]
      @holds[book][@song_at(place)] and known.printed[book] is none and not known.is_withdrawn
    })

    checklist = kai.send(Server.checking.checklist(@printing_id(book)))
    expect checklist.unchecked.map(it => copy it.correction_id)
      == unchecked.map(place => copy @places[place].id)
  }

  for place, known in @places {
    var reach = Reach {}
    for choir in @choirs {
      book = @in_hand(choir, @song_at(place)) else continue
      pencil = choir.mark_at(book, place)?.pencil
      if known.step(book, pencil) is not none {
        reach.left += 1
      } else if pencil is not none {
        reach.pencilled += 1
      }
    }

    expect kai.send(Server.progress.of_correction(known.id)) == reach
  }
}

fn play_turns(layout: Layout, turns: [Turn]) {
  play(() => {
    var paper = open_paper(layout)
    paper.look()
    for turn in turns {
      paper.take_turn(turn)
      paper.look()
      paper.look_as_committee()
    }
  })
}

// ## The tests

fn at_places(drawn: [(ChoirNumber, PlaceNumber, Deed)]) -> List<Turn> {
  drawn.map(((choir, place, deed)) => Turn.at_a_place(choir, place, deed))
}

// Ticks and changes of mind meet most often if they're all at one place.
test "the list always says just what's wrong with the paper" (deeds: [Deed; 24]) {
  set_time_limit(5m)
  play_turns(:apart, deeds.map(deed => Turn.by_the_first_choir(1, deed)))
}

test "what's done at one place, or by one choir, shows nowhere else" (
  deeds: [(ChoirNumber, PlaceNumber, Deed); 32],
) {
  set_time_limit(5m)
  play_turns(:apart, at_places(deeds))
}

// This keeps about half of the turns, since more ticks would seldom let a song be taken out.
test "lists, counts and checklists follow the programmes and what the printings hold" (
  turns: [Turn; 80],
) {
  set_time_limit(5m)
  play_turns(:apart, turns.filter(turn => {
    turn is :at_a_place(_, _, _) | :choose(_, _, _) | :take_out_or_put_back(_, _)
  }))
}

test "a song's press and its Undo change just its lines, from however old a screen" (
  turns: [Turn; 48],
) {
  set_time_limit(5m)
  play_turns(:apart, turns)
}

test "a line that erases names just the neighbouring marks that are still needed" (
  deeds: [(ChoirNumber, PlaceNumber, Deed); 24],
) {
  set_time_limit(5m)
  ticks = [0, 1, 2].map(place => Turn.by_the_first_choir(place, :follow_the_list))
  play_turns(:in_one_measure, ticks + at_places(deeds))
}

test "a correction is reinstated just if no neighbour with its detail is in force" (
  deeds: [(ChoirNumber, PlaceNumber, Deed); 24],
) {
  set_time_limit(5m)
  swap = [0, 1, 2, 0].map(place => Turn.by_the_first_choir(place, :withdraw_or_reinstate))
  play_turns(:on_one_beat, swap + at_places(deeds))
}
