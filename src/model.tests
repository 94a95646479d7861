// Plays random festivals against a model of the paper itself, which knows nothing of revisions or
// ticks. Singers do what some screen said, however old, and their conductor ticks it.
import calls { Seen }
import server/scenarios
import ./helpers { Rehearsal, open_rehearsal }
import ./main { play }
import ./sheets { Line }
import ./ticks
import ./corrections
import ./rulings

with scenarios

table Pitch | text: Str {
  f         | "F4"
  f_sharp   | "F♯4"
  g         | "G4"
}

type Event =
  | revise(right: Pitch, first: Pitch?, second: Pitch?)
  | withdraw_or_reinstate
  | change_printing
  | follow_the_list
  | follow_an_old_list(u8)

// The arrays have an item for each of the two printings.
data Paper {
  right: Pitch = :f_sharp,
  is_withdrawn: Bool = false,
  printed: [Pitch?; 2] = [some(:f), some(:f_sharp)],
  pencilled: [Text?; 2] = [none, none],
  in_hand: Int = 0,
}

fn Paper.expected_steps(self) -> List<Text> {
  print = @printed[@in_hand].map(pitch => Text(pitch.text))
  wanted = if @is_withdrawn { copy print } else { some(Text(@right.text)) }
  if @pencilled[@in_hand] is some(mark) {
    if wanted == mark { return [] }
    return if wanted == print { ["erase {mark}"] } else { ["erase {mark}, write {@right.text}"] }
  }

  if print is none or print == wanted { [] } else { ["write {@right.text}"] }
}

fn Paper.follow(edit self, elva: Rehearsal, line: Line) {
  book = if line.instruction.books.printing_id == elva.festival.first { 0 } else { 1 }
  @pencilled[book] = line.step.write
  _ = elva.ann.send(Server.ticks.tick(Seen.of(line.instruction)))
}

fn Paper.withdraw_or_reinstate(edit self, elva: Rehearsal) {
  @is_withdrawn = not @is_withdrawn
  seen = Seen.of(elva.ann.send(Server.corrections.one(elva.sharp)).version)
  elva.festival.committee.send(Server.rulings.set_withdrawn(seen, @is_withdrawn))
}

fn Paper.apply(edit self, elva: Rehearsal, event: Event, lines_seen: [Line]) {
  match event {
    :revise(right, first, second) => {
      if @is_withdrawn { @withdraw_or_reinstate(elva) }
      (@right, @printed) = (right, [first, second])
      elva.festival.revise(elva.sharp, right.text, first?.text else "", second?.text else "")
    }
    :withdraw_or_reinstate => @withdraw_or_reinstate(elva)
    :change_printing => {
      @in_hand = 1 - @in_hand
      elva.choose_printing(if @in_hand == 0 { elva.festival.first } else { elva.festival.second })
    }
    :follow_the_list => @follow(elva, lines_seen[lines_seen.size - 1])
    :follow_an_old_list(choice) => @follow(elva, lines_seen[Int(choice) % lines_seen.size])
  }
}

test "the list always says just what's wrong with the paper" (events: [Event; 16]) {
  set_time_limit(5m)
  play(() => {
    elva = open_rehearsal()
    var paper = Paper {}, lines_seen = List<Line>()
    for event in events {
      lines_seen.append(elva.ann.send(Server.sheets.of_choir(elva.id)).lines)
      paper.apply(elva, event, lines_seen)
      expect elva.steps() == paper.expected_steps()
    }
  })
}
