// The presses on a choir's open list. read_lines.stet decides which of them are stopped.
import calls { Seen }
import ../../src/sheets { Line, Ticked }
import ../../src/ticks { Instruction, TickId }
import ./read_lines { ReadLines, Said }
import ./saving_ticks { tick, tick_song }

fn said_by(line: Line) -> Said { Said { instruction: line.instruction, step: line.step } }

pub helper ticking_off(lines: [Line]) {
  var so_far = ReadLines(lines.map(said_by))

  task follow_the_list {
    restart on lines

    @so_far.note_list(lines.map(said_by))
  }

  pub fn press(line: Line, confirmation: Text) {
    if @so_far.stops(:for_the_line, said_by(line)) { await stop([line], line_has_changed) }
    @so_far.note_familiar(said_by(line))

    // allow(unchecked-edit): The stop above takes the place of `calls.deciding_on`.
    await tick(Seen.of(line.instruction), confirmation)
    @so_far.note_ticked(said_by(line))
  }

  // `shown` has one song's lines, and at least one.
  pub fn press_song(shown: [Line]) {
    unread = shown.filter(line => @so_far.stops(:for_the_song, said_by(line)))
    if not unread.is_empty() { await stop(unread, song_has_changed(unread)) }
    await tick_song(shown)
    for line in shown { @so_far.note_ticked(said_by(line)) }
  }

  pub fn press_undo(ticked: Ticked) {
    TickId { books, correction_id, .. } = ticked.id
    undone = Instruction { books, correction_id, revision: ticked.revision }
    await Server.ticks.undo(ticked.id)

    // What the line erases is only known once it's back, and `lines` is still the earlier list.
    await next_draw()
    if copy @so_far.line_at(correction_id) is some(said) and said.instruction == undone {
      @so_far.note_familiar(said)
    }
  }

  // Refuses this press, and lets the next one through.
  fn stop(unread: [Line], message: Text) {
    // The button is busy meanwhile, or the rest of a double tap would count as pressing again.
    await sleep(500ms)
    for line in unread { @so_far.note_read(said_by(line)) }
    fail calls.invalid(message)
  }
}

pub const line_has_changed = "That line changed while it was on your screen, so it wasn't ticked. "
  + "Press again once your singers have what it says now."

fn song_has_changed(unread: [Line]) -> Text {
  var measures = List<Text>()
  for line in unread {
    measure = "m. {line.place.measure}"
    if measures.last() != measure { measures.push(measure) }
  }

  "{unread[0].song.details.title} changed at {measures.join(", ")} while it was on your screen, "
    + "so nothing was ticked. Press again once your singers have what it says now."
}
