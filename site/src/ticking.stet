// The presses on a choir's open list, which are stopped if she may not have read what they'd tick.
import calls { Seen }
import ../../src/pencil { Step }
import ../../src/sheets { Line, Ticked }
import ../../src/ticks { Instruction, TickId }
import ./saving_ticks { tick, tick_song }

// What a line tells the singers. A tick can change `step` though the instruction stays the same.
data Said { instruction: Instruction, step: Step }

fn said_by(line: Line) -> Said { Said { instruction: line.instruction, step: line.step } }

// If a line changes while the list is open, the singers may have marked the earlier reading. So the
// next press on it is stopped once, even at the end of the rehearsal, and even if the line has been
// out of sight. `calls.deciding_on` would have forgotten by then.
pub helper ticking_off(lines: [Line]) {
  // By correction: what its line said when it was first listed, or when a press was last stopped.
  // That's none once it has said anything else, so that changing back doesn't hide a change.
  var known = Map<Text, Said?>()

  // This is a var since an action that has waited still has the `lines` that it began with.
  var listed = List<Said>()

  // What the list began with, and what a press has been about since. A song's button would tick any
  // other line along with those, though the singers may never have heard of it.
  var familiar = Set.of(lines.map(said_by))

  task note_changes {
    restart on lines

    @listed = lines.map(said_by)
    for said in @listed {
      id = said.instruction.correction_id
      if @known.get_or_insert(id, said) != said { @known[id] = none }
    }
  }

  fn has_changed(line: Line) -> Bool {
    (@known.get(line.instruction.correction_id) else none) != said_by(line)
  }

  pub fn press(line: Line, confirmation: Text) {
    if has_changed(line) { await stop([line], line_has_changed) }
    _ = @familiar.add(said_by(line))

    // allow(unchecked-edit): The test above takes the place of `calls.deciding_on`.
    await tick(Seen.of(line.instruction), confirmation)
    forget(said_by(line))
  }

  // `shown` has one song's lines, and at least one.
  pub fn press_song(shown: [Line]) {
    unread = shown.filter(line => has_changed(line) or not @familiar.has(said_by(line)))
    if not unread.is_empty() { await stop(unread, song_has_changed(unread)) }
    await tick_song(shown)
    for line in shown { forget(said_by(line)) }
  }

  // Refuses this press, and lets the next one through.
  fn stop(unread: [Line], message: Text) {
    // The button is busy meanwhile, or the rest of a double tap would count as pressing again.
    await sleep(500ms)
    for line in unread {
      @known[line.instruction.correction_id] = said_by(line)
      _ = @familiar.add(said_by(line))
    }

    fail calls.invalid(message)
  }

  pub fn press_undo(ticked: Ticked) {
    TickId { books, correction_id, .. } = ticked.id
    undone = Instruction { books, correction_id, revision: ticked.revision }
    await Server.ticks.undo(ticked.id)

    // What the line erases is only known once it's back on the list.
    await next_draw()
    if @listed.first_where(it => it.instruction == undone) is some(said) { _ = @familiar.add(said) }
  }

  // If the place stays on the list, the tick was overtaken by a change that she has yet to read.
  action forget(ticked: Said) {
    overlap if running

    await until not @listed.has(ticked)
    id = ticked.instruction.correction_id
    if not @listed.any(other => other.instruction.correction_id == id) {
      _ = @known.swap_remove(id)
    }
  }
}

pub const line_has_changed = "That line changed while it was on your screen, so it wasn't ticked. "
  + "Press again once your singers have what it says now."

fn song_has_changed(unread: [Line]) -> Text {
  var measures = List<Text>()
  for line in unread {
    measure = "m. {line.place.measure}"
    if measures.last() != measure { measures.push(measure) }
  }

  "{unread[0].song.details.title} changed at {measures.join(", ")} while it was on your screen, "
    + "so nothing was ticked. Press again once your singers have what it says now."
}
