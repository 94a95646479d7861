// Sends a line's tick or a whole song's, and offers to undo it.
import calls { Seen }
import widgets/toasts
import ../../src/sheets { Line, Ticked }
import ../../src/ticks { Instruction, SongLines, SongTicks, TickId }

// If a line changes while the list is open, the singers may have marked the earlier reading. So the
// next press on it is stopped once, even at the end of the rehearsal, and even if the line has been
// out of sight. `calls.deciding_on` would have forgotten by then.
pub helper ticking_off(lines: [Line]) {
  // By correction: what its line said when it was first listed, or when a press was last stopped.
  var known = Map<Text, Instruction>()

  // This is a var since an action that has waited still has the `lines` that it began with.
  var listed = List<Instruction>()

  // What the list began with, and what a press has been about since. A song's button would tick any
  // other line along with those, though the singers may never have heard of it.
  var familiar = Set.of(lines.map(line => copy line.instruction))

  task note_new_lines {
    restart on lines

    @listed = lines.map(line => copy line.instruction)
    for instruction in @listed {
      _ = @known.get_or_insert(instruction.correction_id, instruction)
    }
  }

  pub fn press(instruction: Instruction, confirmation: Text) {
    id = instruction.correction_id
    _ = @familiar.add(instruction)
    if @known.get(id) != instruction {
      @known[id] = instruction
      fail calls.invalid(line_has_changed)
    }

    // allow(unchecked-edit): The test above takes the place of `calls.deciding_on`.
    await tick(Seen.of(instruction), confirmation)
    forget(instruction)
  }

  // `shown` has one song's lines, and at least one.
  pub fn press_song(shown: [Line]) {
    unread = shown.filter(line => {
      @known.get(line.instruction.correction_id) != line.instruction
        or not @familiar.has(line.instruction)
    })

    if not unread.is_empty() {
      for line in unread {
        @known[line.instruction.correction_id] = line.instruction
        _ = @familiar.add(line.instruction)
      }

      // The button is busy meanwhile, or the rest of a double tap would count as pressing again.
      await sleep(500ms)
      fail calls.invalid(song_has_changed(unread))
    }

    await tick_song(shown)
    for line in shown { forget(line.instruction) }
  }

  pub fn press_undo(ticked: Ticked) {
    TickId { books, correction_id, .. } = ticked.id
    _ = @familiar.add(Instruction { books, correction_id, revision: ticked.revision })
    await Server.ticks.undo(ticked.id)
  }

  // If the place stays on the list, the tick was overtaken by a change that she has yet to read.
  action forget(ticked: Instruction) {
    overlap if running

    await until not @listed.has(ticked)
    id = ticked.correction_id
    if not @listed.any(other => other.correction_id == id) { _ = @known.swap_remove(id) }
  }
}

const line_has_changed = "That line changed while it was on your screen, so it wasn't ticked. "
  + "Press again once your singers have what it says now."

fn song_has_changed(unread: [Line]) -> Text {
  var measures = List<Text>()
  for line in unread {
    measure = "m. {line.place.measure}"
    if measures.last() != measure { measures.push(measure) }
  }

  "{unread[0].song.details.title} changed at {measures.join(", ")} while it was on your screen, "
    + "so nothing was ticked. Press again once your singers have what it says now."
}

pub fn tick(seen: Seen<Instruction>, confirmation: Text) {
  saved = await Server.ticks.tick(seen) catch refusal {
    if refusal.code != "changed_elsewhere" { fail refusal }
    fail calls.invalid(line_has_changed)
  }

  match saved {
    some(id) => offer_undo(:line(id), confirmation)
    none => toasts.show("That had already been ticked off.")
  }
}

fn tick_song(lines: [Line]) {
  (song, books) = (lines[0].song, lines[0].instruction.books)
  revisions = Map.of(lines, it => (copy it.instruction.correction_id, it.instruction.revision))

  // allow(unchecked-edit): The test in `press_song` takes the place of `calls.deciding_on`.
  saved = await Server.ticks.tick_song(Seen.of(SongLines { books, song_id: song.id, revisions }))
  if saved.ids.is_empty() {
    toasts.show("Those places in {song.details.title} had already been ticked off.")
  } else {
    count = saved.ids.size.with_noun("place", "places")
    offer_undo(:song(saved), "Ticked off {count} in {song.details.title}")
  }
}

type Press = line(TickId) | song(SongTicks)

// This outlives the lines that were ticked. Only the latest offer stays on the screen.
action offer_undo(press: Press, confirmation: Text) {
  restart if running

  if await toasts.show_with_button(confirmation, "Undo", kind: :success) { undo(press) }
}

action undo(press: Press) {
  overlap if running

  match press {
    :line(id) => await Server.ticks.undo(id)
    :song(saved) => await Server.ticks.undo_song(saved)
  }
}
