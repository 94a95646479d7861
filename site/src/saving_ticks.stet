// Sends a line's tick or a whole song's, and offers to undo it.
import calls { Seen }
import widgets/toasts
import ../../src/sheets { Line }
import ../../src/ticks { Instruction, SongLines, SongTicks, TickId }

pub fn tick(seen: Seen<Instruction>, confirmation: Text) {
  saved = await Server.ticks.tick(seen)
  match saved {
    some(id) => offer_undo(:line(id), confirmation)
    none => toasts.show("That had already been ticked off.")
  }
}

// `lines` are one song's, and there's at least one.
pub fn tick_song(lines: [Line]) {
  (song, books) = (lines[0].song, lines[0].instruction.books)
  revisions = Map.of(lines, it => (copy it.instruction.correction_id, it.instruction.revision))

  // allow(unchecked-edit): The stop in ticking.stet takes the place of `calls.deciding_on`.
  saved = await Server.ticks.tick_song(Seen.of(SongLines { books, song_id: song.id, revisions }))
  if saved.ids.is_empty() {
    toasts.show("Those places in {song.details.title} had already been ticked off.")
  } else {
    count = saved.ids.size.with_noun("place", "places")
    offer_undo(:song(saved), "Ticked off {count} in {song.details.title}")
  }
}

type Press = line(TickId) | song(SongTicks)

// This outlives the lines that were ticked. Only the latest offer stays on the screen.
action offer_undo(press: Press, confirmation: Text) {
  restart if running

  if await toasts.show_with_button(confirmation, "Undo", kind: :success) { undo(press) }
}

action undo(press: Press) {
  overlap if running

  match press {
    :line(id) => await Server.ticks.undo(id)
    :song(saved) => await Server.ticks.undo_song(saved)
  }
}
