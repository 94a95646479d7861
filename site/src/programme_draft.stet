// What a conductor has picked on a programme and not yet saved, and what she has seen there.
import ../../share/selections { Refusal, Selection }
import ../../src/programmes { Change, Entry }

// Both are by song.
pub type ProgrammeDraft {
  // Its choice when the screen was opened, or the last that a refusal named. This doesn't follow a
  // colleague's save, which she may not have noticed.
  seen: Map<Text, Selection>,
  pub readonly picked: Map<Text, Selection> = Map(),
}

pub fn ProgrammeDraft.new(opening: [Entry]) -> ProgrammeDraft {
  ProgrammeDraft { seen: Map.of(opening, entry => (copy entry.song.id, copy entry.choice)) }
}

pub fn ProgrammeDraft.pick(edit self, entry: Entry, choice: Selection) {
  id = entry.song.id
  if choice == entry.choice { _ = @picked.swap_remove(id) } else { @picked[id] = choice }
}

pub fn ProgrammeDraft.drop_picks(edit self) { @picked = Map() }

// What to send, in the programme's order.
pub fn ProgrammeDraft.changes(self, entries: [Entry]) -> Map<Text, Change> {
  var changes = Map<Text, Change>()
  for entry in entries {
    id = entry.song.id
    chosen = @picked.get(id) else continue

    // A song that's new to the screen began by following the main printing.
    changes[id] = Change { seen: @seen.get(id) else :follow_main, chosen }
  }

  changes
}

// The refused songs go back to what's saved. She has now seen the choices that the refusal named,
// though the screen may show later ones.
pub fn ProgrammeDraft.note_refusal(edit self, refusal: Refusal) {
  for id in refusal.song_ids { _ = @picked.swap_remove(id) }
  for id, choice in refusal.newer { @seen[id] = choice }
}
