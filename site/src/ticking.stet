// Sends a tick, and offers to undo it.
import calls { Seen }
import widgets/toasts
import ../../src/ticks { Instruction, TickId }

pub fn tick(seen: Seen<Instruction>, confirmation: Text) {
  saved = await Server.ticks.tick(seen) catch refusal {
    if refusal.code != "changed_elsewhere" { fail refusal }
    fail calls.invalid(
      "That line changed while it was on your screen, so it wasn't ticked. Press again once your singers have what it says now."
    )
  }

  match saved {
    some(id) => offer_undo(id, confirmation)
    none => toasts.show("That had already been ticked off.")
  }
}

// This outlives the line that was ticked. Only the latest offer stays on the screen.
action offer_undo(id: TickId, confirmation: Text) {
  restart if running

  if await toasts.show_with_button(confirmation, "Undo", kind: :success) { undo(id) }
}

action undo(id: TickId) {
  overlap if running

  await Server.ticks.undo(id)
}
