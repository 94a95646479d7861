// Lets a conductor who rehearsed from a printout record what it said.
import calls
import locale
import ../../src/replaced { Replaced }
import ./saving_ticks { tick }
import ./ticking { line_has_changed }

pub view ReplacedList(replaced: [Replaced]) {
  if replaced.is_empty() { return }

  <details class="screen-only">
    <summary>"Did you mark from an older list?"</summary>
    <p class="muted">
      "The committee has replaced these. If your singers had already followed one, say so, and your list will show how to put it right."
    </p>
    <ul class="list replaced">
      for row in replaced key "{row.instruction.correction_id} {row.instruction.revision}" {
        <ReplacedRow replaced={row}/>
      }
    </ul>
  </details>
}

view ReplacedRow(replaced: Replaced) {
  live label = "{replaced.song}, {replaced.place.label()}"
  live decision = calls.deciding_on(replaced.instruction)
  live deed = match replaced.step.write {
    some(mark) => "pencilled in “{mark}”"
    none => "erased our mark"
  }

  fn record() {
    await tick(@decision.seen, "Recorded for {@label}") catch refusal {
      // This comes from `deciding_on` and not from the server, as when the song has changed books.
      if refusal.code == "changed_elsewhere" { fail calls.invalid(line_has_changed) }
      fail refusal
    }
  }

  <li>
    <div>
      <a href="/corrections/{replaced.instruction.correction_id}">{@label}</a>
      <small>"Replaced {locale.date_time(replaced.until)}"</small>
    </div>
    <button class="small" aria-label="We {@deed} at {@label}" on.click={await record()}>
      "We {@deed}"
    </button>
  </li>
}
