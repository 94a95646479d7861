// What a choir has ticked off, folded away under its list.
import locale
import ../../src/sheets { Ticked }
import ./ticking { ticking_off }

pub view TickedList(ticked: [Ticked], may_undo: Bool, ticker: ticking_off) {
  if ticked.is_empty() { return }

  <details class="screen-only">
    <summary>"Ticked off ({ticked.size})"</summary>
    <ul class="list ticked">
      for row in ticked key row.id.id {
        <TickedRow ticked={row} may_undo={may_undo} ticker={ticker}/>
      }
    </ul>
  </details>
}

view TickedRow(ticked: Ticked, may_undo: Bool, ticker: ticking_off) {
  live label = "{ticked.song}, {ticked.place.label()}"
  live deed = if ticked.pencil is some(mark) { "Pencilled “{mark}”" } else { "Erased the mark" }

  <li>
    <div>
      <a href="/corrections/{ticked.id.correction_id}">{@label}</a>
      <small>
        "{@deed} · {ticked.conductor} · {locale.moment_date(ticked.at, :month_and_day)}"
      </small>
    </div>
    if ticked.is_outdated { <span class="badge warning">"Changed since"</span> }
    if may_undo {
      <button
        class="ghost small"
        aria-label="Undo {@label}, {ticked.place.aspect.name}"
        on.click={await ticker.press_undo(ticked)}
      >
        "Undo"
      </button>
    }
  </li>
}
