// One place on a choir's list: what the books have, what to do about it, and the button to tick.
import icons { Icon }
import locale
import ../../share/places { Place }
import ../../src/reminders { Reminder }
import ../../src/sheets { Line }
import ./notation { ReadingView }
import ./ticking { ticking_off }

pub view LineCard(line: Line, may_tick: Bool, ticker: ticking_off) {
  live place = line.place
  live label = "{line.song.details.title}, {@place.label()}"
  live verb = if line.step.write is none { "Erased" } else { "Marked" }

  <li class="line card" class.erasing={line.step.erase is not none}>
    <a class="where" href="/corrections/{line.instruction.correction_id}">
      <span class="measure"><small>"m."</small>{@place.measure}</span>
      <span><strong>{@place.voice.label}</strong><small>{@place.subject()}</small></span>
    </a>
    <div class="what">
      <div class="change">
        if line.step.erase is some(mark) {
          <Side class="erase" caption="Erase" reading={mark} place={@place}/>
        } else if line.verdict.printed is some(print) {
          <Side caption="Printed" reading={print} place={@place}/>
        }
        <Icon name={icons.arrow_right}/>
        if line.step.write is some(mark) {
          <Side
            class="write"
            caption="Pencil in"
            reading={mark}
            place={@place}
            instead_of={line.verdict.printed else ""}
          />
        } else if not line.keep.is_empty() {
          // A mark that stays may be on this very note, so the print isn't shown as the outcome.
          what = line.verdict.printed.map(print => "the printed “{print}”") else "the print"
          <p class="side">"Sing {what} only where no mark below applies."</p>
        } else if line.verdict.printed is some(print) {
          <Side caption="Sing as printed" reading={print} place={@place}/>
        } else {
          <p class="side">"Sing as printed"</p>
        }
      </div>
      if not line.keep.is_empty() { <Reminders keep={line.keep}/> }
      <Reason line={line}/>
    </div>
    if may_tick {
      <button
        class="screen-only"
        aria-label="Tick off {@label}, {@place.aspect.name}"
        on.click={await ticker.press(line, "{@verb} {@label}")}
      >
        <Icon name={icons.square}/>
        "Tick off"
      </button>
    }
    <span class="box print-only"></span>
  </li>
}

view Side(caption: Str, reading: Str, place: Place, instead_of: Str = "", ...div) {
  <div class="side" ...>
    <small>{caption}</small>
    <ReadingView
      reading={reading}
      aspect={place.aspect}
      voice={place.voice}
      instead_of={instead_of}
    />
  </div>
}

view Reminders(keep: [Reminder]) {
  <ul class="keep">
    for reminder in keep {
      <li>
        <strong>"{reminder.place.label_in_measure()}:"</strong>
        " the pencilled "
        <span class="reading">{reminder.mark}</span>
        " must still be there afterwards."
      </li>
    }
  </ul>
}

view Reason(line: Line) {
  live day = locale.moment_date(line.since, :month_and_day)

  if line.verdict.right is none {
    <p class="reason">"The committee withdrew this correction on {@day}."</p>
  } else {
    if line.is_revised {
      <p class="reason">"The committee revised this on {@day}."</p>
    }
    if not line.note.is_blank() { <p class="reason">{line.note}</p> }
  }
}
