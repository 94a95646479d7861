// One correction: its reading, what each printing says, and its history.
import locale
import ../../src/account
import ../../src/corrections { Correction }
import ../../src/history { Entry }
import ../../src/progress
import ./layout { Shell }
import ./notation { ReadingView }
import ./ruling_buttons { RulingButtons }

view CorrectionScreen(id: Text) at "/corrections/{id}" in Shell {
  live correction = await Server.corrections.one(id)
  live is_on_committee = await Server.account.is_on_committee()
  live place = @correction.place
  live song = @correction.song.details

  <title>"{@song.title}, {@place.label()}"</title>
  <header>
    <hgroup>
      <h1>"{@song.title}, {@place.label()}"</h1>
      <p>"{@song.composer} · {@place.aspect.label}"</p>
    </hgroup>
    if @is_on_committee { <RulingButtons correction={@correction}/> }
  </header>
  if @correction.is_withdrawn {
    <p class="alert warning">
      "The committee has withdrawn this correction, so it no longer asks for a mark. Another may ask for one in the same place, so go by your choir's list."
    </p>
  }
  <div class="columns">
    <section class="wide stack">
      <Ruling correction={@correction}/>
      <h2>"What each printing says"</h2>
      <Printings correction={@correction}/>
    </section>
    <section class="stack">
      if @is_on_committee { <Reach id={id}/> }
      <h2>"History"</h2>
      <ol class="history">
        for entry in @correction.history { <HistoryEntry entry={entry}/> }
      </ol>
    </section>
  </div>
}

view Ruling(correction: Correction) {
  <h2>
    {if correction.is_withdrawn { "Withdrawn reading" } else { "Right reading" }}
  </h2>
  <div class="ruling" class.withdrawn={correction.is_withdrawn}>
    <ReadingView
      reading={correction.wording.reading}
      aspect={correction.place.aspect}
      voice={correction.place.voice}
    />
    if not correction.wording.note.is_blank() { <p class="muted">{correction.wording.note}</p> }
  </div>
}

view Printings(correction: Correction) {
  if correction.printings.is_empty() { <p class="empty">"No printing holds this song."</p> }
  <ul class="list printed">
    for printing in correction.printings {
      says = correction.wording.printed.first_where(line => line.printing_id == printing.id)?.says
      <li>
        <div>
          <strong>{printing.details.name}</strong><small>{printing.details.description}</small>
        </div>
        if says is some(reading) {
          <ReadingView
            reading={reading}
            aspect={correction.place.aspect}
            voice={correction.place.voice}
          />
          // Another correction may be on this note, so a withdrawn one can't call the print right.
          if not correction.is_withdrawn {
            if reading == correction.wording.reading {
              <span class="badge success">"Right as printed"</span>
            } else {
              <span class="badge danger">"Needs pencil"</span>
            }
          }
        } else {
          <span></span>
          <span class="badge warning">"Not checked"</span>
        }
      </li>
    }
  </ul>
}

view Reach(id: Text) {
  live counted = Server.progress.of_correction(id)

  reach = @counted else return

  <h2>"Choirs"</h2>
  <dl class="stats">
    <div><dt>"Pencilled it"</dt><dd>{reach.pencilled}</dd></div>
    <div><dt>"Yet to act"</dt><dd>{reach.left}</dd></div>
  </dl>
}

view HistoryEntry(entry: Entry) {
  <li>
    for i, change in entry.changes key i { <p>{change}</p> }
    <small class="muted">"{entry.author} · {locale.date_time(entry.at)}"</small>
  </li>
}
