// The committee's forms for a new correction and for a change of mind.
import editing { Draft }
import ../../share/places { Aspect, Voice }
import ../../share/readings { preview }
import ../../src/corrections { Correction }
import ../../src/printings { Printing }
import ../../src/reports { Mistake }
import ../../src/rulings { NewCorrection, Wording }
import ../../src/songs { Song }
import ./layout { ReadingField, SaveOrCancel }
import ./notation { ReadingView }
import ./place_fields { PlaceFields }

pub view NewCorrectionForm(
  songs: [Song],
  printings: [Printing],
  reported: Mistake? = none,
  on.save: NewCorrection,
  on.cancel,
) {
  var draft =
    Draft<NewCorrection>.blank().preset((edit new) => fill_in(edit new, printings, reported))

  // She may have typed a reading for a printing, and then chosen a song that it lacks.
  fn save(typed: NewCorrection) {
    var correction = copy typed
    for edit line in correction.wording.printed {
      if lacks(printings, line.printing_id, typed.place.song_id) { line.says = none }
    }

    await on.save(correction)
  }

  <form edits={edit @draft} key={1} on.submit={await save(form)}>
    <PlaceFields place={edit @draft.place} songs={songs}/>
    <WordingFields
      wording={edit @draft.wording}
      printings={printings}
      song_id={@draft.place.song_id.text()}
      aspect={@draft.place.aspect.value() else :other}
      voice={@draft.place.voice.value() else :all_voices}
    />
    <SaveOrCancel label="Record the correction" on.cancel={on.cancel()}/>
  </form>
}

fn lacks(printings: [Printing], printing_id: Str, song_id: Str) -> Bool {
  printings.any(printing => printing.id == printing_id and printing.lacks.has(song_id))
}

fn fill_in(edit new: Draft<NewCorrection>, printings: [Printing], reported: Mistake?) {
  for printing in printings {
    edit line = new.wording.printed.add()
    line.printing_id.set(printing.id)
    if reported is some(mistake) and mistake.printing_id == printing.id {
      line.says.set(mistake.says)
    }
  }

  mistake = reported else return
  new.place.set(mistake.place)
  if mistake.should_be is some(reading) { new.wording.reading.set(reading) }
}

pub view RevisionForm(correction: Correction, on.close) {
  live id = correction.version.correction_id
  var draft = Draft.of(correction.wording)

  <form
    edits={edit @draft}
    key={@id}
    on.submit={
      await Server.rulings.revise(@id, form)
      on.close()
    }
  >
    <WordingFields
      wording={edit @draft}
      printings={correction.printings}
      song_id={correction.place.song_id}
      aspect={correction.place.aspect}
      voice={correction.place.voice}
    />
    <SaveOrCancel label="Save the revision" on.cancel={on.close()}/>
  </form>
}

view WordingFields(
  edit wording: Draft<Wording>,
  printings: [Printing],
  song_id: Str,
  aspect: Aspect,
  voice: Voice,
) {
  live right = preview(aspect, @wording.reading.text())

  <div class="reading-field">
    <ReadingField
      label="Right reading"
      placeholder={aspect.example}
      value={edit @wording.reading}
      required
    />
    <output><ReadingView reading={@right else ""} aspect={aspect} voice={voice}/></output>
  </div>
  <fieldset>
    <legend>"What each printing says there"</legend>
    <p class="muted">"Leave a printing blank if nobody has looked yet."</p>
    for i, line in @wording.printed {
      if lacks(printings, line.printing_id.text(), song_id) { continue }
      name = printings.first_where(it => it.id == line.printing_id.text())?.details.name
        else "A printing that no longer holds the song"
      <div class="reading-field">
        <ReadingField label={name} value={edit @wording.printed[i].says}/>
        <div class="row">
          <Comparison says={preview(aspect, line.says.text())} right={@right}/>
          if line.says.text().is_empty() and @wording.reading.value() is some(reading) {
            <button
              type="button"
              class="small"
              aria-label="{name} is right"
              on.click={@wording.printed[i].says.set(reading)}
            >
              "It's right"
            </button>
          }
        </div>
      </div>
    }
  </fieldset>
  <label>"Note for conductors" <textarea value={edit @wording.note}></textarea></label>
}

// Shows how the server will compare the two, so that a slip of spelling is seen before it's saved.
// There's no telling while either has an unclear note.
view Comparison(says: Text?, right: Text?) {
  print = says else return

  if print.is_empty() {
    <span class="badge warning">"Not checked"</span>
  } else if right == print {
    <span class="badge success">"Right as printed"</span>
  } else if right is not none {
    <span class="badge danger">"Needs pencil"</span>
    <span class="muted">{print}</span>
  }
}
