// Where a conductor reports a mistake.
import editing { Draft }
import router
import ../../share/readings { preview }
import ../../src/printings { Printing }
import ../../src/programmes { Programme }
import ../../src/reports { Mistake }
import ../../src/songs { Song }
import ./layout { ReadingField, SaveOrCancel, Shell }
import ./notation { ReadingView }
import ./place_fields { PlaceFields }

view NewReportScreen(printing: Text = "") at "/reports/new" in Shell {
  live songs = await Server.songs.list()
  live printings = await Server.printings.list()

  <NewReport songs={@songs} printings={@printings} usual_printing={printing}/>
}

// A choir's list links here.
view ChoirReportScreen(choir_id: Text) at "/reports/new/{choir_id}" in Shell {
  live programme = await Server.programmes.of_choir(choir_id)
  live printings = await Server.printings.list()
  live songs = @programme.entries.map(entry => copy entry.song)

  <NewReport
    songs={@songs}
    printings={@printings}
    usual_printing={@programme.main_printing_id}
    programme={@programme}
  />
}

view NewReport(
  songs: [Song],
  printings: [Printing],
  usual_printing: Str,
  programme: Programme? = none,
) {
  <title>"Report a mistake"</title>
  <h1>"Report a mistake"</h1>
  if songs.is_empty() or printings.is_empty() {
    <p class="empty">"The committee hasn't listed the songs and printings yet."</p>
  } else {
    <div class="card form-width">
      <ReportForm
        songs={songs}
        printings={printings}
        usual_printing={usual_printing}
        programme={programme}
      />
    </div>
  }
}

view ReportForm(songs: [Song], printings: [Printing], usual_printing: Str, programme: Programme?) {
  var draft = Draft<Mistake>.blank().preset((edit new) => {
    if printings.any(it => it.id == usual_printing) { new.printing_id.set(usual_printing) }
  })

  live aspect = @draft.place.aspect.value() else :other
  live voice = @draft.place.voice.value() else :all_voices
  live song_id = Text(@draft.place.song_id.text())
  live holders = printings.filter(printing => not printing.lacks.has(@song_id))

  // If the song's field did this in its handler, a reload wouldn't put her typing back.
  task offer_printing {
    restart on @song_id

    if @song_id.is_empty() { return }
    if programme is some(own) {
      @draft.printing_id.set(
        own.entries.first_where(it => it.song.id == @song_id)?.sung_from else ""
      )
    } else if not @holders.any(it => it.id == @draft.printing_id.text()) {
      @draft.printing_id.set("")
    }
  }

  <form
    edits={edit @draft}
    key={1}
    on.submit={
      id = await Server.reports.send(form)
      router.replace("/reports/{id}")
    }
  >
    <PlaceFields place={edit @draft.place} songs={songs}/>
    <div>
      <label>
        "Your printing"
        <select value={edit @draft.printing_id} required>
          <option value="">"Choose a printing…"</option>
          for printing in @holders {
            <option value={printing.id}>{printing.details.name}</option>
          }
        </select>
      </label>
    </div>
    <div class="reading-field">
      <ReadingField
        label="What it says"
        placeholder={@aspect.example}
        value={edit @draft.says}
        required
      />
      <ReadingView
        reading={preview(@aspect, @draft.says.text()) else ""}
        aspect={@aspect}
        voice={@voice}
      />
    </div>
    <div class="reading-field">
      <ReadingField label="What it should say, if you know" value={edit @draft.should_be}/>
      <ReadingView
        reading={preview(@aspect, @draft.should_be.text()) else ""}
        aspect={@aspect}
        voice={@voice}
      />
    </div>
    <label>"Why you think so" <textarea value={edit @draft.comment}></textarea></label>
    <SaveOrCancel label="Send to the committee" on.cancel={router.return_to("/reports")}/>
  </form>
}
