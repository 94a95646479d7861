// Where a conductor reports a mistake.
import editing { Draft }
import router
import ../../share/readings { preview }
import ../../src/printings { Printing }
import ../../src/reports { Mistake }
import ../../src/songs { Song }
import ./layout { ReadingField, SaveOrCancel, Shell }
import ./notation { ReadingView }
import ./place_fields { PlaceFields }

// A choir's list links here with its own printing.
view NewReportScreen(printing: Text = "") at "/reports/new" in Shell {
  live songs = await Server.songs.list()
  live printings = await Server.printings.list()

  <title>"Report a mistake"</title>
  <h1>"Report a mistake"</h1>
  if @songs.is_empty() or @printings.is_empty() {
    <p class="empty">"The committee hasn't listed the songs and printings yet."</p>
  } else {
    <div class="card form-width">
      <ReportForm songs={@songs} printings={@printings} usual_printing={printing}/>
    </div>
  }
}

view ReportForm(songs: [Song], printings: [Printing], usual_printing: Str) {
  var draft = Draft<Mistake>.blank().preset((edit new) => {
    if printings.any(it => it.id == usual_printing) { new.printing_id.set(usual_printing) }
  })

  live aspect = @draft.place.aspect.value() else :other
  live voice = @draft.place.voice.value() else :all_voices
  live holders = printings.filter(printing => not printing.lacks.has(@draft.place.song_id.text()))

  fn offer_printing() {
    if not @holders.any(it => it.id == @draft.printing_id.text()) { @draft.printing_id.set("") }
  }

  <form
    edits={edit @draft}
    key={1}
    on.submit={
      id = await Server.reports.send(form)
      router.replace("/reports/{id}")
    }
  >
    <PlaceFields place={edit @draft.place} songs={songs} on.choose_song={offer_printing()}/>
    <div>
      <label>
        "Your printing"
        <select value={edit @draft.printing_id} required>
          <option value="">"Choose a printing…"</option>
          for printing in @holders {
            <option value={printing.id}>{printing.details.name}</option>
          }
        </select>
      </label>
    </div>
    <div class="reading-field">
      <ReadingField
        label="What it says"
        placeholder={@aspect.example}
        value={edit @draft.says}
        required
      />
      <ReadingView
        reading={preview(@aspect, @draft.says.text()) else ""}
        aspect={@aspect}
        voice={@voice}
      />
    </div>
    <div class="reading-field">
      <ReadingField label="What it should say, if you know" value={edit @draft.should_be}/>
      <ReadingView
        reading={preview(@aspect, @draft.should_be.text()) else ""}
        aspect={@aspect}
        voice={@voice}
      />
    </div>
    <label>"Why you think so" <textarea value={edit @draft.comment}></textarea></label>
    <SaveOrCancel label="Send to the committee" on.cancel={router.return_to("/reports")}/>
  </form>
}
