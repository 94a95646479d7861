// The committee's three ways to answer a report.
import widgets/dialog
import ../../src/answers
import ../../src/corrections
import ../../src/printings { Printing }
import ../../src/reports { Report }
import ../../src/songs { Song }
import ./layout { SaveOrCancel }
import ./place_fields { summary }
import ./ruling_forms { NewCorrectionForm }

type Stage = undecided | recording | declining

pub view Answering(report: Report, songs: [Song], printings: [Printing]) {
  var stage = Stage.undecided

  if @stage is :recording {
    <NewCorrectionForm
      songs={songs}
      printings={printings}
      reported={report.mistake}
      on.save={_ = await Server.answers.accept(report.id, value)}
      on.cancel={@stage = :undecided}
    />
  } else {
    <Referrals report={report}/>
    <div class="row">
      <button class="primary" on.click={@stage = :recording}>"Record a correction"</button>
      <button on.click={@stage = :declining}>"Decline"</button>
    </div>
  }
  if @stage is :declining {
    <DeclineDialog id={report.id} on.close={@stage = :undecided}/>
  }
}

view Referrals(report: Report) {
  live place = report.mistake.place
  live known = Server.corrections.in_measure(@place.song_id, @place.measure)

  found = @known else return

  if found.is_empty() {
    <p class="muted">"There's no correction in this measure yet."</p>
  }
  <ul class="list">
    for listed in found key listed.id {
      <li>
        <div>
          <a href="/corrections/{listed.id}">{summary(listed)}</a>
          <small>"Already recorded in this measure"</small>
        </div>
        if listed.status is not :withdrawn {
          <button
            aria-label="Answer with {summary(listed)}"
            on.click={await Server.answers.refer(report.id, listed.id)}
          >
            "Answer with this"
          </button>
        }
      </li>
    }
  </ul>
}

view DeclineDialog(id: Text, on.close) {
  <dialog.Dialog aria-label="Decline the report" on.close={on.close()}>
    <h2>"Decline the report"</h2>
    <form on.submit={await Server.answers.decline(id, form)}>
      <div>
        <label>
          "Tell the conductor why" <textarea name="reply" required autofocus></textarea>
        </label>
      </div>
      <SaveOrCancel label="Send the answer" on.cancel={on.close()}/>
    </form>
  </dialog.Dialog>
}
