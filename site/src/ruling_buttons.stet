// What the committee can do to a correction.
import calls
import icons { Icon }
import widgets/dialog
import ../../src/corrections { Correction }
import ../../src/rulings
import ./ruling_forms { RevisionForm }

pub view RulingButtons(correction: Correction) {
  live decision = calls.deciding_on(correction.version)
  var is_revising = false

  fn withdraw() {
    is_sure = await dialog.confirm(
      "Withdraw this correction?",
      detail: "It will no longer ask for a mark, and choirs that have pencilled it in will be told to erase it.",
      accept: "Withdraw it",
      is_destructive: true,
    )

    if is_sure { await Server.rulings.set_withdrawn(@decision.seen, true) }
  }

  <div class="row">
    if correction.is_withdrawn {
      <button on.click={await Server.rulings.set_withdrawn(@decision.seen, false)}>
        "Reinstate"
      </button>
    } else {
      <button on.click={await withdraw()}>"Withdraw"</button>
      <button class="primary" on.click={@is_revising = true}>
        <Icon name={icons.square_pen}/>
        "Revise"
      </button>
    }
    if @is_revising {
      <dialog.Dialog
        aria-label="Revise the correction"
        class="roomy"
        on.close={@is_revising = false}
      >
        <h2>"Revise the correction"</h2>
        <RevisionForm correction={correction} on.close={@is_revising = false}/>
      </dialog.Dialog>
    }
  </div>
}
