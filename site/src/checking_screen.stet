// The places that nobody has looked up in one printing yet. It's for the committee.
import calls
import ../../share/typed { is_filled }
import ../../src/checking { Unchecked }
import ./layout { ReadingInput, Shell }
import ./notation { ReadingView }

view CheckingScreen(id: Text) at "/repertoire/printings/{id}" in Shell {
  live list = await Server.checking.checklist(id)
  live name = @list.printing.details.name

  <title>"Check {@name}"</title>
  <header>
    <hgroup>
      <h1>"Check {@name}"</h1>
      <p>"Open the book at each place, and say what's printed there."</p>
    </hgroup>
  </header>
  if @list.unchecked.is_empty() {
    <p class="empty">"Every correction has been checked in this printing."</p>
  }
  <ul class="list unchecked">
    for unchecked in @list.unchecked { <UncheckedRow printing_id={id} unchecked={unchecked}/> }
  </ul>
}

view UncheckedRow(printing_id: Text, unchecked: Unchecked) {
  live id = unchecked.correction_id
  live place = unchecked.place
  live label = "{unchecked.song}, {@place.label()}, {@place.aspect.name}"

  // If the reading changes while the book is open, the book was compared with the earlier one.
  live decision = calls.deciding_on(unchecked.right)
  var typed = ""

  fn confirm_as_shown() {
    if is_filled(@typed) {
      fail calls.invalid(
        "You've typed “{@typed}” there, so nothing was saved. Save it or clear it."
      )
    }

    await Server.checking.found_as_shown(@id, printing_id, @decision.seen)
  }

  <li>
    <div>
      <a href="/corrections/{@id}">"{unchecked.song}, m. {@place.measure}"</a>
      <small>"{@place.voice.label} · {@place.subject()}"</small>
    </div>
    <ReadingView reading={unchecked.right} aspect={@place.aspect} voice={@place.voice}/>
    <button aria-label="It says that at {@label}" on.click={await confirm_as_shown()}>
      "It says that"
    </button>
    <form class="row" on.submit={await Server.checking.found(@id, printing_id, form)}>
      <div>
        <ReadingInput
          name="says"
          aria-label="What it says at {@label}"
          placeholder="Or it says…"
          required
          on.input={@typed = value}
        />
      </div>
      <button aria-label="Save {@label}">"Save"</button>
    </form>
  </li>
}
