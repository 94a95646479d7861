// The list of printings, with the committee's buttons and forms.
import calls
import editing { Draft }
import icons { Icon }
import widgets/dialog
import ../../src/checking
import ../../src/printings { Printing, PrintingDetails }
import ./layout { Field, SaveOrCancel }

pub view PrintingList(printings: [Printing], may_edit: Bool) {
  var is_adding = false

  <section class="stack">
    <header class="row">
      <h2>"Printings"</h2>
      if may_edit {
        <button class="end" on.click={@is_adding = true}>
          <Icon name={icons.plus}/>
          "Add a printing"
        </button>
      }
    </header>
    if printings.is_empty() {
      <p class="empty">"The committee hasn't listed any printings yet."</p>
    }
    <ul class="list printings">
      for printing in printings { <PrintingRow printing={printing} may_edit={may_edit}/> }
    </ul>
    if @is_adding { <NewPrinting on.close={@is_adding = false}/> }
  </section>
}

view PrintingRow(printing: Printing, may_edit: Bool) {
  live name = printing.details.name
  live decision = calls.deciding_on(printing)
  var is_editing = false

  <li>
    <div><strong>{@name}</strong><small>{printing.details.description}</small></div>
    if may_edit {
      <CheckLink id={printing.id}/>
      <button class="ghost icon" aria-label="Edit {@name}" on.click={@is_editing = true}>
        <Icon name={icons.square_pen}/>
      </button>
      <button
        class="ghost icon"
        aria-label="Remove {@name}"
        on.click={
          if await dialog.confirm("Remove {@name}?", accept: "Remove", is_destructive: true) {
            await Server.printings.remove(@decision.seen)
          }
        }
      >
        <Icon name={icons.trash_2}/>
      </button>
    }
    if @is_editing {
      <PrintingEditor printing={printing} on.close={@is_editing = false}/>
    }
  </li>
}

view CheckLink(id: Text) {
  live counts = Server.checking.counts()

  if @counts?.get(id) is some(count) and count > 0 {
    <a href="/repertoire/printings/{id}">"Check {count.with_noun("place", "places")}"</a>
  }
}

view NewPrinting(on.close) {
  var draft = Draft<PrintingDetails>.blank()

  <dialog.Dialog aria-label="New printing" on.close={on.close()}>
    <h2>"New printing"</h2>
    <form
      edits={edit @draft}
      key={1}
      on.submit={
        _ = await Server.printings.add(form)
        on.close()
      }
    >
      <PrintingFields printing={edit @draft}/>
      <SaveOrCancel on.cancel={on.close()}/>
    </form>
  </dialog.Dialog>
}

view PrintingEditor(printing: Printing, on.close) {
  var draft = Draft.of(printing.details)

  <dialog.Dialog aria-label="Edit the printing" on.close={on.close()}>
    <h2>"Edit the printing"</h2>
    <form
      edits={edit @draft}
      key={printing.id}
      on.submit={
        await Server.printings.update(printing.id, form)
        on.close()
      }
    >
      <PrintingFields printing={edit @draft}/>
      <SaveOrCancel on.cancel={on.close()}/>
    </form>
  </dialog.Dialog>
}

view PrintingFields(edit printing: Draft<PrintingDetails>) {
  <Field label="Name" value={edit @printing.name} required autofocus/>
  <Field
    label="How to recognize it"
    placeholder="Such as the cover's color or the year on page 2"
    value={edit @printing.description}
  />
}
