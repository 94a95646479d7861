// The forms that add a choir and change one.
import editing { Draft }
import router
import widgets/toasts
import ../../src/choirs { Choir, ChoirDetails }
import ../../src/printings { Printing }
import ./layout { Field }

pub view NewChoirForm(printings: [Printing]) {
  var draft = Draft<ChoirDetails>.blank()

  <form
    edits={edit @draft}
    key={1}
    on.submit={
      id = await Server.choirs.add(form)
      router.push("/choirs/{id}")
    }
  >
    <ChoirFields choir={edit @draft} printings={printings}/>
    <footer><button class="primary">"See what to pencil in"</button></footer>
  </form>
}

pub view ChoirEditor(choir: Choir, printings: [Printing]) {
  var draft = Draft.of(choir.details)

  <form
    edits={edit @draft}
    key={choir.id}
    on.submit={
      await Server.choirs.update(choir.id, form)
      toasts.show("Saved", kind: :success)
    }
  >
    <ChoirFields choir={edit @draft} printings={printings}/>
    <p class="muted">
      "Pencil marks stay with the books. With another printing you start with none, and if you change back, your ticks are still here."
    </p>
    <footer><button class="primary">"Save"</button></footer>
  </form>
}

view ChoirFields(edit choir: Draft<ChoirDetails>, printings: [Printing]) {
  <Field label="Choir's name" value={edit @choir.name} required/>
  <fieldset>
    <legend>"Which is your main printing?"</legend>
    <p class="muted">
      "You'll sing the songs that it holds. On the programme you can drop any, or choose other books for them."
    </p>
    for printing in printings {
      <label class="choice">
        <input
          type="radio"
          name="printing_id"
          aria-label={printing.details.name}
          value={printing.id}
          checked={edit @choir.printing_id}
          required
        />
        <span>
          <strong>{printing.details.name}</strong><small>{printing.details.description}</small>
        </span>
      </label>
    }
  </fieldset>
}
