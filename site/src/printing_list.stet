// The list of printings, with the committee's buttons and forms.
import calls
import editing { Draft }
import icons { Icon }
import widgets/dialog
import ../../src/checking
import ../../src/contents
import ../../src/printings { Printing, PrintingDetails }
import ../../src/songs { Song }
import ./held_boxes { changed_ids, HeldBoxes, song_boxes }
import ./layout { Field, SaveOrCancel }
import ./song_names

pub view PrintingList(printings: [Printing], songs: [Song], may_edit: Bool) {
  var is_adding = false

  <section class="stack">
    <header class="row">
      <h2>"Printings"</h2>
      if may_edit {
        <button class="end" on.click={@is_adding = true}>
          <Icon name={icons.plus}/>
          "Add a printing"
        </button>
      }
    </header>
    if printings.is_empty() {
      <p class="empty">"The committee hasn't listed any printings yet."</p>
    }
    <ul class="list printings">
      for printing in printings {
        <PrintingRow printing={printing} songs={songs} may_edit={may_edit}/>
      }
    </ul>
    if @is_adding {
      <NewPrinting songs={songs} on.close={@is_adding = false}/>
    }
  </section>
}

view PrintingRow(printing: Printing, songs: [Song], may_edit: Bool) {
  live name = printing.details.name
  live decision = calls.deciding_on(printing)
  var is_editing = false
  var is_choosing_songs = false

  <li>
    <div><strong>{@name}</strong><small>{printing.details.description}</small></div>
    if may_edit {
      <span class="row end">
        <CheckLink id={printing.id}/>
        if not songs.is_empty() {
          <button
            class="ghost small"
            aria-label="Choose the songs in {@name}"
            on.click={@is_choosing_songs = true}
          >
            "Songs"
          </button>
        }
        <button class="ghost icon" aria-label="Edit {@name}" on.click={@is_editing = true}>
          <Icon name={icons.square_pen}/>
        </button>
        <button
          class="ghost icon"
          aria-label="Remove {@name}"
          on.click={
            if await dialog.confirm("Remove {@name}?", accept: "Remove", is_destructive: true) {
              await Server.printings.remove(@decision.seen)
            }
          }
        >
          <Icon name={icons.trash_2}/>
        </button>
      </span>
    }
    <Contents printing={printing} songs={songs}/>
    if @is_choosing_songs {
      <ContentsEditor printing={printing} songs={songs} on.close={@is_choosing_songs = false}/>
    }
    if @is_editing {
      <PrintingEditor printing={printing} on.close={@is_editing = false}/>
    }
  </li>
}

view Contents(printing: Printing, songs: [Song]) {
  live held = songs.filter(song => not printing.lacks.has(song.id))

  if songs.is_empty() { return }

  <details class="contents">
    <summary>"Holds {@held.size} of {songs.size.with_noun("song", "songs")}"</summary>
    <p>{song_names.joined(@held, songs)}</p>
  </details>
}

view ContentsEditor(printing: Printing, songs: [Song], on.close) {
  live heading = "The songs in {printing.details.name}"
  live boxes = song_boxes(songs, lacks: printing.lacks)
  var changes = Map<Text, Bool>()

  fn save() {
    ids = changed_ids(@boxes, @changes)
    await Server.contents.change(printing.id, Map.of(ids, id => (copy id, @changes[id])))
    on.close()
  }

  <dialog.Dialog aria-label={@heading} on.close={on.close()}>
    <h2>{@heading}</h2>
    <form on.submit={await save()}>
      <HeldBoxes legend="Which songs does it hold?" boxes={@boxes} changes={edit @changes}/>
      <SaveOrCancel on.cancel={on.close()}/>
    </form>
  </dialog.Dialog>
}

view CheckLink(id: Text) {
  live counts = Server.checking.counts()

  if @counts?.get(id) is some(count) and count > 0 {
    <a href="/repertoire/printings/{id}">"Check {count.with_noun("place", "places")}"</a>
  }
}

view NewPrinting(songs: [Song], on.close) {
  live boxes = song_boxes(songs)
  var draft = Draft<PrintingDetails>.blank()
  var unticked = Map<Text, Bool>()

  fn add(details: PrintingDetails) {
    _ = await Server.printings.add(details, changed_ids(@boxes, @unticked))
  }

  <dialog.Dialog aria-label="New printing" on.close={on.close()}>
    <h2>"New printing"</h2>
    <form
      edits={edit @draft}
      key={1}
      on.submit={
        await add(form)
        on.close()
      }
    >
      <PrintingFields printing={edit @draft}/>
      <HeldBoxes legend="Which songs does it hold?" boxes={@boxes} changes={edit @unticked}/>
      <SaveOrCancel on.cancel={on.close()}/>
    </form>
  </dialog.Dialog>
}

view PrintingEditor(printing: Printing, on.close) {
  var draft = Draft.of(printing.details)

  <dialog.Dialog aria-label="Edit the printing" on.close={on.close()}>
    <h2>"Edit the printing"</h2>
    <form
      edits={edit @draft}
      key={printing.id}
      on.submit={
        await Server.printings.update(printing.id, form)
        on.close()
      }
    >
      <PrintingFields printing={edit @draft}/>
      <SaveOrCancel on.cancel={on.close()}/>
    </form>
  </dialog.Dialog>
}

view PrintingFields(edit printing: Draft<PrintingDetails>) {
  <Field label="Name" value={edit @printing.name} required autofocus/>
  <Field
    label="How to recognize it"
    placeholder="Such as the cover's color or the year on page 2"
    value={edit @printing.description}
  />
}
