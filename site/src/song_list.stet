// The list of songs, with the committee's buttons and forms.
import calls
import editing { Draft }
import icons { Icon }
import widgets/dialog
import ../../src/printings { Printing }
import ../../src/songs { Song, SongDetails }
import ./held_boxes { changed_ids, HeldBoxes, printing_boxes }
import ./layout { Field, SaveOrCancel }

pub view SongList(songs: [Song], printings: [Printing], may_edit: Bool) {
  var is_adding = false

  <section class="stack">
    <header class="row">
      <h2>"Songs"</h2>
      if may_edit {
        <button class="end" on.click={@is_adding = true}>
          <Icon name={icons.plus}/>
          "Add a song"
        </button>
      }
    </header>
    if songs.is_empty() {
      <p class="empty">"The committee hasn't listed any songs yet."</p>
    }
    <ul class="list songs">
      for song in songs { <SongRow song={song} may_edit={may_edit}/> }
    </ul>
    if @is_adding {
      <NewSong printings={printings} on.close={@is_adding = false}/>
    }
  </section>
}

view SongRow(song: Song, may_edit: Bool) {
  live title = song.details.title
  live decision = calls.deciding_on(song)
  var is_editing = false

  <li>
    <div><strong>{@title}</strong><small>{song.details.composer}</small></div>
    if may_edit {
      <button class="ghost icon" aria-label="Edit {@title}" on.click={@is_editing = true}>
        <Icon name={icons.square_pen}/>
      </button>
      <button
        class="ghost icon"
        aria-label="Remove {@title}"
        on.click={
          if await dialog.confirm("Remove {@title}?", accept: "Remove", is_destructive: true) {
            await Server.songs.remove(@decision.seen)
          }
        }
      >
        <Icon name={icons.trash_2}/>
      </button>
    }
    if @is_editing { <SongEditor song={song} on.close={@is_editing = false}/> }
  </li>
}

view NewSong(printings: [Printing], on.close) {
  live boxes = printing_boxes(printings)
  var draft = Draft<SongDetails>.blank()
  var unticked = Map<Text, Bool>()

  fn add(details: SongDetails) {
    _ = await Server.songs.add(details, changed_ids(@boxes, @unticked))
  }

  <dialog.Dialog aria-label="New song" on.close={on.close()}>
    <h2>"New song"</h2>
    <form
      edits={edit @draft}
      key={1}
      on.submit={
        await add(form)
        on.close()
      }
    >
      <SongFields song={edit @draft}/>
      <HeldBoxes legend="Which printings hold it?" boxes={@boxes} changes={edit @unticked}/>
      <SaveOrCancel on.cancel={on.close()}/>
    </form>
  </dialog.Dialog>
}

view SongEditor(song: Song, on.close) {
  var draft = Draft.of(song.details)

  <dialog.Dialog aria-label="Edit the song" on.close={on.close()}>
    <h2>"Edit the song"</h2>
    <form
      edits={edit @draft}
      key={song.id}
      on.submit={
        await Server.songs.update(song.id, form)
        on.close()
      }
    >
      <SongFields song={edit @draft}/>
      <SaveOrCancel on.cancel={on.close()}/>
    </form>
  </dialog.Dialog>
}

view SongFields(edit song: Draft<SongDetails>) {
  <Field label="Title" value={edit @song.title} required autofocus/>
  <Field label="Composer" value={edit @song.composer} required/>
}
