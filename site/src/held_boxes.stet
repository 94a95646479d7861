// The boxes that say which songs a printing holds, or which printings hold a song.
import ../../src/printings { Printing }
import ../../src/songs { Song }

pub data HeldBox { key id: Text, name: Text, detail: Text, is_held: Bool = true }

pub fn song_boxes(songs: [Song], lacks: [Text] = []) -> List<HeldBox> {
  songs.map(song => HeldBox {
    id: song.id,
    name: song.details.title,
    detail: song.details.composer,
    is_held: not lacks.has(song.id),
  })
}

pub fn printing_boxes(printings: [Printing]) -> List<HeldBox> {
  printings.map(it => HeldBox { id: it.id, name: it.details.name, detail: it.details.description })
}

// `changes` may still have something that has since been removed, so this goes by the boxes.
pub fn changed_ids(boxes: [HeldBox], changes: Map<Text, Bool>) -> List<Text> {
  boxes.filter(box => changes.has(box.id)).map(box => copy box.id)
}

// `changes` has the boxes that have been ticked or unticked. The rest follow what's saved.
pub view HeldBoxes(legend: Str, boxes: [HeldBox], edit changes: Map<Text, Bool>) {
  fn set(box: HeldBox, is_held: Bool) {
    if is_held == box.is_held {
      _ = @changes.swap_remove(box.id)
    } else {
      @changes[box.id] = is_held
    }
  }

  if boxes.is_empty() { return }

  <fieldset class="held">
    <legend>{legend}</legend>
    <div class="row">
      <button type="button" class="small" on.click={for box in boxes { set(box, true) }}>
        "All"
      </button>
      <button type="button" class="small" on.click={for box in boxes { set(box, false) }}>
        "None"
      </button>
    </div>
    for box in boxes {
      <label>
        <input
          type="checkbox"
          checked={@changes.get(box.id) else box.is_held}
          on.change={set(box, checked)}
        />
        <span>"{box.name} " <small class="muted">{box.detail}</small></span>
      </label>
    }
  </fieldset>
}
