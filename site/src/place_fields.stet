// The fields that say where a mistake is.
import editing { Draft }
import ../../share/places { Aspect, Place, Voice }
import ../../src/corrections { Listed }
import ../../src/songs { Song }
import ./layout { Field }

pub view PlaceFields(edit place: Draft<Place>, songs: [Song]) {
  <div>
    <label>
      "Song"
      <select value={edit @place.song_id} required>
        <option value="">"Choose a song…"</option>
        for song in songs {
          <option value={song.id}>"{song.details.title} ({song.details.composer})"</option>
        }
      </select>
    </label>
  </div>
  <div class="fields">
    <Field label="Measure" inputmode="numeric" value={edit @place.measure} required/>
    <div>
      <label>
        "Voice"
        <select value={edit @place.voice} required>
          <option value="">"Choose…"</option>
          for voice in Voice.all { <option value={voice.name}>{voice.label}</option> }
        </select>
      </label>
    </div>
    <div>
      <label>
        "What's wrong"
        <select value={edit @place.aspect} required>
          <option value="">"Choose…"</option>
          for aspect in Aspect.all { <option value={aspect.name}>{aspect.label}</option> }
        </select>
      </label>
    </div>
    <Field label="Beat or verse" placeholder="beat 3" value={edit @place.detail}/>
  </div>
  if @place.measure.value() is some(measure) and songs.any(it => it.id == @place.song_id.text()) {
    <AlreadyKnown song_id={@place.song_id.text()} measure={measure}/>
  }
}

view AlreadyKnown(song_id: Text, measure: Int) {
  live known = Server.corrections.in_measure(song_id, measure)

  if @known is some(found) and not found.is_empty() {
    <div class="alert known">
      <p>"The committee has already ruled on this measure:"</p>
      for listed in found key listed.id {
        <p><a href="/corrections/{listed.id}">{summary(listed)}</a></p>
      }
    </div>
  }
}

pub fn summary(listed: Listed) -> Text {
  ending = if listed.status is :withdrawn { " (withdrawn)" } else { "" }
  "{listed.voice} · {listed.subject} · {listed.reading}{ending}"
}
