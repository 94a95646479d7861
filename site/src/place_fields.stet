// The fields that say where a mistake is.
import editing { Draft }
import ../../share/places { Aspect, Place, Voice }
import ../../src/songs { Song }
import ./layout { Field }

pub view PlaceFields(edit place: Draft<Place>, songs: [Song]) {
  <div>
    <label>
      "Song"
      <select value={edit @place.song_id} required>
        <option value="">"Choose a song…"</option>
        for song in songs {
          <option value={song.id}>"{song.details.title} ({song.details.composer})"</option>
        }
      </select>
    </label>
  </div>
  <div class="fields">
    <Field label="Measure" inputmode="numeric" value={edit @place.measure} required/>
    <div>
      <label>
        "Voice"
        <select value={edit @place.voice} required>
          <option value="">"Choose…"</option>
          for voice in Voice.all { <option value={voice.name}>{voice.label}</option> }
        </select>
      </label>
    </div>
    <div>
      <label>
        "What's wrong"
        <select value={edit @place.aspect} required>
          <option value="">"Choose…"</option>
          for aspect in Aspect.all { <option value={aspect.name}>{aspect.label}</option> }
        </select>
      </label>
    </div>
    <Field label="Where in the measure" placeholder="beat 3" value={edit @place.detail}/>
  </div>
}
