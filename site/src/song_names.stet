// Names songs in running text.
import ../../src/songs { Song }

// The composer is only given where the repertoire has another song with that title.
pub fn joined(named: [Song], repertoire: [Song]) -> Text {
  names = named.map(song => {
    (title, composer) = (song.details.title, song.details.composer)
    is_shared = repertoire.any(other => other.id != song.id and other.details.title == title)
    if is_shared { "{title} ({composer})" } else { "{title}" }
  })

  // A title may have a comma in it.
  names.join(" · ")
}
