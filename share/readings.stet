// A reading is what a score says at one place, such as "F♯4" or "pp".
import unicode
import ./notes
import ./places { Aspect }
import ./typed { is_filled }

pub type Reading = Text
  where is_filled(it) and it.char_count() <= 120, "Enter a reading of up to 120 characters."

// Readings are compared as text, so each is saved in one spelling. Otherwise a stray space would
// have a whole choir erase a mark and write it again. Capitals are kept, since they may be the
// mistake.
pub fn tidy(aspect: Aspect, typed: Str) -> Text {
  if aspect is :pitch and notes.parse(typed) is some(pitches) {
    return pitches.map(note => note.english()).join(" ")
  }

  unicode.words(unicode.nfc(unicode.trim(typed))).join(" ")
}
