// A reading is what a score says at one place, such as "F♯4" or "pp".
import unicode
import ./notes
import ./places { Aspect }
import ./typed { as_shown, is_filled }

pub type Reading = Text
  where is_filled(it) and it.char_count() <= 120, "Enter a reading of up to 120 characters."

// A note name such as "F" or "f#2", which could mean more than one note.
pub data UnclearNote { name: Text }

// Readings are compared as text, so each is saved in one spelling. Otherwise a stray space would
// have a whole choir erase a mark and write it again. Capitals are kept, since they may be the
// mistake.
pub fn tidy(aspect: Aspect, typed: Str) -> Text {
  if aspect is :pitch {
    if notes.parse(typed) is some(pitches) { return pitches.map(note => note.english()).join(" ") }
    if notes.first_unclear(typed) is some(name) { fail UnclearNote { name } }
  }

  unicode.nfc(as_shown(typed))
}

// What a form shows while a reading is being typed. It's none if that would be refused as unclear.
pub fn preview(aspect: Aspect, typed: Str) -> Text? {
  tidy(aspect, typed) catch _ { return none }
}

// Whether a reading is spelled as it would be saved. The store's rules ask this of each new one.
pub fn is_tidy(aspect: Aspect, reading: Str) -> Bool { preview(aspect, reading) == reading }

// Readings are compared as text, so this is why two spellings never put a line on a choir's list.
pub proof fn the_same_notes_are_saved_alike(one: Str, other: Str) {
  claim if is_tidy(:pitch, one) and is_tidy(:pitch, other) and notes.parse(one) is not none {
    notes.parse(one) != notes.parse(other) or one == other
  }
}

pub proof fn an_unclear_note_is_not_saved(reading: Str) {
  claim if is_tidy(:pitch, reading) {
    notes.parse(reading) is not none or notes.first_unclear(reading) is none
  }
}
