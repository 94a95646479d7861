// Pitches, by their English names (F♯4) and their Estonian ones (fis¹).
import unicode

pub table Letter | english: Str | flat: Str | natural: Str | sharp: Str {
  c              | "C"          | "ces"     | "c"          | "cis"
  d              | "D"          | "des"     | "d"          | "dis"
  e              | "E"          | "es"      | "e"          | "eis"
  f              | "F"          | "fes"     | "f"          | "fis"
  g              | "G"          | "ges"     | "g"          | "gis"
  a              | "A"          | "as"      | "a"          | "ais"
  b              | "B"          | "b"       | "h"          | "his"
}

pub table Accidental | sign: Str {
  flat               | "♭"
  natural            | ""
  sharp              | "♯"
}

// Middle C begins octave 4.
pub type Octave = Int where 2 <= it <= 6

pub data Note { letter: Letter, accidental: Accidental, octave: Octave }

// How many lines and spaces this is above middle C.
pub fn Note.height(self) -> Int { (@octave - 4) * 7 + Int(@letter) }

pub fn Note.english(self) -> Text { "{@letter.english}{@accidental.sign}{@octave}" }

pub fn Note.estonian(self) -> Text {
  name = match @accidental {
    :flat => @letter.flat
    :natural => @letter.natural
    :sharp => @letter.sharp
  }

  match @octave {
    2 => "{name[..1].upper_ascii()}{name[1..]}"
    3 => "{name}"
    4 => "{name}¹"
    5 => "{name}²"
    else => "{name}³"
  }
}

// Reads a few notes with spaces or commas between them. It's none if there's anything else.
pub fn parse(text: Str) -> List<Note>? {
  var notes = List<Note>()
  for word in unicode.words(text.replace(",", " ")) { notes.push(try parse_note(word)) }
  if notes.is_empty() { none } else { notes }
}

// The two systems disagree about "c2", so a small letter before 1 or 2 is read as Estonian.
fn parse_note(word: Str) -> Note? {
  estonian = word.replace("1", "¹").replace("2", "²")
  if every_note.first_where(note => note.estonian() == estonian) is some(note) { return copy note }

  english = with_english_signs(word)
  copy every_note.first_where(note => note.english() == english)
}

fn with_english_signs(word: Str) -> Text {
  letter = word.first_bytes(1)
  rest = word[letter.size..].replace("#", "♯").replace("b", "♭").replace("♮", "")
  "{letter.upper_ascii().replace("H", "B")}{rest}"
}

const every_note: List<Note> = list_notes()

fn list_notes() -> List<Note> {
  var notes = List<Note>()
  for octave in 2..=6 {
    for letter in Letter.all {
      for accidental in Accidental.all { notes.push(Note { letter, accidental, octave }) }
    }
  }

  notes
}
