// Pitches, by their English names (F♯4) and their Estonian ones (fis¹).
import unicode
import ./typed { as_shown }

pub table Letter | english: Str | flat: Str | natural: Str | sharp: Str {
  c              | "C"          | "ces"     | "c"          | "cis"
  d              | "D"          | "des"     | "d"          | "dis"
  e              | "E"          | "es"      | "e"          | "eis"
  f              | "F"          | "fes"     | "f"          | "fis"
  g              | "G"          | "ges"     | "g"          | "gis"
  a              | "A"          | "as"      | "a"          | "ais"
  b              | "B"          | "b"       | "h"          | "his"
}

pub table Accidental | sign: Str {
  flat               | "♭"
  natural            | ""
  sharp              | "♯"
}

// Middle C begins octave 4.
pub type Octave = Int where 2 <= it <= 6

pub data Note { letter: Letter, accidental: Accidental, octave: Octave }

// How many lines and spaces this is above middle C.
pub fn Note.height(self) -> Int { (@octave - 4) * 7 + Int(@letter) }

pub fn Note.english(self) -> Text { "{@letter.english}{@accidental.sign}{@octave}" }

pub fn Note.estonian(self) -> Text {
  name = match @accidental {
    :flat => @letter.flat
    :natural => @letter.natural
    :sharp => @letter.sharp
  }

  match @octave {
    2 => "{name[..1].upper_ascii()}{name[1..]}"
    3 => "{name}"
    4 => "{name}¹"
    5 => "{name}²"
    else => "{name}³"
  }
}

// Reads a few notes with spaces or commas between them. It's none if there's anything else, or if
// a spelling doesn't settle which note is meant.
pub fn parse(text: Str) -> List<Note>? {
  var notes = List<Note>()
  for word in words_of(text) { notes.push(try parse_note(word)) }
  if notes.is_empty() { none } else { notes }
}

// If the text is nothing but note names, the first that doesn't settle which note is meant.
pub fn first_unclear(text: Str) -> Text? {
  words = words_of(text)
  if not words.all(word => is_note_name(word)) { return none }
  copy words.first_where(word => parse_note(word) is none)
}

fn words_of(text: Str) -> List<Text> {
  unicode.words(as_shown(text).replace(",", " ")).map(word => Text(word))
}

const octave_digits = "0123456789⁰¹²³⁴⁵⁶⁷⁸⁹₀₁₂₃₄₅₆₇₈₉"

// A letter, at most one sign or Estonian ending, and perhaps an octave, however they're combined.
fn is_note_name(word: Str) -> Bool {
  (written, _octave) = unicode.split_suffix_where(word, c => octave_digits.contains("{c}"))
  name = written.lower_ascii()
  if name.bytes.first() is not some('a'..='h') { return false }
  name[1..] is "" | "#" | "♯" | "b" | "♭" | "♮" | "is" | "es" or name is "as" | "es"
}

fn parse_note(word: Str) -> Note? {
  if is_note_name(word) { in_estonian(word) else in_english(word) } else { none }
}

// Below middle C an Estonian name has no number, so it looks like one whose octave was left out.
fn in_estonian(name: Str) -> Note? {
  raised = name.replace("1", "¹").replace("2", "²")
  copy every_note.first_where(note => note.octave >= 4 and note.estonian() == raised)
}

// To an Estonian, a small letter before 2 or 3 is three octaves higher.
fn in_english(name: Str) -> Note? {
  lowest_octave = if name[0] is 'A'..='H' { 2 } else { 4 }
  english = with_english_signs(name)
  copy every_note.first_where(note => note.octave >= lowest_octave and note.english() == english)
}

fn with_english_signs(word: Str) -> Text {
  letter = word.first_bytes(1)
  rest = word[letter.size..].replace("#", "♯").replace("b", "♭").replace("♮", "")
  "{letter.upper_ascii().replace("H", "B")}{rest}"
}

const every_note: List<Note> = list_notes()

fn list_notes() -> List<Note> {
  var notes = List<Note>()
  for octave in 2..=6 {
    for letter in Letter.all {
      for accidental in Accidental.all { notes.push(Note { letter, accidental, octave }) }
    }
  }

  notes
}
