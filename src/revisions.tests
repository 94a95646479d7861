// Tries every way to type a note's name.
import ../share/notes

// What each sign stands for, and then each Estonian name and octave.
const signs: List<(Text, Text)> = [
  ("", ""), ("♮", ""), ("#", "♯"), ("♯", "♯"), ("b", "♭"), ("♭", "♭"),
]

const estonian_names: List<(Text, Text)> = [
  ("ces", "C♭"), ("c", "C"), ("cis", "C♯"), ("des", "D♭"), ("d", "D"), ("dis", "D♯"),
  ("es", "E♭"), ("e", "E"), ("eis", "E♯"), ("fes", "F♭"), ("f", "F"), ("fis", "F♯"),
  ("ges", "G♭"), ("g", "G"), ("gis", "G♯"), ("as", "A♭"), ("a", "A"), ("ais", "A♯"),
  ("b", "B♭"), ("h", "B"), ("his", "B♯"),
]

const estonian_octaves: List<(Text, Text)> = [
  ("1", "4"), ("¹", "4"), ("2", "5"), ("²", "5"), ("³", "6"),
]

// The note that a musician means by each spelling that settles it.
fn meanings() -> Map<Text, Text> {
  var meant = Map<Text, Text>()
  for (name, note) in estonian_names {
    for (typed, octave) in estonian_octaves { meant["{name}{typed}"] = "{note}{octave}" }
  }

  for letter in "ABCDEFGH".chars {
    for (typed, sign) in signs {
      for octave in 2..=6 {
        spelling = "{letter}{typed}{octave}"
        note = "{if letter == 'H' { 'B' } else { letter }}{sign}{octave}"
        meant[spelling] = note
        if octave >= 4 { meant[spelling.lower_ascii()] = note }
      }
    }
  }

  meant
}

fn note_names() -> List<Text> {
  var stems: List<Text> = ["as", "es", "As", "Es", "AS", "ES"]
  for letter in "ABCDEFGHabcdefgh".chars {
    for mark in ["", "♮", "#", "♯", "b", "♭", "is", "es", "IS", "ES"] {
      stems.push("{letter}{mark}")
    }
  }

  octaves = ["", "0", "1", "2", "3", "4", "5", "6", "7", "04", "12", "¹", "²", "³", "⁴", "₁"]
  stems.flat_map(stem => octaves.map(octave => "{stem}{octave}"))
}

fn saved(typed: Reading) -> Text { tidy_reading(:pitch, typed, "says") }

test "a note's name is saved and drawn as the note that it settles, or else not at all" {
  meant = meanings()
  for name in note_names() {
    (among_others, drawn) = ("C4, {name} h2", notes.parse(name)?.map(note => note.english()))
    if meant.get(name) is some(note) {
      expect (name, drawn) == (name, some([copy note]))
      expect saved(name) == note and saved(among_others) == "C4 {note} B5"
    } else {
      expect (name, drawn) == (name, none)
      expect saved(name) fails e and e.message.starts_with("“{name}”")
      expect saved(among_others) fails e and e.message.starts_with("“{name}”")
    }
  }
}
