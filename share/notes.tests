fn english_names(text: Str) -> Text? { (try parse(text)).map(note => note.english()).join(" ") }

expect english_names("F#4 f#4 F♯4 fis1 fis¹") == "F♯4 F♯4 F♯4 F♯4 F♯4"
expect english_names("Bb4, bb4, b1") == "B♭4 B♭4 B♭4"
expect english_names("B3 H3 h4 F♮4") == "B3 B3 B4 F4"
expect english_names("c2 C2 b1 Ab2 es2") == "C5 C2 B♭4 A♭2 E♭5"
expect parse(each("bb3", "b", "h", "As")) is none

test "words aren't notes" {
  expect parse(each("", " ", "a rest", "F#", "G1", "F9", "õ4", "F#4 tied")) is none
}

test "each note is read back from its English name, and its Estonian one if that has a number" (
  note: Note,
) {
  expect parse(note.english()) == [copy note]
  expect parse(note.estonian()) == if note.octave >= 4 { some([copy note]) } else { none }
}
