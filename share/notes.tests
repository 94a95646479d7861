fn in_english(text: Str) -> Text? { (try parse(text)).map(note => note.english()).join(" ") }

expect in_english("F#4 f#4 F♯4 fis1 fis¹") == "F♯4 F♯4 F♯4 F♯4 F♯4"
expect in_english("Bb3, bb3, b") == "B♭3 B♭3 B♭3"
expect in_english("B3 H3 h F♮4") == "B3 B3 B3 F4"
expect in_english("c2 C2 b1 As es2") == "C5 C2 B♭4 A♭2 E♭5"

test "words aren't notes" {
  expect parse(each("", " ", "a rest", "F#", "G1", "F9", "õ4", "F#4 tied")) is none
}

test "each note is read back from both of its names" (note: Note) {
  expect parse(note.english()) == [copy note]
  expect parse(note.estonian()) == [copy note]
}
