expect tidy(:pitch, " fis1,  g1 ") == "F♯4 G4"
expect tidy(:pitch, "a  quarter rest") == "a quarter rest"
expect tidy(:pitch, "Gb4") != tidy(:pitch, "F#4")

// Here "f" is forte, and not a note.
expect tidy(:dynamics, "f") == "f"

// Some keyboards send an o and then its tilde.
expect tidy(:words, "Ro\u{303}o\u{303}m\u{a0}") == "Rõõm"
expect tidy(:words, "Eesti") != tidy(:words, "eesti")

test "a tidy reading stays as it is" (aspect: Aspect, typed: Reading) {
  tidied = tidy(aspect, typed)
  expect tidy(aspect, tidied) == tidied and not tidied.is_empty()
}
