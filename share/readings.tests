expect tidy(:pitch, " fis1,  g1 ") == "F♯4 G4"
expect tidy(:pitch, "a  quarter rest") == "a quarter rest"
expect tidy(:pitch, "Gb4") != tidy(:pitch, "F#4")
expect tidy(:pitch, "a2 h2 c³") == "A5 B5 C6"
expect tidy(:pitch, "f#4, ges1") == "F♯4 G♭4"
expect tidy(:pitch, "C2 c2") == "C2 C5"
expect tidy(:pitch, "b1 b4 H3") == "B♭4 B4 B3"
expect tidy(:pitch, "a2 c3 F") fails UnclearNote { name: "c3" }
expect tidy(:pitch, "a\u{202e}0") fails UnclearNote { name: "a0" }

test "a pitch reading that has more than note names is kept as it was typed" {
  typed =
    each("a quarter rest", "F##4", "F#4 tied", "F tied", "fisis1", "F♮#4", "I4", "4", "õ", ",")
  expect tidy(:pitch, typed) == typed
}

test "only a pitch is refused for its spelling" {
  aspect = each(Aspect.rhythm, Aspect.words, Aspect.dynamics, Aspect.other)
  expect tidy(aspect, "As a c3") == "As a c3"
}

// Here "f" is forte, and not a note.
expect tidy(:dynamics, "f") == "f"

// Some keyboards send an o and then its tilde.
expect tidy(:words, "Ro\u{303}o\u{303}m\u{a0}") == "Rõõm"
expect tidy(:words, "Eesti") != tidy(:words, "eesti")

// These are the pieces that one step of tidying could turn into work for another.
test "whatever is mixed into a pitch, tidying it once is enough" {
  pieces = [
    "",
    "f",
    "F#4",
    "is1",
    " ",
    ",",
    "\u{a0}",
    "\u{feff}",
    "\u{ad}",
    "\u{2000}",
    "\u{303}",
    "\u{212b}",
    "\n",
  ]
  for first in pieces {
    for second in pieces {
      for third in pieces {
        tidied = preview(:pitch, "{first}{second}{third}") else continue
        expect is_tidy(:pitch, tidied)
      }
    }
  }
}

test "a tidy reading stays as it is" (aspect: Aspect, typed: Reading) {
  tidied = tidy(aspect, typed) catch e {
    expect aspect is :pitch and as_shown(typed).contains(e.name)
    return
  }

  expect tidy(aspect, tidied) == tidied
  expect tidied.is_empty() == typed.chars.all(c => c.is_space() or unicode.is_default_ignorable(c))
}

test "no invisible character changes what a reading is saved as, or gets an unclear note past" {
  ranges = unicode.property_ranges("Default_Ignorable_Code_Point") else panic("it's a property")
  for range in ranges.chunks(2) {
    for code in range[0]..=range[1] {
      hidden = Char.of(code) else panic("it's a character")
      expect tidy(:words, "{hidden} kal{hidden}lis {hidden} o{hidden}\u{303}") == "kallis õ"
      expect tidy(:pitch, "{hidden}F{hidden}#{hidden}4 fis1{hidden}") == "F♯4 F♯4"
      expect tidy(:pitch, "F#{hidden}") fails UnclearNote { name: "F#" }
    }
  }
}
