// Gives a typed reading the one spelling that's saved, or says how to spell it.
import calls
import ../share/places { Aspect }
import ../share/readings { Reading }

// `field` is where the reading was typed, so that the form can say there how to spell a note.
pub fn tidy_reading(aspect: Aspect, typed: Reading, field: Str) -> Reading {
  claim if succeeds { readings.is_tidy(aspect, result) }

  tidied = readings.tidy(aspect, typed) catch unclear {
    fail calls.invalid(
      "“{unclear.name}” doesn't settle which note is meant. {how_to_spell}",
      field: field,
    )
  }

  if not readings.is_tidy(aspect, tidied) { panic("tidying a reading again changes nothing") }
  if tidied.is_empty() { fail calls.invalid("Enter a reading.", field: field) }
  Reading.of(tidied)
    else fail calls.invalid("That reading is too long. Split it into two corrections.")
}

const how_to_spell = "Write a capital, any sign and an octave from 2 to 6, as in F#4 or Bb2. "
  + "Or write an Estonian name in small letters with 1, 2, ¹, ² or ³, as in fis1 or c³. "
  + "The Estonian g is G3, and G is G2."
