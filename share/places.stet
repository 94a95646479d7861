// Where in a song a mistake is.
import unicode
import extra/text_order
import ./typed { as_shown }

pub type Measure = Int where 1 <= it <= 9_999, "Enter the measure's number."

pub type Detail = Text where it.char_count() <= 40, "Keep this to 40 characters."

// The singers who rehearse together.
pub table Section | label: Str {
  sopranos        | "Sopranos"
  altos           | "Altos"
  tenors          | "Tenors"
  basses          | "Basses"
}

// In the order of a score, from the top.
pub table Voice | label: Str   | section: Section? {
  all_voices    | "All voices" | none
  soprano       | "Soprano"    | :sopranos
  soprano_1     | "Soprano I"  | :sopranos
  soprano_2     | "Soprano II" | :sopranos
  alto          | "Alto"       | :altos
  alto_1        | "Alto I"     | :altos
  alto_2        | "Alto II"    | :altos
  tenor         | "Tenor"      | :tenors
  tenor_1       | "Tenor I"    | :tenors
  tenor_2       | "Tenor II"   | :tenors
  baritone      | "Baritone"   | :basses
  bass          | "Bass"       | :basses
  bass_1        | "Bass I"     | :basses
  bass_2        | "Bass II"    | :basses
}

pub fn Voice.concerns(self, section: Section) -> Bool { @section is none or @section == section }

// Whether a correction for this voice is one for everyone who sings `other`.
table Voice.includes(self, other: Voice) -> Bool {
  :all_voices | _                        => true
  :soprano    | :soprano_1 or :soprano_2 => true
  :alto       | :alto_1 or :alto_2       => true
  :tenor      | :tenor_1 or :tenor_2     => true
  :bass       | :bass_1 or :bass_2       => true
  _           | _                        => self == other
}

// What it is that's wrong.
pub table Aspect | label: Str | example: Str {
  pitch          | "Pitch"    | "F#4 or fis1"
  rhythm         | "Rhythm"   | "dotted quarter, eighth"
  words          | "Words"    | "kal-lis"
  dynamics       | "Dynamics" | "pp"
  other          | "Other"    | "breath mark after beat 2"
}

// `detail` tells two mistakes in one measure apart, as in "beat 3" or "verse 2".
pub data Place { song_id: Text, measure: Measure, voice: Voice, aspect: Aspect, detail: Detail }

pub fn Place.tidied(self) -> Place { Place { ..self, detail: as_shown(@detail) } }

// Two places are the same if this is, however their details were typed.
pub fn Place.identity(self) -> (Text, Int, Text) {
  detail = unicode.words(unicode.name_key(@detail)).join("")
  (copy @song_id, @measure, "{@voice.name} {@aspect.name} {detail}")
}

// Whether a correction here can answer a report of `other`. Details are left out, since two people
// seldom word one alike.
pub fn Place.covers(self, other: Place) -> Bool {
  // The rules and the code both call this, so only these claims would notice a mistake in it.
  claim if self == other { result }
  claim if result {
    (@song_id, @measure, @aspect) == (other.song_id, other.measure, other.aspect)
      and every section: Section {
        @voice.concerns(section) or not other.voice.concerns(section)
      }
  }

  @song_id == other.song_id
    and @measure == other.measure
    and @aspect == other.aspect
    and @voice.includes(other.voice)
}

// Whether corrections at the two places may be on the same note. Details can't settle that.
pub fn Place.is_neighbour_of(self, other: Place) -> Bool {
  // Some singer has to follow both.
  claim result
    == ((@song_id, @measure, @aspect) == (other.song_id, other.measure, other.aspect)
      and any singer: Voice { @voice.includes(singer) and other.voice.includes(singer) })

  @covers(other) or other.covers(self)
}

// Whether some singer would have two corrections, and nothing to tell them apart by.
pub fn Place.clashes_with(self, other: Place) -> Bool {
  claim if result { @is_neighbour_of(other) }
  claim if @is_neighbour_of(other) and @detail == other.detail { result }

  @is_neighbour_of(other) and Place { ..self, voice: other.voice }.identity() == other.identity()
}

// Sorts a song's places as a singer meets them.
pub fn Place.score_order(self) -> (Int, Int, Text) {
  (@measure, Int(@voice), text_order.sort_key(with_numbers_spaced(as_shown(@detail))))
}

// Otherwise "beat3" would come after "beat 10".
fn with_numbers_spaced(text: Str) -> Text {
  var spaced = "", previous: Char = ' '
  for next in text.chars {
    if next.is_digit() and not previous.is_digit() and previous != ' ' { spaced.push(' ') }
    spaced.push_char(next)
    previous = next
  }

  spaced
}

pub fn Place.label(self) -> Text { "m. {@measure}, {@label_in_measure()}" }

pub fn Place.label_in_measure(self) -> Text {
  if @detail.is_blank() { "{@voice.label}" } else { "{@voice.label}, {@detail}" }
}

pub fn Place.subject(self) -> Text {
  if @detail.is_blank() { "{@aspect.label}" } else { "{@aspect.label}, {@detail}" }
}
