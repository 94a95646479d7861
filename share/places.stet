// Where in a song a mistake is.
import unicode

pub type Measure = Int where 1 <= it <= 9_999, "Enter the measure's number."

pub type Detail = Text where it.char_count() <= 40, "Keep this to 40 characters."

// The singers who rehearse together.
pub table Section | label: Str {
  sopranos        | "Sopranos"
  altos           | "Altos"
  tenors          | "Tenors"
  basses          | "Basses"
}

// In the order of a score, from the top.
pub table Voice | label: Str   | section: Section? {
  all_voices    | "All voices" | none
  soprano       | "Soprano"    | :sopranos
  soprano_1     | "Soprano I"  | :sopranos
  soprano_2     | "Soprano II" | :sopranos
  alto          | "Alto"       | :altos
  alto_1        | "Alto I"     | :altos
  alto_2        | "Alto II"    | :altos
  tenor         | "Tenor"      | :tenors
  tenor_1       | "Tenor I"    | :tenors
  tenor_2       | "Tenor II"   | :tenors
  baritone      | "Baritone"   | :basses
  bass          | "Bass"       | :basses
  bass_1        | "Bass I"     | :basses
  bass_2        | "Bass II"    | :basses
}

pub fn Voice.concerns(self, section: Section) -> Bool { @section is none or @section == section }

// What it is that's wrong.
pub table Aspect | label: Str | example: Str {
  pitch          | "Pitch"    | "F#4 or fis1"
  rhythm         | "Rhythm"   | "dotted quarter, eighth"
  words          | "Words"    | "kal-lis"
  dynamics       | "Dynamics" | "pp"
  other          | "Other"    | "breath mark after beat 2"
}

// `detail` tells two mistakes in one measure apart, as in "beat 3" or "verse 2".
pub data Place { song_id: Text, measure: Measure, voice: Voice, aspect: Aspect, detail: Detail }

// Two places are the same if this is, however their details were typed.
pub fn Place.identity(self) -> (Text, Int, Text) {
  detail = unicode.words(unicode.name_key(@detail)).join("")
  (copy @song_id, @measure, "{@voice.name} {@aspect.name} {detail}")
}

// Sorts a song's places as a singer meets them.
pub fn Place.score_order(self) -> (Int, Int, Text) { (@measure, Int(@voice), copy @detail) }

pub fn Place.label(self) -> Text {
  detail = if @detail.is_blank() { "" } else { ", {@detail}" }
  "m. {@measure}, {@voice.label}{detail}"
}

pub fn Place.subject(self) -> Text {
  if @detail.is_blank() { "{@aspect.label}" } else { "{@aspect.label}, {@detail}" }
}
