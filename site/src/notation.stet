// Shows a reading. Pitches are also drawn on a staff, in the clef that the voice reads.
import ../../share/notes { Note }
import ../../share/places { Aspect, Voice }

// `instead_of` is the reading that this replaces, whose sharps and flats may have to be canceled.
pub view ReadingView(reading: Str, aspect: Aspect, voice: Voice, instead_of: Str = "") {
  live pitches = if aspect is :pitch { notes.parse(reading) } else { none }

  <span class="notation">
    if @pitches is some(pitches) {
      if pitches.size <= most_drawn {
        <Staff
          pitches={pitches}
          clef={clef_for(voice, pitches)}
          replaced={notes.parse(instead_of) else []}
        />
      }
      <span>
        <span class="reading">{reading}</span>
        <small lang="et">{pitches.map(note => note.estonian()).join(" ")}</small>
      </span>
    } else {
      <span class="reading {aspect.name}">{reading}</span>
    }
  </span>
}

const most_drawn = 8

// Tenors read the treble clef, an octave down. `bottom_line` is the height of that line's note.
table Clef | bottom_line: Int {
  treble   | 2
  tenor    | -5
  bass     | -10
}

fn clef_for(voice: Voice, pitches: [Note]) -> Clef {
  match voice.section {
    some(:sopranos) | some(:altos) => :treble
    some(:tenors) => :tenor
    some(:basses) => :bass
    none => if pitches.sum(note => note.height()) < 0 { :bass } else { :treble }
  }
}

// The top line is at 0, and the bottom one at 32.
fn Clef.y_of(self, note: Note) -> Int { 32 - 4 * (note.height() - @bottom_line) }

fn ledger_lines(y: Int) -> List<Int> {
  var lines = List<Int>()
  for line in 40..=y by 8 { lines.push(line) }
  for distance in 8..=-y by 8 { lines.push(-distance) }
  lines
}

fn needs_natural(note: Note, earlier: [Note]) -> Bool {
  earlier.any(other => other.letter == note.letter and other.accidental is not :natural)
}

view Staff(pitches: [Note], clef: Clef, replaced: [Note]) {
  live ys = pitches.map(note => clef.y_of(note))
  live top = min(-12, (@ys.min() else 0) - 12)
  live height = max(54, (@ys.max() else 0) + 10) - @top
  live width = 46 + 30 * pitches.size

  // The names beside it say the same, so a screen reader can skip it.
  <svg
    class="staff {clef.name}"
    viewBox="0 {@top} {@width} {@height}"
    width={@width}
    height={@height}
    aria-hidden="true"
  >
    for y in [0, 8, 16, 24, 32] { <line x1="0" x2={@width} y1={y} y2={y}/> }
    <ClefSign clef={clef}/>
    for i, note in pitches key i {
      <NoteHead
        note={note}
        x={56 + 30 * i}
        y={clef.y_of(note)}
        cancels={needs_natural(note, replaced + pitches[..i])}
      />
    }
  </svg>
}

view NoteHead(note: Note, x: Int, y: Int, cancels: Bool) {
  for line in ledger_lines(y) {
    <line class="ledger" x1={x - 9} x2={x + 9} y1={line} y2={line}/>
  }
  match note.accidental {
    :sharp => <path class="sharp" d="M{x - 16} {y - 9}v20m4 -21v20m-7 -12l10 -3m-10 10l10 -3"/>
    :flat => <path class="flat" d="M{x - 17} {y - 14}v19c9 -5 7 -12 0 -7"/>
    :natural => if cancels {
      <path class="natural" d="M{x - 16} {y - 10}v15l5 -2m-5 -5l5 -2v15"/>
    }
  }
  <ellipse cx={x} cy={y} rx="5.4" ry="3.8" transform="rotate(-20 {x} {y})"/>
}

view ClefSign(clef: Clef) {
  if clef is :bass {
    <path class="clef" d="M6 9C5 0 20 -3 20 10C20 19 12 25 5 28"/>
    <circle cx="8" cy="8" r="2.8"/>
    <circle cx="25" cy="4" r="1.5"/>
    <circle cx="25" cy="12" r="1.5"/>
  } else {
    <path
      class="clef"
      d="M14 27C9 25 11 18 16 18C24 19 24 32 14 32C5 31 2 21 11 13C17 8 20 3 19 -4C18 -12 12 -7 12 1C12 8 17 30 18 37C19 44 11 45 10 40"
    />
    <circle cx="11.5" cy="39.5" r="2.2"/>
    if clef is :tenor { <text x="11" y="53">"8"</text> }
  }
}
