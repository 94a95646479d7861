// What a conductor has read of her open list, and so which of her presses are stopped.
//
// If a line changes while the list is open, the singers may have marked the earlier reading. So the
// next press on it is stopped once, even at the end of the rehearsal, and even if the line has been
// out of sight. `calls.deciding_on` would have forgotten by then.
import ../../src/pencil { Step }
import ../../src/ticks { Instruction }

// What a line tells the singers. A tick can change `step` though the instruction stays the same.
pub data Said { instruction: Instruction, step: Step }

pub type Button = for_the_line | for_the_song

// A line is new if it has joined the open list, and no press of hers has been about it yet.
type Standing = familiar | new | changed

// A song's button would tick a new line along with the rest, though she may never have noticed it.
table is_stopped(button: Button, standing: Standing) -> Bool {
  _             | :changed  => true
  :for_the_song | :new      => true
  :for_the_line | :new      => false
  _             | :familiar => false
}

// What a place's line has done since it joined the list, or since it last stopped a press.
type Course =
  | unlisted  // It hasn't joined yet, or she has ticked it off.
  | steady(Said)
  | changed  // This lasts even if it changes back, or leaves the list for a while.

// All that's remembered about one place.
data Memory {
  line: Said? = none,       // what the list has there now
  is_ticked: Bool = false,  // whether she has ticked that line, so that it's about to leave
  course: Course = :unlisted,
  familiar: List<Said> = [],  // Undo or a change of printing can bring any of these back.
}

pub type ReadLines { by_correction: Map<Text, Memory> }

// `opening` is what the list began with.
pub fn ReadLines.new(opening: [Said]) -> ReadLines {
  var read_lines = ReadLines { by_correction: Map() }
  for said in opening { read_lines.note_read(said) }
  read_lines
}

pub fn ReadLines.stops(self, button: Button, said: Said) -> Bool {
  is_stopped(button, @standing(said))
}

pub fn ReadLines.line_at(self, correction_id: Str) -> read Said? {
  @by_correction.get(correction_id)?.line
}

fn ReadLines.standing(self, said: Said) -> Standing {
  memory = @by_correction.get(said.instruction.correction_id) else return :changed
  if memory.course != :steady(said) { return :changed }
  if memory.familiar.has(said) { :familiar } else { :new }
}

// ## What happens on the list

// The list has just these lines now, whether or not she's looking at them.
pub fn ReadLines.note_list(edit self, lines: [Said]) {
  listed = Set.of(lines.map(said => copy said.instruction.correction_id))
  for id, edit memory in @by_correction {
    if not listed.has(id) { memory.leave() }
  }

  for said in lines { @memory_of(said).show(said) }
}

fn Memory.show(edit self, said: Said) {
  if @course is :unlisted { @course = :steady(said) }
  if @course != :steady(said) { @course = :changed }
  if @line != said { (@line, @is_ticked) = (copy said, false) }
}

fn Memory.leave(edit self) {
  if @is_ticked { @course = :unlisted }
  (@line, @is_ticked) = (none, false)
}

// The list opened with this, or she has been stopped to read it. So the next press goes through.
pub fn ReadLines.note_read(edit self, said: Said) {
  @note_familiar(said)
  @memory_of(said).course = :steady(said)
}

// She has singled this out, by its own button or by undoing its tick. That excuses no change.
pub fn ReadLines.note_familiar(edit self, said: Said) {
  edit familiar = @memory_of(said).familiar
  if not familiar.has(said) { familiar.push(said) }
}

// Her tick is saved, and the list may or may not have caught up. Once the line has left, the place
// starts afresh. If another takes over at once, the tick was overtaken, and that's a change.
pub fn ReadLines.note_ticked(edit self, said: Said) {
  edit memory = @memory_of(said)
  if memory.line is none { memory.course = :unlisted }
  if memory.line == said { memory.is_ticked = true }
}

fn ReadLines.memory_of(edit self, said: Said) -> edit Memory {
  @by_correction.get_or_insert(said.instruction.correction_id, Memory {})
}
