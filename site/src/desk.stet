// The description that's being worked on. Views read it here, and change it through these
// functions.
import ./folding
import ./outline { Outline }

pub var current: Outline = outline.read("")

// This is a line's id, which stays the same when the line moves.
pub var selected_id: Int? = none

pub live selected: Size? = if @selected_id is some(id) { @current.position_of(id) } else { none }
pub live shown = folding.find_shown(@current.lines)

pub fn open(source: Str) {
  @current = outline.read(source)
  @selected_id = none
}

pub fn select(id: Int) { @selected_id = id }

// Selects a line that may be out of sight.
pub fn go_to(id: Int) {
  select(id)
  Window.reveal_row("tree", "{id}")
}
