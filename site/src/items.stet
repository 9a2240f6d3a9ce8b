// Says on which lines the editor can choose "Make item".
import ./doubts
import ./lines { Line }
import ./openings
import ./outline { Outline }

// It's possible on a line that she has made an item too, where it takes that back.
pub fn is_possible(current: Outline, line: Line) -> Bool {
  entry = current.entry(line)
  if current.is_item(line) { return true }
  if entry.marker is none { return openings.read(entry.text) is not none }
  doubts.reads_both_ways(current, line)
}
