// Finds the lines whose opening can be read both ways. The text can't settle those, so they're
// left to the editor.
import unicode
import ./lines { Line }
import ./markers { Style }
import ./measurements
import ./outline { Outline }

// Returns the lines whose marker may be the front of a figure.
pub fn find_possible_figures(current: Outline) -> List<Line> {
  lone = find_lone_two_parters(current)
  current.lines.filter(line => may_cut_a_figure(current, line) or lone.has(line.id))
}

// "- 2.00" may be negative, "2. 5L" may be 2.5 L, and "1-1. 5kg" may be 1 to 1.5 kg.
fn may_cut_a_figure(current: Outline, line: Line) -> Bool {
  entry = current.entry(line)
  front = (entry.marker else return false).text()
  is_dotted = measurements.starts_with_digit(front) and front.ends_with(".")
  not line.keeps_marker and (front is "-" | "–" or is_dotted) and starts_with_figure(entry.words)
}

fn starts_with_figure(words: Str) -> Bool {
  measurements.starts_with_digit(words) or words.first_chars(1).char_list().any(unicode.is_digit)
}

// With no "3.2." beside it, "3.1." may be a date. The lists are those of the seller's text, since
// correcting a depth doesn't settle that.
fn find_lone_two_parters(current: Outline) -> Set<Size> {
  headings = current.reading.find_headings()
  var lists = Map<(Size?, Style), List<Size>>()
  for line in current.lines {
    style = current.style(line)
    if style is :counted(_, _, 2) { lists.get_or_insert((headings[line.id], style), []).push(line.id) }
  }

  Set.of(lists.values().filter(ids => ids.size == 1).map(ids => ids[0]))
}
