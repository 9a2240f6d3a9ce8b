// Finds the lines whose opening can be read both ways. The text can't settle those, so they're
// left to the editor.
import ./lines { Line }
import ./markers { Marker, Number, Style }
import ./measurements { starts_with_any_digit }
import ./outline { Outline }
import ./phrases
import ./spacing

// Returns the lines whose marker may be the front of a figure.
pub fn find_possible_figures(current: Outline) -> List<Line> {
  lone = find_lone_two_parters(current)
  current.lines.filter(line => {
    not is_settled(current, line) and (may_cut_a_figure(current, line) or lone.has(line.id))
  })
}

// Says whether a line is a possible figure, or would be one if the editor hadn't settled it.
pub fn reads_both_ways(current: Outline, line: Line) -> Bool {
  may_cut_a_figure(current, line)
    or (current.guess(line).style is :counted(_, _, 2)
      and find_lone_two_parters(current, even_if_kept: line.id).has(line.id))
}

fn is_settled(current: Outline, line: Line) -> Bool { line.keeps_marker or current.is_item(line) }

// "- 2.00" may be negative, "2. 5L" may be 2.5 L, and "1-1. 5kg" may be 1 to 1.5 kg.
fn may_cut_a_figure(current: Outline, line: Line) -> Bool {
  entry = current.entry(line)
  front = (entry.marker else return false).text()
  is_a_dash = front.starts_with("-") or front.starts_with("–")
  is_dotted = measurements.starts_with_digit(front) and front.ends_with(".")
  (is_a_dash or is_dotted) and starts_with_any_digit(entry.words)
}

// With no "3.2." beside it, "3.1." may be a date. The lists are those of the seller's text, since
// correcting a depth doesn't settle that.
fn find_lone_two_parters(current: Outline, even_if_kept: Size? = none) -> Set<Size> {
  headings = current.reading.find_headings()
  var lists = Map<(Size?, Style), List<Size>>()
  for line in current.lines {
    if line.keeps_marker and even_if_kept != some(line.id) { continue }
    style = current.guess(line).style
    if style is :counted(_, _, 2) {
      lists.get_or_insert((headings[line.id], style), []).push(line.id)
    }
  }

  Set.of(lists.values().filter(ids => ids.size == 1).map(ids => ids[0]))
}

pub fn find_styles(current: Outline) -> Set<Style> {
  Set.of(current.lines.map(line => current.style(line)))
}

// Returns the number that a line's words still open with, if a word comes next and some list is
// numbered that way. "(95)" is a size, where nothing is numbered "(1)".
pub fn find_old_number(current: Outline, line: Line, styles: Set<Style>) -> Text? {
  if is_settled(current, line) { return none }
  words = current.words(line)

  // No marker counts from 0, but a seller may.
  some(:number(number)) = markers.read(words.replace("0", "1")) else return none
  written = words.first_bytes(number.text().size)
  if starts_with_any_digit(spacing.trim_start(words.trim_prefix(written))) { return none }

  // A wrapped sentence's last "다." isn't a number at all.
  if line.id > 0 and phrases.finishes_a_verb(current.reading.entries[line.id - 1].text, words) {
    return none
  }

  if is_in_a_style_of(number, styles) { written } else { none }
}

// "I." may be a letter as well as a roman numeral.
fn is_in_a_style_of(number: Number, styles: Set<Style>) -> Bool {
  if styles.has(Marker.number(number).style()) { return true }
  (numerals, value) = number.numerals.as_letter(number.value) else return false
  styles.has(Marker.number(Number { ..number, numerals, value }).style())
}
