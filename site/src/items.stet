// Says on which lines the editor can choose "Make item", and offers it for the like ones.
import ./doubts
import ./entries { Entry }
import ./lines { Line }
import ./markers { Marker, Number }
import ./measurements
import ./openings
import ./outline { Outline }

// It's possible on a line that she has made an item too, where it takes that back.
pub fn is_possible(current: Outline, line: Line) -> Bool {
  entry = current.entry(line)
  if current.is_item(line) { return true }
  if entry.marker is none { return openings.read(entry.text) is not none }
  doubts.reads_both_ways(current, line)
}

// Returns the other lines that could be made items as this one was, in the order of the outline.
pub fn offer_for(current: Outline, made: Line) -> List<Line> {
  // It never has a marker that she has kept, or a dash before a temperature.
  claim every line in result { current.lines.has(line) and not line.keeps_marker }
  claim every line in result { not is_below_zero(current.entry(line).as_item()) }

  if not current.is_item(made) { return [] }
  model = current.entry(made).marker else return []
  figures = Set.of(doubts.find_possible_figures(current).map(line => line.id))
  current.lines.filter(line => is_offered(current, line, model, figures))
}

// `figures` has the ids of the lines that are listed as possible figures.
fn is_offered(current: Outline, line: Line, model: Marker, figures: Set<Size>) -> Bool {
  claim if result {
    not line.keeps_marker and not is_below_zero(current.entry(line).as_item())
  }

  if line.keeps_marker or current.is_item(line) { return false }
  entry = current.entry(line)
  if not figures.has(line.id) and (entry.marker is not none or not is_possible(current, line)) {
    return false
  }

  item = entry.as_item()
  item.marker is some(marker) and are_written_alike(model, marker) and not is_below_zero(item)
}

// Makes items of the lines in the offer, apart from those that the editor has left out.
pub fn accept(edit current: Outline, made: Line, left_out: Set<Size>) {
  claim every id: Size {
    current.reading.items.has(id)
      == ((old current).reading.items.has(id)
        or (not left_out.has(id) and (any line in offer_for(old current, made) { line.id == id })))
  }

  claim current.reading.source == old current.reading.source
  claim lines.has_same_work(current.lines, old current.lines)

  var chosen = copy current.reading.items
  for line in offer_for(current, made) {
    if not left_out.has(line.id) { chosen.add(line.id) }
  }

  current.set_items(chosen)
}

fn is_below_zero(item: Entry) -> Bool {
  claim every end in 1..=item.words.size {
    if item.marker is some(:bullet('-' | '–', _))
        and measurements.is_temperature_up_to(item.words, end) {
      result
    }
  }

  item.marker is some(:bullet('-' | '–', _))
    and (measurements.starts_with_temperature(item.words)
      or measurements.starts_with_temperature(item.words.trim_prefix(".")))
}

// "09" is written as "10" is, though "10" doesn't show it.
fn are_written_alike(one: Marker, other: Marker) -> Bool {
  if one.style() != other.style() { return false }
  (:number(first), :number(second)) = (one, other) else return true
  would_be_written_as(first, second) or would_be_written_as(second, first)
}

fn would_be_written_as(one: Number, other: Number) -> Bool {
  Number { ..one, parents: other.parents, value: other.value }.text() == other.text()
}
