// Finds what an editor should look at before renumbering hides it, such as a skipped number.
import ./doubts
import ./lines { Line }
import ./markers { Number, Style }
import ./outline { Outline }
import ./spacing

// Where a skipped number may have got to. `tail` is the end of a line, from that number on.
pub type Whereabouts = unknown | at_another_depth(id: Size) | inside(id: Size, tail: Text)

pub type Problem =
  | skipped(numbers: Text, Whereabouts)
  | repeated(number: Text)
  | goes_back(from: Text, to: Text)
  | buried(number: Text, id: Size, tail: Text)
  | stranded
  | old_number(number: Text)
  | possible_figure(written: Text)

pub data Finding { id: Size, problem: Problem }

data Counted { id: Size, parent: Size?, number: Number }

// The findings are in the order of the outline, except that the possible figures come last. There
// may be many of those, and they mustn't bury a skipped number.
pub fn find(current: Outline) -> List<Finding> {
  // If a dash, or digits and a dot, came off before a digit, that line is listed as a figure,
  // unless the editor has made it an item.
  claim every line in current.lines {
    if may_have_lost_its_front(current, line) {
      any found in result { found.id == line.id and found.problem is :possible_figure(_) }
    }
  }

  breaks = find_breaks(current)
  stranded = lines.find_stranded(current.lines)
  styles = doubts.find_styles(current)
  var findings = List<Finding>()
  for at, line in current.lines {
    for problem in breaks.get(line.id) else [] { findings.push(Finding { id: line.id, problem }) }
    if stranded[at] { findings.push(Finding { id: line.id, problem: :stranded }) }
    if doubts.find_old_number(current, line, styles) is some(number) {
      findings.push(Finding { id: line.id, problem: :old_number(number) })
    }
  }

  figures = doubts.find_possible_figures(current)
  for at, line in figures {
    invariant every done in figures[..at] {
      any found in findings { found.id == done.id and found.problem is :possible_figure(_) }
    }

    findings.push(Finding { id: line.id, problem: :possible_figure(current.entry(line).text) })
  }

  findings
}

// This goes by the text that's taken off, whichever kind of marker it was read as.
spec fn may_have_lost_its_front(current: Outline, line: Line) -> Bool {
  entry = current.reading.entries.get(line.id) else return false
  marker = entry.marker else return false
  front = marker.text()
  is_digits_and_a_dot = front.size > 1
    and front.ends_with(".")
    and (every at in 0..front.size - 1 { front[at] is '0'..='9' })
  not line.keeps_marker
    and not current.reading.items.has(line.id)
    and (front.starts_with("-") or front.starts_with("–") or is_digits_and_a_dot)
    and entry.words.get(0) is some('0'..='9')
}

// Returns the numbered lines of each depth and style. They're in the seller's order, so that moving
// a section doesn't look like a skip.
fn find_counts(current: Outline) -> List<List<Counted>> {
  parents = lines.find_parents(current.lines)
  var counts = Map<(Int, Style), List<Counted>>()
  for at in List.filled_by(current.lines.size, at => at).sorted_by(at => current.lines[at].id) {
    line = current.lines[at]
    some(:number(number)) = current.entry(line).marker else continue
    if line.keeps_marker { continue }
    kind = (Int(line.depth), current.style(line))
    counts.get_or_insert(kind, []).push(Counted { id: line.id, parent: parents[at], number })
  }

  counts.values()
}

// Returns what's wrong with the counts, by each line's id.
fn find_breaks(current: Outline) -> Map<Size, List<Problem>> {
  var breaks = Map<Size, List<Problem>>()
  for count in find_counts(current) {
    for index, item in count {
      before_it = compare(current, count.get(index - 1), item)
      inside_it = find_buried(current, item, count.get(index + 1))
      breaks[item.id] = [before_it, inside_it].filter_map(it => it)
    }
  }

  breaks
}

fn are_in_one_list(one: Counted, other: Counted) -> Bool {
  one.parent == other.parent and one.number.parents == other.number.parents
}

// A number that's buried in a list's last item leaves no gap to show that it's missing.
fn find_buried(current: Outline, item: Counted, next: read Counted?) -> Problem? {
  if next is some(it) and are_in_one_list(item, it) and it.number.value > item.number.value {
    return none
  }

  number = Number { ..item.number, value: item.number.value + 1 }.text()
  :buried(number, item.id, try tail_from(current.reading.entries[item.id].words, number))
}

// Under a new parent, a count may either start over or carry on.
fn compare(current: Outline, previous: read Counted?, next: Counted) -> Problem? {
  value = next.number.value
  before = previous else return skip(current, 0, 1, next)
  last = before.number.value
  if value == last + 1 { return none }
  if not are_in_one_list(before, next) { return skip(current, before.id, 1, next) }
  if value == last { return :repeated(next.number.text()) }
  if value < last { return :goes_back(before.number.text(), next.number.text()) }
  skip(current, before.id, last + 1, next)
}

// Describes the numbers from `expected` up to `next`, which should have come after `since`.
fn skip(current: Outline, since: Size, expected: Int, next: Counted) -> Problem? {
  if next.number.value <= expected { return none }
  first = Number { ..next.number, value: expected }.text()
  last = Number { ..next.number, value: next.number.value - 1 }.text()
  numbers = if first == last { first } else { "{first} to {last}" }
  :skipped(numbers, look_for(current, [first, last], since, next.id))
}

fn look_for(current: Outline, missing: [Text], since: Size, until: Size) -> Whereabouts {
  for id in reverse since..until {
    entry = current.reading.entries[id]
    for marker in missing {
      if tail_from(entry.words, marker) is some(tail) { return :inside(id, tail) }
      is_it = entry.marker.map(own => own.text()) == some(marker)
      if is_it and id > since and is_marked(current, id) { return :at_another_depth(id) }
    }
  }

  :unknown
}

fn is_marked(current: Outline, id: Size) -> Bool {
  current.lines.any(line => line.id == id and not line.keeps_marker)
}

// Pasting often joins two items into one line. The "3." of "3.5kg" or "3.1." isn't the second one.
fn tail_from(words: Str, marker: Str) -> Text? {
  var rest = words
  while rest.next_char() is some(character) {
    if not spacing.is_spacing(character) or not rest.starts_with(marker) { continue }
    if markers.read(rest).map(it => it.text()) == some(marker) { return rest }
  }

  none
}
