// Gives an outline fresh numbers, in one scheme from top to bottom.
import json { Json }
import ./lines { Line }
import ./markers { Frame, Number }
import ./nesting { Depth }
import ./numerals { Numerals }
import ./outline { Outline }

pub table Scheme | title: Str        | example: Str {
  simple         | "Simple"          | "1. (1) ① •"
  official       | "Korean official" | "1. 가. 1) 가)"
  decimal        | "Decimal"         | "1. 1.1. 1.1.1."
}

pub Scheme is Json

const simple_levels: List<(Numerals, Frame)> = [
  (:digits, :dot), (:digits, :parentheses), (:circled, :bare),
]

// There's no dash here, since one in front of "18℃" would read as a minus sign.
const simple_bullets: List<Text> = ["•", "◦", "▪", "‣", "·"]

const official_levels: List<(Numerals, Frame)> = [
  (:digits, :dot), (:hangul, :dot), (:digits, :bracket), (:hangul, :bracket),
  (:digits, :parentheses), (:hangul, :parentheses), (:circled, :bare), (:circled_hangul, :bare),
]

// A line's count at each level, from the top down to its own, as [3, 1] is for "3.1.".
type Place = List<Int>

// Returns each line's new marker, which is empty for plain text that has nothing under it.
pub fn labels(current: Outline, scheme: Scheme) -> List<Text> {
  claim result.size == current.lines.size
  claim every at, place in find_places(current, scheme) {
    result[at] == match current.label(current.lines[at]) {
      some(own) => Number { ..own, value: count_labels(current)[at] }.text()
      none => label(scheme, place)
    }
  }

  // A label never loses its word.
  claim every at, line in current.lines {
    if current.label(line)?.label is some(own) { result[at].starts_with(own.word) }
  }

  places = find_places(current, scheme)
  counts = count_labels(current)
  List.filled_by(places.size, at => match current.label(current.lines[at]) {
    some(own) => Number { ..own, value: counts[at] }.text()
    none => label(scheme, places[at])
  })
}

// Returns each label's count among its siblings with the same word. Other lines have no use for
// theirs.
fn count_labels(current: Outline) -> List<Int> {
  claim result.size == current.lines.size

  count_namesakes(current.lines, current.lines.map(line => current.label(line)?.label?.name()))
}

fn count_namesakes(all: [Line], names: [Text?]) -> List<Int> {
  require names.size == all.size
  claim result.size == all.size

  // The first of the siblings with a name is 1, and each of the others is one more than the last.
  claim every at, name in names {
    if name is not none {
      result[at]
        == if previous_namesake(all, names, at) is some(last) { result[last] + 1 } else { 1 }
    }
  }

  var counts = List<Int>()
  for at, name in names {
    last = if name is none { none } else { previous_namesake(all, names, at) }
    counts.push(if last is some(earlier) { counts[earlier] + 1 } else { 1 })
  }

  counts
}

fn previous_namesake(all: [Line], names: [Text?], at: Size) -> Size? {
  require at < all.size and names.size == all.size
  claim if result is some(last) { last < at and are_namesakes(all, names, last, at) }
  claim every earlier in 0..at {
    if are_namesakes(all, names, earlier, at) { result is some(last) and earlier <= last }
  }

  for earlier in reverse 0..at {
    if all[earlier].depth < all[at].depth { return none }
    if all[earlier].depth == all[at].depth and names[earlier] == names[at] { return earlier }
  }

  none
}

spec fn are_namesakes(all: [Line], names: [Text?], earlier: Int, at: Int) -> Bool {
  0 <= earlier < at < all.size
    and names.get(earlier) == names.get(at)
    and all[earlier].depth == all[at].depth
    and (every between in earlier..at { all[between].depth >= all[at].depth })
}

// A label's siblings count without it, except that a decimal number has to name its parent.
fn step_at(current: Outline, at: Size, scheme: Scheme) -> Int {
  claim if scheme == :decimal or current.label(current.lines[at]) is none {
    result == 1
  } else {
    result == 0
  }

  if scheme != :decimal and current.label(current.lines[at]) is not none { 0 } else { 1 }
}

fn is_numbered(current: Outline, at: Size) -> Bool {
  current.style(current.lines[at]) != :plain or lines.has_children(current.lines, at)
}

// A fixed line may have no parent. A decimal number has to name one all the same, so that scheme
// counts the missing parent as an item, and the others pass over it.
fn find_places(current: Outline, scheme: Scheme) -> List<Place> {
  claim result.size == current.lines.size

  // A number is as deep as its line.
  claim every at, line in current.lines {
    result[at].size == if is_numbered(current, at) { line.depth + 1 } else { 0 }
  }

  // The numbers start at 1, and none is skipped or repeated.
  claim every at, place in result {
    if not place.is_empty() {
      comes_next(last_place(result[..at]), place, scheme, step_at(current, at, scheme))
    }
  }

  // No decimal number has a 0 in it, and no two lines have the same one.
  claim if scheme == :decimal {
    every place in result {
      every count in place { count >= 1 }
    }
  }

  claim if scheme == :decimal {
    every at, place in result {
      every earlier in result[..at] { place.is_empty() or earlier != place }
    }
  }

  var places = List<Place>(), latest: Place = []
  for at, line in current.lines {
    invariant places.size == at and latest == last_place(places)

    // Decimal numbers only ever go up, as a dictionary's words do.
    invariant if scheme == :decimal {
      every earlier in places { earlier == latest or comes_before(earlier, latest) }
    }

    if is_numbered(current, at) {
      next = next_place(latest, line.depth, scheme, step_at(current, at, scheme))
      if scheme == :decimal {
        prove every earlier in places { comes_before(earlier, next) and earlier != next } by {
          goes_up(latest, next, scheme)
          stays_before(earlier, latest, next)
        }
      }

      latest = next
      places.push(latest)
    } else {
      places.push([])
    }
  }

  places
}

fn next_place(previous: [Int], depth: Depth, scheme: Scheme, step: Int) -> Place {
  claim result.size == depth + 1 and comes_next(previous, result, scheme, step)

  missing = if scheme == :decimal { 1 } else { 0 }
  List.filled_by(depth + 1, level => {
    if level == depth {
      (previous.get(level) else 0) + step
    } else {
      previous.get(level) else missing
    }
  })
}

// This is what the claims mean by the next number. It's `step` more than the last at its own level,
// or than 0 if that didn't go so deep, and the levels above are as they were.
spec fn comes_next(previous: [Int], place: [Int], scheme: Scheme, step: Int) -> Bool {
  own = place.size - 1
  own >= 0
    and place[own] == (if own < previous.size { previous[own] + step } else { step })
    and (every level in 0..min(own, previous.size) { place[level] == previous[level] })
    and (every level in previous.size..own {
      place[level] == if scheme == :decimal { 1 } else { 0 }
    })
}

spec fn last_place(places: [Place]) -> [Int] {
  last = places.last() else return []
  if last.is_empty() { last_place(places[..places.size - 1]) } else { last }
}

spec fn comes_before(one: [Int], other: [Int]) -> Bool {
  claim if result { one != other }

  if one.is_empty() or other.is_empty() { return not other.is_empty() }
  one[0] < other[0] or (one[0] == other[0] and comes_before(one[1..], other[1..]))
}

proof fn goes_up(previous: [Int], place: [Int], scheme: Scheme) {
  require comes_next(previous, place, scheme, 1)
  claim comes_before(previous, place)

  if previous.size > 0 and place.size > 1 { goes_up(previous[1..], place[1..], scheme) }
}

proof fn stays_before(first: [Int], second: [Int], third: [Int]) {
  claim if comes_before(first, second) and comes_before(second, third) {
    comes_before(first, third)
  }

  if first.size > 0 and second.size > 0 and third.size > 0 {
    stays_before(first[1..], second[1..], third[1..])
  }
}

fn label(scheme: Scheme, place: [Int]) -> Text {
  claim if scheme == :decimal { result.bytes == place.flat_map(count => "{count}.".bytes) }

  own = place.last() else return ""
  depth = place.size - 1
  match scheme {
    :simple if depth >= simple_levels.size => simple_bullets[depth - simple_levels.size]
    :simple => write(simple_levels[depth], own)
    :official => write(official_levels[depth], own)
    :decimal => place.map(count => "{count}.").join("")
  }
}

// A list that outruns its alphabet goes on in digits.
fn write(level: (Numerals, Frame), value: Int) -> Text {
  (numerals, frame) = level
  if numerals.symbol(value) is not none { return Number { numerals, frame, value }.text() }
  Number { numerals: :digits, frame: :square, value }.text()
}
