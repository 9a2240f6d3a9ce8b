// Gives an outline fresh numbers, in one scheme from top to bottom.
import json { Json }
import ./lines
import ./markers { Frame, Number }
import ./nesting { Depth, max_depth }
import ./numerals { Numerals }
import ./outline { Outline }

pub table Scheme | title: Str        | example: Str {
  simple         | "Simple"          | "1. (1) ① •"
  official       | "Korean official" | "1. 가. 1) 가)"
  decimal        | "Decimal"         | "1. 1.1. 1.1.1."
}

pub Scheme is Json

const simple_levels: List<(Numerals, Frame)> = [
  (:digits, :dot), (:digits, :parentheses), (:circled, :bare),
]

// There's no dash here, since one in front of "18℃" would read as a minus sign.
const simple_bullets: List<Text> = ["•", "◦", "▪", "‣", "·"]

const official_levels: List<(Numerals, Frame)> = [
  (:digits, :dot), (:hangul, :dot), (:digits, :bracket), (:hangul, :bracket),
  (:digits, :parentheses), (:hangul, :parentheses), (:circled, :bare), (:circled_hangul, :bare),
]

// Returns each line's new marker, which is empty for plain text that has nothing under it.
pub fn labels(current: Outline, scheme: Scheme) -> List<Text> {
  claim result.size == current.lines.size

  var counts = [0; max_depth + 1], found = List<Text>()
  for at, line in current.lines {
    counts[line.depth + 1..].fill(0)
    if current.style(line) == :plain and not lines.has_children(current.lines, at) {
      found.push("")
    } else {
      counts[line.depth] += 1
      found.push(label(scheme, line.depth, counts))
    }
  }

  found
}

fn label(scheme: Scheme, depth: Depth, counts: [Int]) -> Text {
  match scheme {
    :simple if depth >= simple_levels.size => simple_bullets[depth - simple_levels.size]
    :simple => write(simple_levels[depth], counts[depth])
    :official => write(official_levels[depth], counts[depth])
    :decimal => counts[..depth + 1].map(count => "{count}.").join("")
  }
}

// A list that outruns its alphabet goes on in digits.
fn write(level: (Numerals, Frame), value: Int) -> Text {
  (numerals, frame) = level
  if numerals.symbol(value) is not none { return Number { numerals, frame, value }.text() }
  Number { numerals: :digits, frame: :square, value }.text()
}
