import ./helpers { outline_of }
import ./outline { Outline }

fn shown_words(shape: Outline) -> Text {
  shown = find_shown(shape.lines)
  shape.lines.filter(line => shown[line.id]).map(line => Text(shape.words(line))).join("")
}

const listing = "1. a|가. b|① c|나. d|① e|- f|② g|2. h|가. i"

test "a fold hides its section and no more" {
  var shape = outline_of(listing)
  shape.set_folded(3, true)
  expect shown_words(shape) == "abcdhi"
  shape.fold_at(0)
  expect shown_words(shape) == "ah"
  expect count_tucked(find_shown(shape.lines), 0) == 6
  shape.fold_at(none)
  expect shown_words(shape) == "abcdefghi"
}

test "an essential section shows through folds, with its headings and its children" {
  var shape = outline_of(listing)
  for at in [0, 3, 4] { shape.set_folded(at, true) }
  shape.set_essential(4, true)
  expect shown_words(shape) == "adefhi"
  expect find_foldable(shape.lines).count(it => it) == 4
}

test "an essential line still shows once it's indented under a fold" {
  var shape = outline_of(listing)
  shape.set_essential(7, true)
  shape.fold_at(0)
  shape.set_depth(7, 1)
  expect shown_words(shape) == "ahi"
}

test "what's shown agrees with walking up through each line's parents" (all: List<Line>) {
  lines = all[..min(all.size, 30)]
  for at, is_shown in find_shown(lines) {
    above = ancestors(lines, at)
    leads_to_essential = any other in 0..lines.size {
      lines[other].is_essential and (other == at or ancestors(lines, other).has(at))
    }

    expect is_shown
      == (leads_to_essential
        or above.any(it => lines[it].is_essential)
        or not above.any(it => lines[it].is_folded))
  }
}

fn ancestors(lines: [Line], at: Size) -> List<Size> {
  above = lines[..at].find_last_where(line => line.depth < lines[at].depth) else return []
  ancestors(lines, above) + [above]
}
