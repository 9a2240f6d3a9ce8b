import ./helpers { outline_of }
import ./nesting { Depth }

test "a line takes as many rows as its words need, and a section has a blank row before it" {
  // A standard phone has 20.5 ems for text, so 20 Korean letters fit in a row.
  layout = lay_out(outline_of("{"가".repeat(41)}|1. a|- b|2. c"), :simple, :standard)
  expect layout.rows.map(row => row.words.char_count()) == [20, 20, 1, 0, 1, 1, 0, 1]
  expect layout.first_rows.values() == [0, 4, 5, 7]
}

test "folding brings a later fact forward, and an essential line keeps its row" {
  var shape = outline_of("1. a" + "|- b".repeat(50) + "|2. c|- d|- e")
  shape.set_essential(53, true)
  expect lay_out(shape, :simple, :standard).first_rows.get(53) == some(54)
  shape.fold_at(0)
  layout = lay_out(shape, :simple, :standard)
  expect layout.first_rows.get(53) == some(3)
  expect layout.rows.map(row => Int(row.tucked)) == [50, 0, 1, 0]
}

test "rows are counted in screens" {
  expect [0, 13, 25, 26, 65].map(rows => Phone.standard.in_screens(rows))
    == ["0.0", "0.5", "0.9", "1.0", "2.5"]
  layout = lay_out(outline_of("a|".repeat(41)), :simple, :small)
  expect layout.screen_count() == 3
  expect [0, 2, 3].map(index => Int(layout.screen(index).size)) == [20, 1, 0]
}

test "a folded line leaves room for its button, and an essential section's rows are all marked" {
  // Beside "(1)" there's room for 18 Korean letters, or 14 with the button.
  var shape = outline_of("1. a|- {"가".repeat(15)}|① b|- c|① d")
  shape.set_essential(3, true)
  expect lay_out(shape, :simple, :standard).rows.size == 5
  shape.fold_at(1)
  rows = lay_out(shape, :simple, :standard).rows
  expect rows.map(row => row.words.char_count()) == [1, 14, 1, 1, 1]
  expect rows.map(row => row.is_essential) == [false, false, false, true, true]
}

test "a kept marker is on the phone too" {
  var shape = outline_of("* a")
  shape.set_keeps_marker(0, true)
  expect lay_out(shape, :simple, :standard).rows.map(row => (row.label, row.words)) == [("", "* a")]
}

test "a heading is bold, so fewer of its letters fit in a row" {
  // Beside "1." there are 19.3 ems, which is 17.5 in bold.
  rows = lay_out(outline_of("1. {"가".repeat(19)}"), :simple, :standard).rows
  expect rows.map(row => row.words.char_count()) == [17, 2]
}

data Drawn { depth: Depth, length: u8, is_folded: Bool, is_essential: Bool }
type Drawing = List<Drawn> where it.size <= 8

test "the rows have every word of each shown line, in order, and no others" (drawing: Drawing) {
  texts = List.filled_by(drawing.size, at => "줄{at}" + " 만두".repeat(drawing[at].length / 8))
  var shape = outline_of(texts.map(words => "• {words}").join("|"))
  for at, drawn in drawing {
    shape.set_depth(at, drawn.depth)
    shape.set_folded(at, drawn.is_folded)
    shape.set_essential(at, drawn.is_essential)
  }

  layout = lay_out(shape, :decimal, :small)
  var expected = List<Text>()
  for at, is_shown in folding.find_shown(shape.lines) {
    expect layout.row_of(at) == layout.rows.find_where(row => row.id == some(at))
    if is_shown { expected.push(texts[at]) }
  }

  drawn_rows = layout.rows.filter(row => row.id is not none)
  expect drawn_rows.map(row => row.words).join(" ") == expected.join(" ")
}

test "the cut's row takes the place of the lines behind it, and counts the folded ones too" {
  var shape = outline_of("1. a|- b|2. c|- d|- e|3. f|- g")
  shape.set_folded(2, true)
  shape.set_cut(2)
  layout = lay_out(shape, :simple, :standard)
  expect layout.rows.map(row => "{row.words} {row.behind}") == ["a 0", "b 0", "더보기 5"]
  expect layout.first_rows.keys() == [0, 1]
}

type Level = Int where 0 <= it <= 2
type Sketch = List<(Level, Bool, u8)> where 1 <= it.size <= 12

test "wherever the cut is, each line has a row or is counted once, and a starred one has a row" (
  sketch: Sketch,
  chosen: u8,
) {
  var shape = outline_of(List.filled_by(sketch.size, at => "• 줄{at}").join("|"))
  for at, (depth, is_folded, chance) in sketch {
    shape.set_depth(at, depth)
    shape.set_folded(at, is_folded)
    shape.set_essential(at, chance % 5 == 1)
  }

  uncut = lay_out(shape, :simple, :standard)
  cut = chosen % sketch.size
  shape.set_cut(cut)
  layout = lay_out(shape, :simple, :standard)
  if cut == 0 or shape.lines[cut].depth > 0 { expect layout == uncut }
  var next = 0
  for row in layout.rows {
    id = row.id else {
      next += row.behind
      continue
    }

    expect id == next and uncut.rows.has(row)
    next += 1 + row.tucked
  }

  expect next == sketch.size
  for line in shape.lines {
    if line.is_essential { expect layout.row_of(line.id) is not none }
    if line.id < cut { expect layout.row_of(line.id) == uncut.row_of(line.id) }
  }
}
