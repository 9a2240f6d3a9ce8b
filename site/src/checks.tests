import ./helpers { outline_of }

fn problems(current: Outline) -> List<(Int, Problem)> {
  find(current).map(finding => (Int(finding.id), finding.problem))
}

test "a tidy outline has nothing to check" {
  expect problems(outline_of("1. a|① b|② c|2. d|① e|- f")) == []
  expect problems(outline_of("★ a|① b|② c||★ d|③ e")) == []
  expect problems(outline_of("1-1. a|1-2. b|2-1. c")) == []
  expect problems(outline_of("")) == []
}

test "skipped numbers are named in the list's own style" {
  expect problems(outline_of("1. a|가. b|다. c|2. d|④ e")) == [
    (2, :skipped("나.", :unknown)),
    (4, :skipped("① to ③", :unknown)),
  ]
}

test "a repeated number and a count that goes back are found" {
  expect problems(outline_of("1. a|2. b|2. c|1. d"))
    == [(2, :repeated("2.")), (3, :goes_back("2.", "1."))]
}

test "a skipped number is found in the middle of an earlier line, but not in a measurement" {
  expect problems(outline_of("① a ② b|③ c")) == [(1, :skipped("②", :inside(0, "② b")))]
  expect problems(outline_of("1. a 2.5kg|3. c")) == [(1, :skipped("2.", :unknown))]
}

test "a correction exposes the gap that it leaves" {
  var shape = outline_of("1. a|① b|② c|③ d")
  shape.set_depth(2, 2)
  expect problems(shape)
    == [(2, :skipped("①", :at_another_depth(1))), (3, :skipped("②", :at_another_depth(2)))]
}

test "a line that's left with no parent is found" {
  var shape = outline_of("★ a|- b|• c")
  shape.set_depth(2, 2)
  shape.set_depth(1, 0)
  expect problems(shape) == [(2, :stranded)]
}

test "a number that's kept as text is no longer counted" {
  var shape = outline_of("1. a|4. b|2. c")
  shape.set_keeps_marker(1, true)
  expect problems(shape) == []
}

test "a buried number is found after a measurement that starts the same way" {
  expect problems(outline_of("1. 물 2.5L 2. 컵|3. c")) == [(1, :skipped("2.", :inside(0, "2. 컵")))]
}

type Figures = List<u8> where it.size <= 3

test "a buried number is found among any measurements" (before: Figures, after: Figures) {
  (head, tail) = (before.map(it => " 2.{it}L").join(""), after.map(it => " 2.{it}L").join(""))
  expect problems(outline_of("1. 물{head} 2. 컵{tail}|3. c"))
    == [(1, :skipped("2.", :inside(0, "2. 컵{tail}")))]
}
