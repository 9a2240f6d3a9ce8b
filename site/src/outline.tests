import ./helpers { depths, outline_of, words }

test "a corrected line takes its children along" {
  var shape = outline_of("1. a|가. b|★ c|- d|text|2. e")
  expect depths(shape) == "012340"
  shape.set_depth(2, 0)
  expect depths(shape) == "010120"
}

test "a child that was set by hand stays where it is when its parent moves" {
  var shape = outline_of("1. a|가. b|① c|② d|나. e")
  shape.set_depth(2, 2)
  shape.set_depth(1, 0)
  expect depths(shape) == "00211"
  expect lines.find_stranded(shape.lines) == [false, false, true, false, false]
}

test "a correction that's reversed or unpinned leaves no trace on the other lines" {
  var shape = outline_of("1. a|가. b|① c|② d|③ e")
  shape.set_depth(2, 0)
  expect depths(shape) == "01011"
  shape.set_depth(2, 2)
  expect depths(shape) == "01222"
  shape.set_depth(3, 3)
  shape.unpin(3)
  expect depths(shape) == "01222"
}

test "a line can be indented only to just under the one above" {
  shape = outline_of("1. a|가. b|나. c|2. d")
  expect [0, 1, 2, 3].map(at => shape.can_indent(at)) == [false, false, true, true]
}

test "a marker can be kept as text" {
  var shape = outline_of("1. a|2. b")
  shape.set_keeps_marker(1, true)
  expect words(shape) == "a 2. b"
}
