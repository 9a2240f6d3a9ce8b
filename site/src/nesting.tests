import ./entries
import ./numerals { Numerals }

// Takes lines with a bar between them, and returns a digit for each line's depth.
fn depths(lines: Str) -> Text {
  infer(entries.read(lines.replace("|", "\n"))).map(guess => "{guess.depth}").join("")
}

test "a new style goes down a level, and a sequence comes back up" {
  expect depths("1. a|가. b|① c|② d|나. e|2. f") == "012210"
  expect depths("★ a|① b|1. c|2. d|② e|★ f") == "012210"
  expect depths("") == ""
}

test "text with no marker belongs to the item above it" {
  expect depths("name|1. a|text|text|가. b|text|2. c") == "0011120"
}

test "a skipped or repeated number stays in its list" {
  expect depths("1. a|① b|③ c|3. d|3. e") == "01100"
}

test "a restart nests only if the outer count resumes" {
  expect depths("1. a|1. b|2. c|3. d|2. e") == "01110"
  expect depths("1. a|2. b|1. c|2. d") == "0000"
  expect depths("1. a|1. b|2. c|2. d|1. e") == "01101"
  expect depths("1. a|1. b|1. c") == "000"
}

test "a number that two lists expect goes by blank lines and indentation" {
  expect depths("1. a|2. b|1. c|2. d||3. e") == "00110"
  expect depths("1. a|2. b|  1. c|  2. d|3. e") == "00110"
  expect depths("1. a|2. b|  1. c|  2. d|  3. e") == "00111"
}

test "a repeated bullet goes back to its list, unless that would cut a sequence" {
  expect depths("★ a|- b|- c|★ d|- e") == "01101"
  expect depths("- a|① b|- c|② d|- e") == "01210"
  expect depths("★ a|① b|② c||★ d|③ e") == "01101"
}

test "indentation nests a bullet in itself, but one stray space doesn't" {
  expect depths("- a|  - b|    - c|  - d|- e") == "01210"
  expect depths("- a| - b|- c") == "000"
}

test "a style keeps the rank that it had before" {
  expect depths("1. a|가. b|- c|2. d|- e|가. f") == "012011"
}

test "a footnote takes no list, but a short note can head one" {
  expect depths("1. a|※ 색상은 화면과 다를 수 있습니다.|① b") == "011"
  expect depths("1. a|※ 주의 사항|① b") == "012"
}

test "a title over a restarted count closes the old count" {
  expect depths("1. a|2. b||★ 배송|1. c|2. d||★ 반품|1. e") == "0001101"
  expect depths("1. a||★ 참고|1. b|2. c|2. d") == "01220"
}

test "headings are known by their frames, or by being repeated" {
  expect depths("[소재]|면|[세탁]|- 손세탁|★ 주의 ★|표백 금지") == "010123"
  expect depths("소재|- 면||세탁|- 손세탁") == "0101"
  expect depths("상품 이름|1. a|2. b") == "000"
}

test "double spacing doesn't set every line apart" {
  expect depths("- a||① b||- c||② d||- e") == "01210"
}

test "nesting stops at the eighth level" {
  expect depths("1. a|가. a|1) a|가) a|(1) a|(가) a|① a|㉮ a|- a|text") == "0123456777"
}

type Level = Int where 0 <= it <= 3

test "a tidy outline is recovered, whichever style each level has" (levels: List<Level>) {
  order = each([0, 1, 2, 3], [3, 2, 1, 0], [2, 0, 3, 1], [1, 3, 0, 2])
  var counts = List<Int>(), lines = List<Text>(), expected = ""
  for level in levels[..min(levels.size, 25)] {
    depth = min(level, counts.size)
    if depth == counts.size { counts.push(0) }
    counts.truncate(depth + 1)
    counts[depth] += 1
    lines.push("{write_marker(order[depth], counts[depth])} item")
    expected.add("{depth}")
  }

  expect depths(lines.join("|")) == expected
}

fn write_marker(style: Int, count: Int) -> Text {
  match style {
    0 => "{count}."
    1 => "{Numerals.hangul.symbol(count) else panic("too long")}."
    2 => Numerals.circled.symbol(count) else panic("too long")
    else => "★"
  }
}
