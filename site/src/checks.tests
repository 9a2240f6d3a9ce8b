import ./commands { Command }
import ./helpers { outline_of, problems, words }
import ./markers { Frame }
import ./numerals { Numerals }

test "a tidy outline has nothing to check" {
  expect problems(outline_of("1. a|① b|② c|2. d|① e|- f")) == []
  expect problems(outline_of("★ a|① b|② c||★ d|③ e")) == []
  expect problems(outline_of("1-1. a|1-2. b|2-1. c")) == []
  expect problems(outline_of("")) == []
}

test "skipped numbers are named in the list's own style" {
  expect problems(outline_of("1. a|가. b|다. c|2. d|④ e")) == [
    (2, :skipped("나.", :unknown)),
    (4, :skipped("① to ③", :unknown)),
  ]
}

test "a repeated number and a count that goes back are found" {
  expect problems(outline_of("1. a|2. b|2. c|1. d"))
    == [(2, :repeated("2.")), (3, :goes_back("2.", "1."))]
}

test "a skipped number is found in the middle of an earlier line, but not in a measurement" {
  expect problems(outline_of("① a ② b|③ c")) == [(1, :skipped("②", :inside(0, "② b")))]
  expect problems(outline_of("1. a 2.5kg|3. c")) == [(1, :skipped("2.", :unknown))]
}

test "a correction exposes the gap that it leaves" {
  var shape = outline_of("1. a|① b|② c|③ d")
  shape.set_depth(2, 2)
  expect problems(shape)
    == [(2, :skipped("①", :at_another_depth(1))), (3, :skipped("②", :at_another_depth(2)))]
}

test "a line that's left with no parent is found" {
  var shape = outline_of("★ a|- b|• c")
  shape.set_depth(2, 2)
  shape.set_depth(1, 0)
  expect problems(shape) == [(2, :stranded)]
}

test "a number that's kept as text is no longer counted" {
  var shape = outline_of("1. a|4. b|2. c")
  shape.set_keeps_marker(1, true)
  expect problems(shape) == []
}

test "a buried number is found after a measurement that starts the same way" {
  expect problems(outline_of("1. 물 2.5L 2. 컵|3. c")) == [(1, :skipped("2.", :inside(0, "2. 컵")))]
}

type Figures = List<u8> where it.size <= 3

test "a buried number is found among any measurements" (before: Figures, after: Figures) {
  (head, tail) = (before.map(it => " 2.{it}L").join(""), after.map(it => " 2.{it}L").join(""))
  expect problems(outline_of("1. 물{head} 2. 컵{tail}|3. c"))
    == [(1, :skipped("2.", :inside(0, "2. 컵{tail}")))]
}

fn listed(current: Outline) -> List<Int> { find(current).map(finding => Int(finding.id)) }

type Steps = List<(Command, u8)> where it.size <= 10

fn worked_on(lines: Str, steps: Steps) -> Outline {
  var shape = outline_of(lines)
  for (command, at) in steps { command.apply(edit shape, at % shape.lines.size) }
  shape
}

// `#` stands for the item's count.
table Front | text: Str   | reads_both_ways: Bool {
  hyphen    | "-"         | true
  dash      | "–"         | true
  varied    | "-\u{FE0F}" | true
  dotted    | "#."        | true
  padded    | "0#."       | true
  two_part  | "1.#."      | true
  range     | "1-#."      | true
  bracket   | "#)"        | false
  framed    | "(#)"       | false
  bullet    | "•"         | false
}

table Words | text: Str     | has_a_figure: Bool {
  lens      | "2.00 디옵터" | true
  volume    | "5L"          | true
  wide      | "３０cm"      | true
  cotton    | "면 100%"     | false
}

type Items = List<Words> where 2 <= it.size <= 5

test "whatever is done, just the lines that may have lost a figure's front are listed so" (
  front: Front,
  items: Items,
  steps: Steps,
) {
  gap = each(" ", "\u{A0}", "\t ")
  var lines = "1. 안내"
  for at, item in items {
    lines.add("|{front.text.replace("#", "{at + 1}")}{gap}{item.text}")
  }

  shape = worked_on(lines, steps)
  losers = shape.lines.filter(line => line.id > 0 and shape.words(line) != shape.entry(line).text)
  is_lone = losers.size == 1 and front is :two_part | :range
  doubtful = losers.filter(line => {
    not shape.is_item(line)
      and (is_lone or (front.reads_both_ways and items[line.id - 1].has_a_figure))
  })

  // They come after whatever else the steps have given her to check.
  others = problems(shape).filter(it => it.1 is not :possible_figure(_))
  expect problems(shape)[others.size..]
    == doubtful.map(line => (Int(line.id), Problem.possible_figure(shape.entry(line).text)))
}

type ItemCount = Int where 0 <= it <= 3
type Sections = List<ItemCount> where 1 <= it.size <= 4

test "of the two-part numbers under any headings, just the lone ones are listed" (
  sections: Sections,
) {
  joiner = each(".", "-")
  var texts = List<Text>(), lone = List<Int>()
  for at, count in sections {
    texts.push("{at + 1}. 안내")
    if count == 1 { lone.push(texts.size) }
    for item in 1..=count { texts.push("{at + 1}{joiner}{item}. 출고") }
  }

  expect listed(outline_of(texts.join("|"))) == lone
}

test "correcting a depth neither raises nor settles a doubt about a date" {
  var shape = outline_of("1. a|1.1. b|2. c|2.1. d|3. e|3.1. f|3.2. h")
  for (at, depth) in [(1, 0), (3, 0), (6, 2)] { shape.set_depth(at, depth) }
  expect problems(shape).filter(it => it.1 is :possible_figure(_)).map(it => it.0) == [1, 3]
}

table Numbering   | numerals: Numerals | frame: Frame {
  dotted          | :digits            | :dot
  bracket         | :digits            | :bracket
  framed          | :digits            | :parentheses
  square          | :digits            | :square
  hangul          | :hangul            | :dot
  jamo            | :jamo              | :bracket
  roman           | :typed_roman       | :dot
  capitals        | :capitals          | :dot
  circled         | :circled           | :bare
  circled_letters | :circled_letters   | :bare
}

fn Numbering.write(self, value: Int) -> Text {
  Number { numerals: @numerals, frame: @frame, value }.text()
}

type Value = Int where 1 <= it <= 12
type Values = List<Value> where it.size <= 5

test "however a list goes on, each of its numbers either comes off or is listed" (
  numbering: Numbering,
  values: Values,
) {
  counts: List<Int> = [1, 2] + values.map(value => Int(value))
  shape = outline_of(counts.map(count => "{numbering.write(count)} 안내").join("|"))
  for line in shape.lines {
    expect shape.words(line) == "안내" or listed(shape).has(line.id)
  }
}

type Joins = List<Bool> where it.size <= 6

test "however a list's items are run together, the editor is told while any is buried" (
  numbering: Numbering,
  joins: Joins,
) {
  space = each(" ", "\u{3000}")
  var lines = "★ 색상|{numbering.write(1)} 안내|{numbering.write(2)} 안내"
  for at, is_joined in joins {
    lines.add((if is_joined { space } else { "|" }) + "{numbering.write(at + 3)} 안내")
  }

  shape =
    outline_of(lines + each("", "|★ 크기|{numbering.write(1)} 안내|{numbering.write(2)} 안내"))
  for line in shape.lines {
    if not shape.words(line).contains(space) { continue }
    expect listed(shape).has(line.id) or listed(shape).has(line.id + 1)
  }

  expect listed(shape).is_empty() == not joins.has(true)
}

test "a number that stays is listed as the seller wrote it" {
  (above, number, rest) = each(
    ("1. a|2. b", "10.", "배송"),
    ("1. a|2. b", "0.", " 들어가며"),
    ("(1) a|(2) b", "(95)", " 가슴 100"),
    ("A. a|B. b", "X.", " [특가]"),
    ("1. a|① b", "②", " 검정"),
  )
  bullet = if number == "②" { "• " } else { "" }
  expect problems(outline_of("{above}|{bullet}{number}{rest}")) == [(2, :old_number(number))]
}

test "a figure, a mention or the end of a sentence isn't an old number" {
  text = each("1.5kg", "1.1 개요", "7. 5L", "0.5 리터", "10. kg", "①번을 보세요", "7) 배송")
  expect problems(outline_of("1. a|① b|{text}")) == []
  expect problems(outline_of("가. 안내|나. 부과됩니|다. 양해 바랍니다.")) == []
}

test "a number isn't listed if it was kept by hand, or if all that are like it were" {
  var shape = outline_of("1. a|2. b|9. c")
  shape.set_keeps_marker(1, true)
  expect problems(shape) == [(2, :old_number("9."))]
  shape.set_keeps_marker(0, true)
  expect problems(shape) == []
}

test "a list's last item is the seller's last, even if it's moved or another list comes next" {
  var shape = outline_of("1. a|① b|② c ③ d|2. e")
  shape.move_section(2, 1)
  expect problems(shape) == [(2, :buried("③", 2, "③ d"))]
  expect problems(outline_of("① a ② b|① c")) == [(0, :buried("②", 0, "② b")), (1, :repeated("①"))]
  expect problems(outline_of("1. a|① b ② c|2. d|② e")) == [(1, :buried("②", 1, "② c"))]
  expect problems(outline_of("1-1. a|1-2. b 1-3. c|2-1. d")) == [(1, :buried("1-3.", 1, "1-3. c"))]
}

test "only the list's very next number is buried, and only in its last item" {
  text = each(
    "1. 물 2.5L",
    "1. 출고 2.1. 예정",
    "1. 개요 2.1 범위",
    "① 위 ②번 참고",
    "① 흰색② 검정",
    "① 흰색 ③ 회색",
    "① see ② below|② b",
  )
  expect problems(outline_of(text)) == []
}

test "a dash is listed before a digit, but not before a currency or a point" {
  shape = outline_of("1. 가격|- ₩3,000|- 3,000원|- .75 디옵터")
  expect words(shape) == "가격 ₩3,000 3,000원 .75 디옵터"
  expect problems(shape) == [(2, :possible_figure("- 3,000원"))]
}
