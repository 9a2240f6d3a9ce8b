import ./commands { Command }
import ./helpers {
  copied, depths, made, outline_of, problems, revised, starred_words, warnings, words,
}
import ./lines
import ./revising { split }

// Returns a digit for each line, which is 1 if the command is possible on it.
fn possible(shape: Outline) -> Text {
  shape.lines.map(line => if is_possible(shape, line) { "1" } else { "0" }).join("")
}

const tiers =
  "1. 제품|1-1 소재|- 원목|1-2 크기|- 넓음|2-3일 배송|2. 설치|2.1 준비물|2.2 순서|2.5 kg 이하"

test "it's possible on a marker that was left in or is in doubt, and nowhere else" {
  expect possible(outline_of(tiers)) == "0101000110"
  expect possible(outline_of("1. a|2. 5L|ㄴ 본체|- 2.00|• 2.00|7. b|TIP 1|Q1. c|Q2. d"))
    == "011101100"
  expect possible(outline_of("1. a|1.1. b|2. c|2.1. d|2.2. e")) == "01000"
  expect made(tiers, [0, 2, 5, 9]) == outline_of(tiers)
}

test "the lines after an item nest under it, and figures stay whole" {
  shape = made(tiers, [1, 3, 7, 8])
  expect depths(shape) == "0121230112" and problems(shape) == []
  expect copied(shape)
    == "1. 제품|(1) 소재|① 원목|(2) 크기|① 넓음|2-3일 배송|2. 설치|(1) 준비물|(2) 순서|2.5 kg 이하"
}

test "an item joins the list that it's missing from" {
  (texts, expected) = each(
    ("1. a|- b|２. c|- d|3. e", "01010"),
    ("1. a|1.1. b|1.2 c|- d|1.3. e", "01121"),
    ("1. a|- b|-500ml|text|- e", "01121"),
  )
  shape = made(texts, [2])
  expect depths(shape) == expected and problems(shape) == []
}

test "an item lists the numbers that it skips, and takes no other line's marker off" {
  shape = made("1. 소재|2. 크기|7. 배송|9. 반품", [2])
  expect words(shape) == "소재 크기 배송 9. 반품"
  expect problems(shape) == [(2, :skipped("3. to 6.", :unknown)), (3, :old_number("9."))]
  expect words(made("ㄴ 본체|ㄴ500ml", [1])) == "ㄴ 본체 500ml"
}

test "a list may be made to start from 0" {
  shape = made("0. 들어가며|1. 소재|2. 크기", [0])
  expect copied(shape) == "1. 들어가며|2. 소재|3. 크기" and problems(shape) == []
}

test "an item isn't listed as a figure or an old number, and a figure loses nothing more" {
  shape = made("1. a|- 2.00|2. 5L|2.1. 출고|ㄴ 7. b", [1, 2, 3, 4])
  expect words(shape) == "a 2.00 5L 출고 7. b" and problems(shape) == []
}

test "a label that's made an item keeps its word" {
  expect copied(made("1. a|TIP 3: 흔들기|- b", [1])) == "1. a|TIP 1: 흔들기|① b"
}

test "Make item and Keep marker cancel each other" {
  text = each("- 2.00", "1.1. 출고", "7. 배송")
  (item, kept) = (made("1. a|{text}", [1]), outline_of("1. a|{text}"))
  var shape = copy item, expected = copy kept
  Command.keep_marker.apply(edit shape, 1)
  Command.keep_marker.apply(edit expected, 1)
  expect shape == expected and words(shape) == "a {text}"
  Command.make_item.apply(edit shape, 1)
  expect shape == item
}

test "an item joins its list where that was corrected and moved" {
  var shape = outline_of("1. a|가. b|① c|- d|-500ml|② e")
  shape.set_depth(2, 0)
  shape.move_section(2, 0)
  expect depths(shape) == "012101"
  Command.make_item.apply(edit shape, 2)
  expect depths(shape) == "011101"
}

// Each line is as it's left in, and then as the page would read it.
table Written | left_in: Str | readable: Str {
  heading     | "★ a"        | "★ a"
  dash        | "- b"        | "- b"
  text        | "c"          | "c"
  volume      | "-500ml"     | "- 500ml"
  first       | "１. d"      | "1. d"
  second      | "２. e"      | "2. e"
  circled     | "① f"        | "① f"
}

type Choices = List<(Written, Bool)> where it.size <= 10

test "whichever lines are made items, it's as if the page had read their markers" (
  choices: Choices,
) {
  ids = List.filled_by(choices.size, id => Size(id)).filter(id => choices[id].1)
  shape = made(choices.map(it => Text(it.0.left_in)).join("|"), ids.reversed())
  expected =
    outline_of(choices.map(it => Text(if it.1 { it.0.readable } else { it.0.left_in })).join("|"))
  expect depths(shape) == depths(expected) and copied(shape) == copied(expected)
}

type Steps = List<(Command, u8)> where it.size <= 20

test "whatever was done, making an item or taking it back keeps the order and the marks" (
  steps: Steps,
  chosen: u8,
) {
  var shape = outline_of("１. a|1-1 b|- c|-500ml|text|1-2 d|- 5개|２. e|TIP 1|ㄴ f")
  for (command, at) in steps { command.apply(edit shape, at % shape.lines.size) }
  before = copy shape
  Command.make_item.apply(edit shape, chosen % shape.lines.size)
  for at, line in before.lines {
    now = shape.lines[at]
    expect (now.id, now.is_pinned, now.is_essential, now.is_folded)
      == (line.id, line.is_pinned, line.is_essential, line.is_folded)
    expect not line.is_pinned or now.depth == line.depth
    expect now.is_pinned or not lines.find_stranded(shape.lines)[at]
    expect not (now.keeps_marker and shape.is_item(now))
  }

  expect outline.restore(shape.to_saved()) == shape
}

test "choosing the command again leaves no trace" {
  var shape = outline_of(tiers)
  shape.move_section(6, 0)
  before = copy shape
  at = each(0..10)
  for _ in 0..2 { Command.make_item.apply(edit shape, at) }
  expect shape == before
}

fn offered(shape: Outline, at: Size) -> List<Size> {
  offer_for(shape, shape.lines[at]).map(line => line.id)
}

test "the offer has the lines with the same bullet, on which the command is possible" {
  texts = "-500ml|-본체|-2m|- 120g|–3m|*7일|-18℃|- 5도 이하|-.5℃|-\u{FE0F} 4℃|- 3도어"
  expect offered(outline_of(texts), 0) == []
  expect offered(made(texts, [0]), 0) == [2, 3, 10]
  expect offered(made(texts, [0, 2]), 0) == [3, 10]
  expect offered(made(texts, [6]), 6) == [0, 2, 3, 10]
}

test "the offer has the numbers and labels that are written the same way" {
  expect offered(made(tiers, [1]), 1) == [3] and offered(made(tiers, [7]), 7) == [8]
  (texts, expected) = each(
    ("１. a|7. b|５. c|１） d", 2),
    ("7. a|9) b|가. c|나. d|20. e|30.f", 4),
    ("09 소재|3 b|10 c|1-1 d", 2),
    ("10 소재|1-1 b|09 c", 2),
    ("1-1 소재|1-1-1 b|9-9. c|2-1 d", 3),
    ("TIP 3: a|TIP 5. b|STEP 5: c|TIP 7: d|TIP 9 cm", 3),
  )
  expect offered(made(texts, [0]), 0) == [expected]
}

test "a kept marker isn't offered, and a line that's left out stays as it is" {
  var shape = outline_of("1. 도수|- 2.00 디옵터|2. 크기|- 90 / 95|- 120g|- 5℃ 이하 보관|- 2개 묶음")
  expect problems(shape).map(it => it.0) == [1, 3, 4, 6]
  Command.keep_marker.apply(edit shape, 1)
  Command.make_item.apply(edit shape, 3)
  expect offered(shape, 3) == [4, 6]
  accept(edit shape, copy shape.lines[3], Set.of([6]))
  expect problems(shape).map(it => it.0) == [6]
  expect copied(shape)
    == "1. 도수|- 2.00 디옵터|2. 크기|(1) 90 / 95|(2) 120g|- 5℃ 이하 보관|(3) 2개 묶음"
}

test "accepting keeps a fixed depth and a star, and lists the numbers that are skipped" {
  var shape = outline_of("１. 안내|① 국내산|２. 배송|① 당일 출고|５. 반품")
  shape.set_depth(1, 0)
  shape.set_essential(3, true)
  Command.make_item.apply(edit shape, 0)
  expect offered(shape, 0) == [2, 4]
  accept(edit shape, copy shape.lines[0], Set())
  expect depths(shape) == "00010" and shape.lines[1].is_pinned and shape.lines[3].is_essential
  expect problems(shape) == [(4, :skipped("３. to ４.", :unknown))]
  expect copied(shape) == "1. 안내|2. 국내산|3. 배송|(1) 당일 출고|4. 반품"
}

test "an item lasts while its marker and the word or figure after it are unchanged" {
  (text, edited, is_kept) = each(
    ("-500ml 물통", "-500ml 물병", true),
    ("-500ml 물통", "- 500ml, 아주 튼튼한 병", true),
    ("-500ml 물통", "-5℃ 보냉 물병", false),
    ("-500ml 물통", "-500 물통", false),
    ("-500ml 물통", "–500ml 물통", false),
    ("-500 물통", "-500 물병", true),
    ("-5 kg 물통", "-5 kg 물병", true),
    ("-5 kg 물통", "-5 ℃ 물통", false),
    ("-5 ~ 10 cm", "-5 ~ 10 ℃", false),
    ("1-1 소재", "1-1 소재: 원목", true),
    ("1-1 소재", "1-2 소재", false),
    ("1-1 소재", "1-1 리터", false),
    ("TIP 1", "TIP 1", true),
    ("2. 5L 생수", "2. 5L 물", true),
  )
  after = revised(made("1. 구성|-본체|{text}", [2]), "1. 구성|-새 줄|-본체|{edited}")
  expect after.reading.items.size == Int(is_kept) and after.reading.items.has(3) == is_kept
  expect after.lines == outline.read(after.reading.source, after.reading.items).lines
}

test "an item outlasts an edit that changes whether the page would read it" {
  shape = revised(made("1. 용량|2. 5L 생수", [1]), "용량|2. 5L 생수")
  expect words(shape) == "용량 5L 생수"
  longer = revised(made("ㄴ 본체", [0]), "ㄴ 본체|ㄴ 뚜껑")
  expect words(revised(longer, "ㄴ 본체")) == "본체"
}

test "items that are rewritten side by side are known by how they open" {
  shape = made("1. 구성|-500ml 투명한 물통|-2m 전원선|-3개 여분의 빨대", [1, 2])
  after = revised(shape, "1. 구성|-500ml 스테인리스 보온병|-2m 긴 케이블 포함|-3개 덤으로 드려요")
  expect after.reading.items == Set.of([1, 2])
}

test "a copy of an item, or a piece of one, isn't an item" {
  shape = made("1. a|-5kg 쌀 -5kg 감량|2. b", [1])
  expect revised(shape, "1. a|-5kg 쌀 -5kg 감량|2. b|-5kg 쌀 -5kg 감량").reading.items
    == Set.of([1])
  expect revised(shape, "1. a|-5kg 쌀|-5kg 감량|2. b").reading.items == Set.of([1])
  expect split(shape, 1, "-5kg 감량").reading.items == Set.of([1])
  expect split(made("① a ② b|-5kg", [1]), 0, "② b").reading.items == Set.of([2])
}

test "a made item's star goes with its words when its list is renumbered" {
  var shape = made("1. a|1-1 소재|- 원목|1-2 크기|- 넓음", [1, 3])
  shape.set_essential(1, true)
  after = revised(shape, "1. a|1-1 크기|- 넓음|1-2 소재|- 원목")
  expect starred_words(after) == ["1-2 소재"]

  // With a new marker it's no longer an item, so nothing is under it.
  expect warnings(shape, after)
    == ["“원목” is no longer in an essential section. Star it, or choose Undo."]
}
