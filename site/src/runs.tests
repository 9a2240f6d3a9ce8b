import ./commands { Command }
import ./helpers { copied, outline_of, problems, words }
import ./items

const waists = "1. 사이즈|(26) 허리 66cm|(27) 허리 68cm|(28) 허리 71cm"
const volumes = "1. 용량|(1) 리터 5,000원|(2) 리터 9,000원|(5) 리터 20,000원"

test "sizes and amounts in brackets are copied as they were pasted" {
  listing = each(waists, volumes).replace("(", each("(", ""))
  expect copied(outline_of(listing)) == listing and problems(outline_of(listing)) == []
}

test "a list may still open with a unit's word, or skip three counts" {
  expect outline_of("1. 구성|(1) 개 사료|(2) 고양이 사료").reading.entries.map(it => it.words)
    == ["구성", "개 사료", "고양이 사료"]
  late = "1. 안내|(4) 택배|(5) 방문"
  expect copied(outline_of(late)) == "1. 안내|(1) 택배|(2) 방문"
  expect problems(outline_of(late)) == [(1, :skipped("(1) to (3)", :unknown))]
}

test "Make item takes such a number off and offers the others, unless a unit follows it" {
  var shape = outline_of(waists)
  Command.make_item.apply(edit shape, 1)
  expect copied(shape) == "1. 사이즈|(1) 허리 66cm|(27) 허리 68cm|(28) 허리 71cm"
  expect items.offer_for(shape, shape.lines[1]).map(line => line.id) == [2, 3]
  expect not Command.make_item.is_possible(outline_of(volumes), 1)
}

type Length = Int where 0 <= it <= 30
type Step = Int where 1 <= it <= 4
type Steps = List<Step> where 1 <= it.size <= 4

fn count_from(first: Int, steps: [Step]) -> List<Int> {
  var values: List<Int> = [first]
  for at, step in steps { values.push(values[at] + step) }
  values
}

// Puts the run in a section of its own, between a list of `length` items and another. Returns a
// letter for each number in the text: "k" if it's kept, and "m" if it's a marker.
fn verdicts(length: Length, run: [(Int, Text)]) -> Text {
  (opening, detail) = (each("(", ""), each("", "|- 재고 있음"))
  above = List.filled_by(length, at => "|{opening}{at + 1}) 부품").join("")
  own = run.map(((value, text)) => "|{opening}{value}) {text}{detail}").join("")
  outline_of(
    "1. 구성{above}|2. 옵션{own}|3. 배송|{opening}1) 택배|{opening}2) 방문"
  ).reading.entries
    .filter(entry => entry.text.has(')'))
    .map(entry => if entry.marker is none { "k" } else { "m" })
    .join("")
}

test "a run stays just if it's too far both from 1 and from the list before it" (
  length: Length,
  skipped: Length,
  steps: Steps,
) {
  run = count_from(skipped + 1, steps).map(value => (value, Text("허리")))
  verdict = if skipped <= 3 or 0 <= skipped - length <= 3 { "m" } else { "k" }
  expect verdicts(length, run) == "m".repeat(length) + verdict.repeat(run.size) + "mm"
}

table Unit | word: Str {
  liters   | "리터"
  pieces   | "개"
  packs    | "팩"
  fish     | "마리"
  months   | "개월"
  watts    | "W"
  storage  | "GB"
  distance | "㎞"
  sets     | "SET"
  days     | "days"
}

test "a run with one unit stays, wherever it starts and whichever way it goes" (
  length: Length,
  first: Step,
  steps: Steps,
  unit: Unit,
  is_descending: Bool,
) {
  rest = each("", " 5,000원", ": 품절")
  var run = count_from(first, steps).map(value => (value, unit.word + rest))
  if is_descending { run.reverse() }
  expect verdicts(length, run) == "m".repeat(length) + "k".repeat(run.size) + "mm"
}

test "a run is a list unless all of it has one unit, as a word of its own" {
  texts = each(
    "개 사료|개 간식|고양이 사료",
    "본체|개 사료|개 간식",
    "개 사료|병 세척|팩 사용",
    "개봉 전|개봉 후|개봉 뒤",
    "병을 흔든다|병을 연다|병을 닫는다",
    "A/S 안내|A/S 접수|A/S 비용",
    "A4 용지|A4 파일|A4 봉투",
    "In a pan|In an oven|In a steamer",
    "색상 검정|색상 흰색|색상 회색",
  )
    .split('|')
    .list()
  expect verdicts(0, List.filled_by(3, at => (Int(at + 1), Text(texts[at])))) == "mmmmm"
}

test "a list goes on around a run, and may still repeat a number or carry on from an outer one" {
  (listing, expected) = each(
    ("(1) a|(2) b|(26) c|(27) d|(3) e", "a b (26) c (27) d e"),
    ("(1) a|(1) 리터|(2) 리터|(5) 리터|(2) b", "a (1) 리터 (2) 리터 (5) 리터 b"),
    ("(1) a|(4) b|(7) c|(7) d|(6) e", "a b c d e"),
    ("1. a|(4) b|(8) c|  (1) d|  (2) e|2. f|(9) h", "a b c d e f h"),
    ("26. a|27. b|[26] c|[27] d", "a b c d"),
  )
  expect words(outline_of(listing)) == expected
}

test "amounts may leap" {
  listing = "1. 용량|2) 리터|10) 리터|20) 리터"
  expect copied(outline_of(listing)) == listing
}
