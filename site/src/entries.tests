fn words_of(source: Str) -> List<Text> { read(source).map(entry => entry.words) }

test "markers and spacing come off, and blank lines are remembered" {
  entries = read("1. 소개 \n\u{200B}\n\t가.\u{3000}면  100%\r\n  ①세탁")
  expect entries.map(entry => entry.words) == ["소개", "면  100%", "세탁"]
  expect entries.map(entry => entry.line_number) == [1, 3, 4]
  expect entries.map(entry => entry.indent) == [0, 4, 2]
  expect entries.map(entry => entry.follows_blank) == [true, true, false]
}

test "sizes in brackets aren't a list" {
  expect words_of("(95) 가슴 50\n(100) 가슴 52") == ["(95) 가슴 50", "(100) 가슴 52"]
  expect words_of("(1) 사이즈\n(95) 가슴 50\n(2) 색상") == ["사이즈", "(95) 가슴 50", "색상"]
  expect words_of("S) 44\nM) 55\nL) 66") == ["S) 44", "M) 55", "L) 66"]
}

test "a decimal with a stray space is kept, unless it's next in a list" {
  expect words_of("2. 5kg") == ["2. 5kg"]
  expect words_of("1. a\n2. b\n1. 5 L") == ["a", "b", "1. 5 L"]
  expect words_of("1. 3kg\n2. 5kg") == ["3kg", "5kg"]
}

test "a decimal with a stray space is kept if the list has that number already" {
  space = each(" ", "\u{A0}", "\u{200B}")
  expect words_of("2.{space}5kg") == ["2.{space}5kg"]
  expect words_of("1. 용량\n1.{space}5L 생수\n2. 보관") == ["용량", "1.{space}5L 생수", "보관"]
  expect words_of("1. a\n2. 3병\n3.{space}5L\n3. b") == ["a", "3병", "3.{space}5L", "b"]
  expect words_of("1. 3병\n1.{space}5L\n2. b") == ["1. 3병", "1.{space}5L", "b"]
}

test "an item that starts with a figure is still an item, where the count needs it" {
  expect words_of("1. 용량\n2. 5L 생수\n3. 보관") == ["용량", "5L 생수", "보관"]
  expect words_of("1. 3kg\n2. 5kg\n★ 배송\n1. 택배") == ["3kg", "5kg", "배송", "택배"]
}

type Whole = Int where 1 <= it <= 5
type Wholes = List<Whole> where it.size <= 4
type Gaps = List<Wholes> where it.size <= 4

test "any decimals with stray spaces are kept between two items of a list" (gaps: Gaps) {
  var texts: List<Text> = ["1. item"], expected: List<Text> = ["item"]
  for index, wholes in gaps {
    decimals = wholes.map(whole => "{whole}. 5L")
    texts += decimals + ["{index + 2}. item"]
    expected += decimals + ["item"]
  }

  expect words_of(texts.join("\n")) == expected
}

test "questions and answers keep their letters, though a lettered list loses them" {
  expect words_of("Q. Warm?\nA. Yes\nQ. Thick?\nA. No")
    == ["Q. Warm?", "A. Yes", "Q. Thick?", "A. No"]
  expect words_of("A. Red\nB. Blue\nD. Green") == ["Red", "Blue", "Green"]
}

test "a list may skip a few numbers, or be pasted from its middle" {
  expect words_of("1. a\n5. b\n20. c") == ["a", "b", "20. c"]
  expect words_of("1. a\n6. b") == ["a", "6. b"]
  expect words_of("17. a\n18. b") == ["a", "b"]
  expect words_of("자. 이제 시작합니다") == ["자. 이제 시작합니다"]
}

test "a letter is a bullet only if it opens several lines, and never where it's a shape" {
  expect words_of("- 소파\nㄴ 코너형\nㅇ 고리") == ["소파", "ㄴ 코너형", "ㅇ 고리"]
  expect words_of("ㄴ 자형 소파\nㄴ 자형 책상") == ["ㄴ 자형 소파", "ㄴ 자형 책상"]
  expect words_of("ㄴ 제주\nㄴ 자형 소파\nㄴ 울릉") == ["제주", "ㄴ 자형 소파", "울릉"]
}

test "the end of a wrapped sentence is kept, even where the list expects that letter" {
  expect words_of("① 안내\n② 추가 배송비가 부과됩니\n다. 양해 바랍니다.")
    == ["안내", "추가 배송비가 부과됩니", "다. 양해 바랍니다."]

  stem = each("부과됩니", "바랍니", "있", "보냈", "없", "부과된")
  expect words_of("가. 안내\n나. {stem}\n다. 양해\n다. 반품") == ["안내", stem, "다. 양해", "반품"]
}

test "a Korean letter after an unfinished line needs a list that's counting to it" {
  expect words_of("① 국내산이\n다. 맛있다") == ["국내산이", "다. 맛있다"]
  expect words_of("① 둘 중 하\n나. 고르세요") == ["둘 중 하", "나. 고르세요"]
  expect words_of("① (국내산이\n다) 맛있다") == ["(국내산이", "다) 맛있다"]
  expect words_of("가. 밤\n라. 국내산이\n다. 맛있다") == ["밤", "국내산이", "다. 맛있다"]

  expect words_of("크기\n가. 소형\n나. 미니\n다. 대형") == ["크기", "소형", "미니", "대형"]
  expect words_of("가. 소형\n다. 대형\n다. 특대") == ["소형", "대형", "특대"]
  expect words_of("크기\n나. 중형\n다. 대형") == ["크기", "중형", "대형"]
  expect words_of("고르세요.\n나. 중형") == ["고르세요.", "중형"]
}

test "a number in two parts needs its parent, or else it's a date" {
  expect words_of("3.1. 출고") == ["3.1. 출고"]
  expect words_of("3. 배송\n3.1. 출고") == ["배송", "출고"]
  expect words_of("1-1. a\n1-2. b\n2-1. c") == ["a", "b", "c"]
}

test "a measurement stays whole even where the list expects its first digit" (
  whole: u8,
  fraction: u8,
) {
  unit = each("kg", " kg", "L", " 리터", "배 빠른", "")
  measurement = "{whole}.{fraction}{unit}"
  expect words_of("{Int(whole) - 1}. a\n{measurement}\n{Int(whole) + 1}. b")[1] == measurement
}

test "no visible character goes missing, apart from the markers" (source: Text) {
  kept =
    read(source).map(entry => (entry.marker.map(marker => marker.text()) else "") + entry.words)
  expect seen_in(kept.join("")) == seen_in(source)
}

test "only spacing is trimmed, whatever stands at a line's ends" {
  edge = each(".", "-", "~", "\u{B7}", "\u{200D}", "\u{FE0F}", "\u{3164}", "0", "a")
  expect read("\u{FEFF}\u{A0} {edge}\u{3000}\u{200B}\t").map(entry => entry.text) == [edge]
}

fn seen_in(text: Str) -> List<Char> {
  text.char_list().filter(it => not it.is_space() and it != '\u{200B}' and it != '\u{FEFF}')
}

test "a quantity, a copyright or an option's letter isn't a list of one" {
  text = each(
    "(1)년 보증",
    "[2]세트",
    "(2)GB",
    "(2) 리터",
    "3️⃣일 배송",
    "ⓒ 2027 바다마을",
    "(ㄷ)자 주방",
  )
  expect words_of("1. 안내\n{text}") == ["안내", text]
  expect words_of("(A)타입 충전\n(B)타입 충전") == ["(A)타입 충전", "(B)타입 충전"]
  expect words_of("(가) a\n(나) b\n(다) c\n(사)한국식품협회")[3] == "(사)한국식품협회"
}

type Syllable = Char where '가' <= it <= '힣'
type Unit = List<Syllable> where 1 <= it.size <= 3

test "a framed number that touches any word stays, unless a list is counting through it" (
  value: Whole,
  unit: Unit,
) {
  (opening, closing) =
    each(("(", ")"), ("（", "）"), ("[", "]"), ("<", ">"), ("", "\u{FE0F}\u{20E3}"))
  text = "{opening}{value}{closing}{unit.map(it => "{it}").join("")}"
  expect words_of("1. 안내\n{text}\n2. 배송") == ["안내", text, "배송"]
  expect words_of("{opening}1{closing}소재\n{opening}2{closing}세탁") == ["소재", "세탁"]
}

test "a letter in a circle stays, unless a list is counting through it" {
  letter = Char.of(Int('ⓐ') + each(0..26)) else panic("there's no such letter")
  expect words_of("1. 안내\n{letter} 바다마을") == ["안내", "{letter} 바다마을"]
  expect words_of("ⓐ 소재\nⓑ 세탁\nⓒ 보관") == ["소재", "세탁", "보관"]
}

test "a list that's written without spaces can still skip a number, or open with a shape" {
  expect words_of("(1)소재\n(2)세탁\n(4)보관\n(1)평 크기") == ["소재", "세탁", "보관", "(1)평 크기"]
  expect words_of(each("가.형태\n나.표시 사항", "①형태\n②표시 사항")) == ["형태", "표시 사항"]
}

test "a date isn't numbering just because its month was once an item" {
  expect words_of("1. a\n2. b\n3. c\n4. 배송\n3.1. 이후 순차 출고")[4] == "3.1. 이후 순차 출고"
}

type Month = Int where 1 <= it <= 12

test "a date stays under every item but the one with its month's number" (
  items: Month,
  month: Month,
  day: Whole,
) {
  if month == items { return }
  above = List.filled_by(items, at => "{at + 1}. 안내\n").join("") + each("", "({month}) 택배\n")
  expect words_of("{above}{month}.{day}. 출고").last() == some("{month}.{day}. 출고")
}

test "a number in two parts goes on after a list inside it" {
  expect words_of("3. a\n3.1. b\n1. c\n2. d\n3.2. e\n3.2.1. f\n3.4. h")
    == ["a", "b", "c", "d", "e", "f", "h"]
}

test "a lettered list goes on through I, and a roman list can follow H" {
  lettered = "A B C D E F G H".words().list().map(letter => "{letter}. 안내\n").join("")
  expect read("{lettered}I. 안내\nJ. 안내").map(entry => entry.value())[7..] == [some(8), 9, 10]
  expect read("{lettered}I. 안내\nII. 안내").map(entry => entry.value())[7..] == [some(8), 1, 2]
}

test "a word processor's circled numbers and bracketed letters are markers" {
  expect words_of("➀ 소재\n➁ 세탁\n➊ 면\n㈎ 손세탁\n㈀ 찬물")
    == ["소재", "세탁", "면", "손세탁", "찬물"]
}

// Each alphabet is written out from its place in Unicode, and not from the page's own table.
test "a list in any alphabet is counted from its start to its end" {
  (first, length, closing) = each(
    ('A', 26, "."),
    ('a', 26, ")"),
    ('Ⅰ', 12, "."),
    ('ⅰ', 12, "."),
    ('①', 20, ""),
    ('➀', 10, ""),
    ('❶', 10, ""),
    ('➊', 10, ""),
    ('⑴', 20, ""),
    ('㉮', 14, ""),
    ('㈎', 14, ""),
    ('㉠', 14, ""),
    ('㈀', 14, ""),
    ('ⓐ', 26, ""),
  )
  symbols = List.filled_by(length, at => Char.of(Int(first) + at) else panic("it isn't a letter"))
  entries = read(symbols.map(symbol => "{symbol}{closing} 안내\n").join(""))
  expect entries.map(entry => entry.value() else 0) == List.filled_by(length, at => Int(at + 1))
  expect entries.all(entry => entry.marker?.style() == entries[0].marker?.style())
}
