import unicode

fn marker_of(text: Str) -> Text { read(text).map(marker => marker.text()) else "" }

test "each kind of marker is read, with or without a space after it" {
  marker = each(
    "1.",
    "12)",
    "(3)",
    "（3）",
    "[4]",
    "<5>",
    "01.",
    "2-1.",
    "2.1.3.",
    "1-2)",
    "가.",
    "(나)",
    "ㄷ)",
    "ㄴ.",
    "Ⅳ.",
    "iv)",
    "b)",
    "③",
    "❷",
    "⑵",
    "㉯",
    "㉡",
    "ⓒ",
    "2️⃣",
    "🔟",
    "-",
    "*",
    "★",
    "※",
    "✔️",
    "📌",
  )
  space = each("", " ", "\u{3000}")
  expect marker_of("{marker}{space}배송 안내") == marker
}

test "a number's value is read" {
  values = ["7. a", "다. a", "⑫ a", "IV. a", "3-02. a"].map(text => {
    if read(text) is some(:number(number)) { number.value } else { 0 }
  })

  expect values == [7, 3, 12, 4, 2]
}

test "a measurement, a date or an ornament isn't a marker" {
  text = each(
    "1.5kg 대용량",
    "1.5 L 물병",
    "3.3단 접이식",
    "500ml",
    "30 x 40 cm",
    "2-3인용",
    "1,200원",
    "1.5",
    ".5mm 심",
    "-18℃ 이하 보관",
    "- 18℃ 이하 보관",
    "- 18 °C",
    "- 20도 보관",
    "- 18도에서 보관",
    "– 18도이하",
    "- 18 도씨",
    "- 18~20℃",
    "- 18 ~ -20도",
    "- 18.5ºC",
    "- 18C",
    "- 4 degrees",
    "-\u{200B}18\u{A0}℃",
    "-１８℃",
    "-₩3,000 할인",
    "-$5",
    "–5cm 오차",
    "−5cm 오차",
    "+2cm",
    "*2개 묶음",
    "(500) ml",
    "(2)개입",
    "(3)개를 드립니다",
    "(2)인분입니다.",
    "(2)\u{A0}kg",
    "(3)cm로 잘라 주세요",
    "(4) °C",
    "[3]팩",
    "10. kg",
    "(1.5) 리터",
    "(2-3) 인용",
    "(500ml) 본품",
    "1.5~2cm",
    "1.5, 2.5",
    "2027. 1. 9. 제조",
    "12. 25.(금) 휴무",
    "2027.1.9. 제조",
    "★★★★☆ 4점",
    "★ 특가 ★",
    "-----",
    "->다음",
    "ㅇㅇ 브랜드",
    "a.m. 9시",
    "A.S 안내",
    "1.",
    "",
    "가방",
  )
  expect marker_of(text) == ""
}

test "a rating, a shape or a number that's talked about isn't a marker" {
  text = each(
    "★☆☆☆☆ 별로",
    "☆ ★ ★",
    "★\u{200B}★★",
    "⭐️☆☆ 보통",
    "●○○ 순한 맛",
    "■□□ 얇음",
    "◆◇◇ 가벼움",
    "▶▷▷ 느림",
    "❤️🤍🤍",
    "★ 4.5점",
    "★4.8 (리뷰 120개)",
    "★ 4/5",
    "★ 5개를 드립니다",
    "ㄴ 자형 소파",
    "ㄴ 자형소파",
    "ㄴ 字 책상",
    "*표시는 필수입니다",
    "★ 표시 상품만",
    "ㄴ브랜드 소파",
    "ㄴ 자로 꺾입니다",
    "ㅇ 모양 고리",
    "♥ 모양의 쿠키",
    "①번을 고르세요",
    "(2)번 옵션",
    "①~③ 중 택 1",
    "①, ② 공통",
    "①과 ②는 같습니다",
  )
  expect marker_of(text) == ""
}

test "an item may begin with a rating, or with what only looks like a shape or a mention" {
  (marker, words) = each(
    ("-", " ★☆☆☆☆ 별로"),
    ("■", " ★★★★☆ 만족"),
    ("★", " 1.5kg"),
    ("★", " 12개 묶음"),
    ("★", " 자주 묻는 질문"),
    ("-", " 모양 및 크기"),
    ("ㄴ", " 형광등 포함"),
    ("①", "번개 배송"),
    ("①", " 이 상품은"),
    ("①", "가방"),
    ("1.", "이 상품은"),
  )
  expect marker_of(marker + words) == marker
}

test "an item may begin with a measurement, which it keeps" {
  expect marker_of("1. 1.5kg 대용량") == "1."
  expect marker_of("2)500ml") == "2)"
  expect marker_of("- 30cm") == "-"
  expect marker_of("- 3도어 냉장고") == "-"
  expect marker_of("- 2 Cups") == "-"
  expect marker_of("- 도착 안내") == "-"
  expect marker_of("1.개요") == "1."
  expect marker_of("2)원산지") == "2)"
  expect marker_of("3. L 사이즈") == "3."
  expect marker_of("2. mint") == "2."
}

test "any text can be read" (text: Text) { expect text.starts_with(marker_of(text)) }

test "no marker is cut from the front of a figure" {
  text = each(
    "1️⃣0️⃣0️⃣% 국내산",
    "1️⃣+1️⃣ 행사",
    "①+① 행사",
    "①-1 소재",
    "(3) x (4) cm",
    "1.５kg",
    "2.½컵",
    "2.1.~2.3. 휴무",
    "–.5mm",
    "-€5",
    "-\\3,000",
    "-/+ 2cm",
    "-½ inch",
    "-\u{200E}18℃",
  )
  expect marker_of(text) == ""
}

// Writes digits plainly, in their wide forms, or as keycaps.
fn write_digits(number: u8, style: Int) -> Text {
  forms = "{number}".char_list().map(digit => match style {
    0 => "{digit}"
    1 => Text(["０", "１", "２", "３", "４", "５", "６", "７", "８", "９"][Int(digit) - Int('0')])
    else => "{digit}\u{FE0F}\u{20E3}"
  })

  forms.join("")
}

test "a figure in two parts is whole, however it's written and joined" (first: u8, second: u8) {
  joiner = each(".", ",", "-", "+", "*", "/", ":", "~", "∼", "～", "×", "±", " + ", " ~ ", " x ")
  (head, tail) = (write_digits(first, each(0..3)), write_digits(second, each(0..3)))
  expect marker_of("{head}{joiner}{tail}kg") == ""
}

test "a number in a frame stays when it's joined to another" (first: u8, second: u8) {
  frame = each(Frame.all.filter(it => it != :bare))
  joiner = each("-", "+", "/", "~", "∼", "～", "×", " + ", " ~ ", " x ", " : ")
  expect marker_of([first, second].map(it => "{frame.opening}{it}{frame.closing}").join(joiner))
    == ""
}

test "a dash that touches any numeral or currency is its minus sign" {
  for code in 0..0x3300 {
    character = Char.of(code) else continue
    if unicode.category(character) is :decimal_number | :other_number | :currency_symbol {
      expect (character, marker_of("-{character}5"), marker_of("–{character}"))
        == (character, "", "")
    }
  }
}

test "a bullet comes off with its skin tone or its plain form, and a longer emoji stays" {
  bullet = each("👉🏻", "▶\u{FE0E}", "✔\u{FE0E}")
  expect marker_of("{bullet} 배송") == bullet
  expect marker_of(each("❤️\u{200D}🔥 핫딜", "*\u{FE0F}\u{20E3} 안내")) == ""
}

test "a marker never ends in the middle of what's seen as one character" {
  marker = each("-", "*", "👉", "❤️", "①", "1️⃣", "1.", "(1)", "가.")
  for code in List.filled_by(0x3100, it => it)
      + List.filled_by(0x100, it => 0xFE00 + it)
      + List.filled_by(0x100, it => 0x1F300 + it) {
    text = "{marker}{Char.of(code) else continue} 배송"
    end = marker_of(text).size
    expect (text, unicode.grapheme_start(text, end)) == (text, end)
  }
}

test "a range of temperatures keeps its minus" {
  expect marker_of(each("- 20 ~ +60℃", "- 18±2℃", "- 20∼60℃", "- 20 to 60°C", "- １８℃")) == ""
}

test "a temperature keeps its minus, however its range is written" (low: u8, high: u8) {
  joiner = each("~", "∼", "～", "〜", "-", "–", "±", "/", "+/-", "to", ",", "→")
  (space, sign) = each(("", ""), (" ", ""), (" ", "+"), ("", "-"), ("\u{A0}", "−"))
  degrees = each("℃", "도에서", " °C")
  first = write_digits(low, Int(high) % 2)
  expect marker_of("- {first}{space}{joiner}{space}{sign}{high}{degrees}") == ""
}

test "a tick box, or a symbol that's being explained, isn't a bullet" {
  expect marker_of(each("■ 얇음 □ 보통 □ 두꺼움", "□ 있음 ■ 없음", "☑ 봄 ☐ 여름", "★는 인기 상품"))
    == ""
}

type Ticks = List<Bool> where 2 <= it.size <= 5

test "a row of choices keeps every box, whichever are ticked" (ticks: Ticks) {
  (full, empty) = each(("■", "□"), ("●", "○"), ("◆", "◇"), ("☑", "☐"), ("✔", "□"), ("✅", "⬜"))
  space = each("", " ")
  row = ticks.map(is_ticked => "{if is_ticked { full } else { empty }}{space}보통").join(" ")
  expect marker_of(row) == ""
}

test "any bullet stays when a particle makes it the subject" {
  symbol = each(bullets.char_list())
  expect marker_of("{symbol}{each("은", "는", "을", "를", "의")} 필수") == ""
}

test "a bullet is still one if a word, a rating or a picture of another kind follows" {
  (marker, words) =
    each(("*", "이 상품은"), ("★", " 맛 ★★★★☆"), ("■", " 색상 ● 검정"), ("-", " □ 안에"))
  expect marker_of(marker + words) == marker
}

test "a label is read in any case and form, with words after it or alone" {
  word = each("POINT", "Point", "step", "TIP", "Q", "q", "포인트")
  label = word + each(" 1.", " 02", "3:", "4)", "\u{A0}12", "1．")
  expect marker_of(label + each("", " 가볍습니다", " 5분 끓입니다")) == label
}

test "a label's words may touch its closing, or open with what only looks like a unit" {
  (label, words) = each(
    ("Q1.", "세척은요?"),
    ("Q1)", "3일 걸리나요?"),
    ("STEP 1", " : 준비"),
    ("STEP 1", " - 준비"),
    ("STEP 2", " 병을 흔듭니다"),
    ("STEP 2", " In a pan"),
    ("STEP 2", " 천으로 닦습니다"),
    ("POINT 3", " 세 가지 색상"),
    ("POINT 3", " V넥"),
    ("POINT 3", " 배송"),
    ("TIP 1", " 주의 사항"),
    ("POINT 3.", " 시간 절약"),
  )
  expect marker_of(label + words) == label
}

test "a figure, or another word, makes no label" {
  text = each(
    "포인트 1.5배",
    "포인트 1% 적립",
    "포인트 2배 적립",
    "포인트 2 배 적립",
    "포인트 1,000원",
    "포인트 1 원부터",
    "포인트 1 + 1",
    "포인트 1000 적립",
    "TIP 2 cm",
    "TIP 2 CM",
    "TIP 2 리터들이",
    "TIP 2 L",
    "TIP 2 ㎞",
    "TIP 2 x 3",
    "TIP 1:1",
    "STEP 1~2",
    "STEP 1-1",
    "STEP 1/3",
    "Q1은 제외",
    "STEPS 1",
    "POINT",
    "POINT A.",
    "PART 1.",
  )
  expect marker_of(text) == ""
}
