fn opening_of(text: Str) -> Text { read(text).map(marker => marker.text()) else "" }

test "a bullet can come off before a figure, or if it's a letter that's alone" {
  (bullet, words) = each(
    ("-", "500ml"),
    ("-", "18℃ 보냉 가방"),
    ("-", " 30도"),
    ("–", "１８cm"),
    ("-", "₩3,000 할인"),
    ("-", "½컵"),
    ("-", ".5mm 심"),
    ("★", " 5개 구성"),
    ("ㄴ", " 본체"),
    ("ㄴ", "500ml"),
    ("*", "7일"),
  )
  expect opening_of(bullet + words) == bullet
}

test "a number can come off if it has a space after it" {
  number = each(
    "7.",
    "１.",
    "１２．",
    "（１）",
    "1-1",
    "01-01",
    "2.1",
    "3.1.",
    "2.1.3",
    "0.",
    "01",
    "3",
    "7:",
    "(95)",
    "A.",
    "다.",
    "ⓒ",
  )
  expect opening_of(
    number + each(" ", "\u{3000}") + each("배송", "주의 사항", "세로 길이", "평가", "A/S 안내")
  ) == number
  expect opening_of(number + "배송") == ""
}

test "a closed number can come off before a thing, or a figure that it can't be part of" {
  expect opening_of(
    "7. " + each("세트 구성", "3일 배송", "500ml 물통", "1.5kg", "-18℃", "L 사이즈")
  ) == "7."
  expect opening_of("1-1 500ml 물통") == "1-1"
}

test "a label can be taken as one, whatever its count" {
  label = each("TIP 1", "Q10", "Step 00", "포인트 7:", "POINT １.")
  expect opening_of(label + each("", " 흔들어 드세요")) == label
}

test "nothing else can come off" {
  text = each(
    "면 100%",
    "★☆☆☆☆ 별로",
    "★ 1+1 ★",
    "■ 1단 □ 2단",
    "ㄴ 자형 소파",
    "ㄴ브랜드",
    "*표시는 필수",
    "->다음",
    "-----",
    "+2cm",
    "①번을 고르세요",
    "7.#태그",
    "2027 신상품",
    "1,200 할인",
    "1-1",
    "7.",
    "Q1은 제외",
    "",
  )
  expect opening_of(text) == ""
}

test "no digit comes off a figure with a unit" {
  text = each(
    "1.5 리터",
    "2-3일",
    "3.3년",
    "2.5 kg 이하",
    "1. 5L 생수",
    "2. 00 디옵터",
    "10. kg",
    "(500) ml",
    "(2) 리터",
    "3️⃣ 개",
    "30 x 40 cm",
    "(3) x (4) cm",
    "1.5 ~ 2 kg",
    "10 - 20cm",
    "1 1/2컵",
    "1.5 (kg)",
    "1.5 L생수",
    "1.5 KG이하",
    "2.1 A 충전",
    "TIP 2 cm",
    "TIP 2 팩",
    "포인트 1.5배",
  )
  expect opening_of(text) == ""
}

test "however a bare figure is written, it's whole if it has a unit" (first: u8, second: u8) {
  figure = each("{first}", "{first}.{second}", "{first}-{second}", "１.５")
  units =
    "kg Kg g ml L ℓ ㎞ % ℃ GHz days 리터 리터짜리 미터 개 개를 일 년 주 분 배 평 인분 세트 컵 만원"
  for unit in units.words() {
    for gap in ["", " ", "\u{A0}"] {
      for tail in ["", " 이하"] { expect opening_of("{figure}{gap}{unit}{tail}") == "" }
    }
  }
}

test "any text can be read" (text: Text) { expect text.starts_with(opening_of(text)) }

test "every unit that the page's own reading knows keeps a bare figure whole" {
  units = """
    mm cm m km inch mg g kg oz lb ml mL cc kcal mAh % ℃ ℉ ° ㎜ ㎝ ㎏ ㎎ ㎖ ℓ ㎡ L W V 개 개입 개월 매 장
    팩 봉 병 캔 호 인분 인용 인치 리터 센티 그램 도 원 년 일 시간 회 세트 박스 GB TB
    """
  expect opening_of("1.5 {each(units.words().list())} 이하") == ""
}
