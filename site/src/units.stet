// Lists the units, and says whether the words after a number make a figure of it.
//
// A new unit goes in one of the first five lists, whichever describes it. Those keep a bare number
// whole, as in "1.5 리터", and a run of amounts, as in "(1) 리터" and "(2) 리터". Add it to one of
// the two lists for closed numbers as well only if a single "(2)" or "2." should stay before it. A
// dot or a bracket speaks for numbering, so those lists are shorter.
import unicode
import ./measurements { starts_with_figure }
import ./phrases { starts_with_word }
import ./spacing

// These Korean measures are units whatever follows them, as in "리터들이".
const measures: List<Text> = [
  "리터", "밀리", "센티", "센치", "킬로", "키로", "그램", "그람", "미터", "인치", "온스", "와트",
  "퍼센트", "칼로리", "디옵터",
]

// These are units in any case, unless another Latin letter follows. Write them in small letters.
const latin_measures: List<Text> = list_words("""
  mm cm km ft yd inch inches meter meters mg mcg kg oz lb lbs gram grams ml cc liter liters litre
  litres cal kcal mah ma kw wh kwh hz khz mhz ghz kb mb gb tb db rpm ppm iu ea pcs percent degrees
  sec seconds min minutes hour hours day days week weeks month months year years
  """)

// These measures are units only as words of their own, since "V넥" is a neckline.
const letters: List<Text> = ["g", "l", "m", "v", "w"]

// These count, and are units only as words of their own, since "배송" is delivery.
const counters: List<Text> = list_words("""
  개 개입 개월 개월간 매 호 인분 인용 도 원 천원 만원 년 년간 월 주 주간 주일 일 일간 시간 분 분간
  초 초간 회 배 점 명 평
  """)

// These count things, but open a sentence as readily, as in "STEP 2 병을 흔듭니다".
const things: List<Text> = list_words("""
  장 팩 봉 봉지 병 캔 컵 잔 통 포 정 알 캡슐 스푼 큰술 작은술 세트 박스 마리 켤레 볼트 파운드
  천 만 박 시 인 세 톤 근 단 가지 종 프로 a t in cup cups pack packs set sets
  """)

// These can't begin an item's text, so a closed number stays before one even after a space, as in
// "(1) kg". Their case matters. They also count as measures after a bare number.
const symbols_after_closed: List<Text> = [
  "mm", "cm", "m", "km", "inch", "mg", "g", "kg", "oz", "lb", "ml", "mL", "cc", "kcal", "mAh", "%",
  "℃", "℉", "°", "㎜", "㎝", "㎏", "㎎", "㎖", "ℓ", "㎡",
]

// These are ordinary words too, so a closed number stays only when one touches it, as in "(3)개",
// or when no list is counting through it. Their case matters.
const words_after_closed: List<Text> = [
  "L", "W", "V", "개", "개입", "개월", "매", "장", "팩", "봉", "병", "캔", "호", "인분", "인용",
  "인치", "리터", "센티", "그램", "도", "원", "년", "일", "시간", "회", "세트", "박스", "GB", "TB",
]

// These only look like a unit and a particle, or a unit and a break.
const look_alikes: List<Text> = list_words("주의 정의 평가 원가 세로 인도 명도 점도 포도 통과 a/s")

fn list_words(text: Str) -> List<Text> { text.words().list().map(word => Text(word)) }

// Says whether what follows a closed number shows it to be a quantity, as in "(2) kg" or "(3)개".
pub fn starts_with_unit(rest: Str) -> Bool {
  starts_with_unit_symbol(spacing.trim_start(rest))
    or words_after_closed.any(unit => starts_with_word(rest, unit))
}

pub fn starts_with_unit_symbol(words: Str) -> Bool {
  symbols_after_closed.any(unit => starts_with_symbol(words, unit))
}

// A Korean particle may follow a symbol directly, as in "cm로".
fn starts_with_symbol(text: Str, symbol: Str) -> Bool {
  rest = text.strip_prefix(symbol) else return false
  symbol == "°" or rest.get(0) is not some('a'..='z' | 'A'..='Z')
}

// A measure is a unit that comes in fractions.
pub fn starts_with_measure(words: Str) -> Bool {
  lowered = words.lower_ascii()
  starts_with_unit_symbol(words)
    or words.first_chars(1).char_list().any(symbol => symbol is '㍱'..='㏟' | 'º' | '˚')
    or measures.any(unit => words.starts_with(unit))
    or latin_measures.any(unit => starts_with_symbol(lowered, unit))
    or letters.any(unit => starts_with_word(lowered, unit))
}

// Says whether the words are a unit, or tie the number to another as in "3 x 4 cm".
pub fn continues_a_figure(words: Str) -> Bool {
  unit = words.trim_prefix("(")
  starts_with_measure(unit) or starts_with_one_of(counters, unit) or starts_with_link(words)
}

// This also takes in the units that could as well be the first word of an item.
pub fn may_continue_a_figure(words: Str) -> Bool {
  claim if is_common_unit(words) { result }

  continues_a_figure(words)
    or starts_with_one_of(things, words)
    or letters.any(unit => starts_with_symbol(words.lower_ascii(), unit))
}

// Returns the unit that's all of the first word, in small letters. "In" and "Set" open sentences.
pub fn leading_unit(words: Str) -> Text? {
  if look_alikes.any(word => words.lower_ascii().starts_with(word)) { return none }
  (first, _) = unicode.split_prefix_where(words, it => it != ':' and not phrases.ends_a_word(it))
  unit = first.lower_ascii()
  is_capitalized = first != unit and first.bytes[1..] == unit.bytes[1..]
  is_known = unit.char_list() is ['㍱'..='㏟']
    or [measures, latin_measures, letters, counters].any(known => known.has(unit))
    or (things.has(unit) and not is_capitalized)
  if is_known { unit } else { none }
}

// This is what the claims mean by a unit. It's at the end of the line, or has a space after it.
pub spec fn is_common_unit(words: [u8]) -> Bool {
  ["mm", "cm", "m", "g", "kg", "ml", "%", "℃", "리터", "그램", "미터"].any(unit => {
    words == unit.bytes or words.starts_with(unit.bytes + " ".bytes)
  })
}

fn starts_with_one_of(units: [Text], words: Str) -> Bool {
  lowered = words.lower_ascii()
  units.any(unit => starts_with_word(lowered, unit))
    and not look_alikes.any(word => lowered.starts_with(word))
}

const links: List<Text> = ["~", "∼", "～", "-", "–", "+", "±", "×", "x", "X", "*", "/", "to"]

pub fn starts_with_link(words: Str) -> Bool {
  links.any(link => {
    words.strip_prefix(link) is some(rest)
      and starts_with_figure(spacing.trim_start(rest).trim_start_chars(ascii_set("(+-")))
  })
}

// Returns the first word, or all of a figure that has spaces in it, such as "5 ~ 10 cm".
pub fn first_word_or_figure(words: Str) -> Text {
  var taken = List<Text>(), rest = words
  loop {
    is_a_link = starts_with_link(rest)
    (word, after) = spacing.cut(rest)
    taken.push(word.trim_end_chars(ascii_set(",.:;!?")))
    ends_on_a_digit = word.char_list().last() is some(last) and unicode.is_digit(last)
    goes_on = if ends_on_a_digit { may_continue_a_figure(after) } else { is_a_link }
    if not goes_on { return taken.join(" ") }
    rest = after
  }
}
