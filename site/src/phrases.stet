// Recognizes the symbols and letters that look like markers, but are part of what the seller says.
import unicode
import ./spacing

const particles: List<Text> = [
  "", "이", "가", "은", "는", "을", "를", "의", "에", "에서", "로", "으로", "과", "와", "만", "도",
  "씩", "당", "부터", "까지", "짜리", "입니다",
]

const shape_words: List<Text> = ["자", "형", "형태", "타입", "표시"]

// These show a shape even where a seller runs the next word on, as in "자형소파".
const shape_openings: List<Text> = ["자형", "字", "모양", "무늬"]

// A Korean particle is written as part of the word before it, as in "개를".
pub fn starts_with_word(text: Str, word: Str) -> Bool {
  after = text.strip_prefix(word) else return false
  particles.any(particle => after.strip_prefix(particle) is some(rest) and is_a_break(rest))
}

fn is_a_break(text: Str) -> Bool {
  var rest = text
  ends_a_word(rest.next_char() else return true)
}

pub fn ends_a_word(next: Char) -> Bool {
  spacing.is_spacing(next) or next is ',' | '.' | '/' | '(' | ')' | '~'
}

// An item opens with a letter, a picture, a bracket or a quotation mark.
pub fn can_open_an_item(text: Str) -> Bool {
  var rest = text
  first = rest.next_char() else return false
  unicode.is_letter(first)
    or first is '"' | '\'' | '<' | '※'
    or unicode.category(first) is :other_symbol | :open_punctuation | :initial_punctuation
}

// These tie what's before them to what's after, as in "(3) x (4)" or "○ : 가능".
pub fn starts_with_joiner(text: Str) -> Bool {
  ["~ ", "∼ ", "～ ", "+ ", "× ", "x ", ": ", "= "].any(joiner => text.starts_with(joiner))
}

type Scale = stars | circles | squares | diamonds | hearts | triangles

fn scale_of(symbol: Char) -> Scale? {
  match symbol {
    '★' | '☆' | '⭐' | '✦' | '✧' | '✩' | '✮' => :stars
    '●' | '○' | '◐' | '◑' | '◎' | '◉' => :circles
    '■' | '□' | '▣' | '▪' | '▫' | '☐' | '☑' | '☒' | '⬜' | '✅' | '✓' | '✔' => :squares
    '◆' | '◇' | '◈' => :diamonds
    '♥' | '♡' | '❤' | '🤍' | '🖤' => :hearts
    '▶' | '▷' => :triangles
    else => none
  }
}

// Says whether a line opens with a rating or a gauge, as in "★☆☆☆☆", "● ○ ○" or "★ 4.5점".
pub fn starts_with_rating(text: Str) -> Bool {
  claim if is_star_rating(text) { result }

  var rest = text
  scale = scale_of(rest.next_char() else return false) else return false
  if scale == :stars and starts_with_score(rest) { return true }
  rest = rest.trim_prefix("\u{FE0F}")
  var next = rest.next_char()
  while next is some(character) and spacing.is_spacing(character) { next = rest.next_char() }
  next is some(symbol) and scale_of(symbol) == some(scale)
}

// Says whether a line is a row of boxes to tick, as in "■ 얇음 □ 보통".
pub fn starts_with_choices(text: Str) -> Bool {
  var rest = text
  scale = scale_of(rest.next_char() else return false) else return false
  scale is :circles | :squares | :diamonds
    and rest.char_list().any(symbol => scale_of(symbol) == some(scale))
}

// This is what the claims mean by a rating: at least two stars, each of them full or empty.
pub spec fn is_star_rating(text: [u8]) -> Bool {
  ["★★", "★☆", "☆★", "☆☆"].any(stars => text.starts_with(stars))
}

fn starts_with_score(after_star: Str) -> Bool {
  text = spacing.trim_start(after_star.trim_prefix("\u{FE0F}"))
  rest = text.trim_start_chars(ascii_set("0123456789."))
  is_a_score = text.first_bytes(text.size - rest.size).to_float() is some(score) and score <= 5.0
  is_a_score
    and (rest.is_empty()
      or ["/5", "(", " ("].any(sign => rest.starts_with(sign))
      or ["점", "개"].any(unit => starts_with_word(rest, unit)))
}

// Says whether the symbol before these words is their subject, as in "ㄴ 자형" or "♥ 모양".
pub fn starts_with_shape(words: Str) -> Bool {
  shape_words.any(it => starts_with_word(words, it))
    or shape_openings.any(it => words.starts_with(it))
}

// Says whether the symbol that touches these words is being explained, as in "*표시" or "★는".
pub fn is_explained(words: Str) -> Bool {
  starts_with_word(words, "표시")
    or ["은", "는", "을", "를", "의"].any(
      it => words.strip_prefix(it) is some(rest) and is_a_break(rest)
    )
}

// Says whether what follows a number shows that it's being talked about, as in "①번을" or "①~③".
pub fn is_a_mention(rest: Str) -> Bool {
  starts_with_word(rest, "번")
    or rest.get(0) is some('~' | ',')
    or (not is_a_break(rest) and starts_with_word(rest, ""))
}

// Text that was wrapped between letters can leave a sentence's last "다." at the start of a line.
pub fn finishes_a_verb(above: Str, text: Str) -> Bool {
  claim if is_cut_sentence(above, text) { result }

  if not text.starts_with("다") { return false }
  var stem = above.trim_suffix("니")
  is_polite = stem.size < above.size
  last = stem.next_back() else return false
  if is_polite { return final_consonant(last) == some(final_bieup) }
  final_consonant(last) == some(final_double_siot) or last is '없' | '않' | '된' | '는'
}

// This is what the claims mean by a sentence that was cut before its last letter.
pub spec fn is_cut_sentence(above: [u8], text: [u8]) -> Bool {
  text.starts_with("다") and ["습니", "합니", "됩니", "입니", "립니"].any(it => above.ends_with(it))
}

// A line that ends on a Korean letter may end in the middle of a word.
pub fn may_run_on(text: Str) -> Bool {
  var rest = text
  rest.next_back() is some(last) and final_consonant(last) is not none
}

// Unicode numbers the 28 ways in which a Korean syllable can end. These are ㅂ and ㅆ.
const final_bieup = 17
const final_double_siot = 20

fn final_consonant(letter: Char) -> Int? {
  if letter is '가'..='힣' { (Int(letter) - Int('가')) % 28 } else { none }
}
