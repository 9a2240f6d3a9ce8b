// Reads the bullet or number at the start of a line. A Marker can hold only a known bullet or a
// count, so there's no room in one for a word, apart from a label's.
import unicode
import ./labeling { Label }
import ./measurements
import ./numerals { Numerals, read_numeral }
import ./phrases
import ./spacing
import ./units

const bullets = "-–*•·ㆍ∙◦‣▪▫■□▣●○◎◉◆◇◈★☆✦✧✱※▶▷►▸☞→⇒➡➤✓✔✅☑♥♡♣♠❤⭐📌👉🔹🔸└ㄴㅇ"

// Sellers also use these to show a shape.
const pictures = "ㄴㅇ★☆⭐♥♡❤♣♠"

// A frame that isn't enough by itself needs an enclosed numeral, a label or the editor's word.
pub table Frame | opening: Str | closing: Str | is_enough: Bool {
  parentheses   | "("          | ")"          | true
  wide          | "（"         | "）"         | true
  square        | "["          | "]"          | true
  angle         | "<"          | ">"          | true
  bracket       | ""           | ")"          | true
  dot           | ""           | "."          | true
  colon         | ""           | ":"          | false
  wide_bracket  | ""           | "）"         | false
  wide_dot      | ""           | "．"         | false
  wide_colon    | ""           | "："         | false
  bare          | ""           | ""           | false
}

pub type Bullet = Char where bullets.char_list().has(it)

// In "2-01)", `parents` is [2], `value` is 1 and `width` is 2.
pub data Number {
  numerals: Numerals,
  frame: Frame,
  value: Int,
  width: Int = 1,
  parents: List<Int> = [],
  parent_width: Int = 1,
  is_hyphenated: Bool = false,
  is_wide: Bool = false,
  label: Label? = none,
}

// This asks for the plain or the emoji form of the character before it, or gives it a skin tone.
pub type Variation = Char where it is '\u{FE0E}' | '\u{FE0F}' | '\u{1F3FB}'..='\u{1F3FF}'

pub type Marker = bullet(symbol: Bullet, variation: Variation?) | number(Number)

// These bullets are also letters, so it takes more to believe in one.
pub fn is_letter(symbol: Char) -> Bool { symbol is 'ㄴ' | 'ㅇ' }

pub fn Number.text(self) -> Text {
  joiner = if @is_hyphenated { "-" } else { "." }
  parents = @parents.map(parent => "{parent.zero_pad(@parent_width)}{joiner}").join("")
  symbol = @numerals.symbol(@value) else "{@value}"
  count = parents + symbol.pad_start(@width, fill: '0')
  front = @label?.text() else ""
  "{front}{@frame.opening}{if @is_wide { widen(count) } else { count }}{@frame.closing}"
}

// Sellers write a size, an amount or an area code just as they do "(26)" or "26)".
pub fn Number.has_round_brackets(self) -> Bool {
  @numerals == :digits and @frame is :parentheses | :bracket and @parents == [] and @label is none
}

// Seoul's is 02, and the others have three digits, as 031 and 010 do.
fn Number.could_be_an_area_code(self) -> Bool {
  @has_round_brackets() and (@width, @value) is (2, 2) | (3, 10..)
}

fn widen(count: Str) -> Text {
  var wide = Text(count)
  for digit, symbol in "０１２３４５６７８９".char_list() {
    wide = wide.replace("{digit}", "{symbol}")
  }

  wide
}

pub fn Marker.text(self) -> Text {
  match self {
    :bullet(symbol, some(variation)) => "{symbol}{variation}"
    :bullet(symbol, none) => "{symbol}"
    :number(number) => number.text()
  }
}

// Returns the marker that a line could begin with. Whether it does also depends on the lines around
// it, which sequences.stet looks at.
pub fn read(text: Str) -> Marker? {
  claim if result is some(marker) { text.starts_with(marker.text()) }
  claim every end in 1..=text.size {
    if measurements.is_measurement_up_to(text, end) { result is none }
  }

  claim every end in 1..=text.size {
    if measurements.is_below_zero_up_to(text, end) { result is none }
  }

  claim if phrases.is_star_rating(text) { result is none }

  if measurements.starts_with_measurement(text) { return none }
  if measurements.starts_below_zero(text) or phrases.starts_with_rating(text) { return none }
  if phrases.starts_with_choices(text) { return none }
  marker = try propose(text)
  rest = try text.strip_prefix(marker.text())
  end = text.size - rest.size
  if unicode.grapheme_start(text, end) != end { return none }
  if belongs_to_the_text(marker, rest) { return none }
  marker
}

pub fn propose(text: Str) -> Marker? {
  if propose_labeled(text) is some(number) { return :number(number) }
  if propose_enclosed(text) is some(number) { return :number(number) }
  if propose_framed(text) is some(number) { return :number(number) }
  var rest = text
  symbol = try Bullet.of(try rest.next_char())
  :bullet(symbol, if rest.next_char() is some(next) { Variation.of(next) } else { none })
}

fn propose_labeled(text: Str) -> Number? {
  label = try labeling.read(text)
  (count, rest) = unicode.split_prefix_where(text.trim_prefix(label.text()), unicode.is_digit)
  frame = try Frame.all.first_where(it => it.opening.is_empty() and rest.starts_with(it.closing))
  Number { ..(try read_digits(count, frame)), label }
}

// Reads a count that something else vouches for, so it may be wide, padded or 0, as in "０１-0".
pub fn read_digits(count: Str, frame: Frame) -> Number? {
  narrow = unicode.nfkc(count)
  parts = narrow.split_in(ascii_set(".-"))
  var values = List<Int>()
  for part in parts {
    if part.size > 3 { return none }
    values.push(Int(try part.parse_digits(10)))
  }

  Number {
    numerals: :digits,
    frame,
    value: try values.pop(),
    width: width_of(try parts.last()),
    parents: values,
    parent_width: if parts.size > 1 { width_of(parts[0]) } else { 1 },
    is_hyphenated: narrow.has('-'),
    is_wide: narrow != count,
  }
}

fn propose_enclosed(text: Str) -> Number? {
  // A keycap is three characters long, and the other numerals are one.
  for length in [3, 1] {
    (numerals, value) = read_numeral(text.first_chars(length)) else continue
    if numerals.is_enclosed { return Number { numerals, frame: :bare, value } }
  }

  none
}

fn propose_framed(text: Str) -> Number? {
  for frame in Frame.all {
    if not frame.is_enough { continue }
    inside = text.first_chars(12).strip_prefix(frame.opening) else continue
    count = count_before(inside, frame) else continue
    if read_count(count, frame) is some(number) { return number }
  }

  none
}

// A count such as the "2.1" of "2.1." has dots of its own.
fn count_before(text: Str, frame: Frame) -> Str? {
  figure = text[..text.size - text.trim_start_chars(ascii_set("0123456789.-")).size]
  if frame == :dot and figure.ends_with(".") { return figure.trim_suffix(".") }
  (count, some(_)) = text.cut_text(frame.closing) else return none
  count
}

fn read_count(count: Str, frame: Frame) -> Number? {
  var parts = count.split_in(ascii_set(".-"))
  symbol = try parts.pop()
  (numerals, value) = try read_numeral(symbol)
  if numerals.is_enclosed { return none }

  var parents = List<Int>()
  for part in parts {
    some((:digits, parent)) = read_numeral(part) else return none
    parents.push(parent)
  }

  // "(1.5)" and "(2-3)" are figures in brackets.
  if not parents.is_empty() and (numerals != :digits or frame is not :dot | :bracket) {
    return none
  }

  Number { numerals, frame, value, width: width_of(symbol), parents, is_hyphenated: count.has('-') }
}

fn width_of(symbol: Str) -> Int {
  if symbol.starts_with("0") { symbol.size } else { 1 }
}

// When in doubt this says yes, since a marker that's left in does far less harm than a lost word.
fn belongs_to_the_text(marker: Marker, rest: Str) -> Bool {
  words = spacing.trim(rest)
  is_touching = rest.starts_with(words)
  if marker is :number(number) and number.label is not none {
    return not words.is_empty() and runs_on_from_a_label(number.frame, words, is_touching)
  }

  if words.is_empty() { return true }
  if phrases.starts_with_joiner(words) or (is_touching and runs_into(marker, words)) { return true }
  match marker {
    :bullet(symbol, _) => {
      // A row of them is a rule, and a pair of them is a frame round a heading.
      is_ornament = words.starts_with("{symbol}") or words.ends_with(marker.text())
      is_ornament
        or (is_touching and is_letter(symbol))
        or (pictures.contains("{symbol}") and phrases.starts_with_shape(words))
        or (is_touching and phrases.is_explained(words))
    }
    :number(number) => {
      is_a_letter =
        number.numerals.is_latin() or (number.numerals == :jamo and number.frame != :dot)
      is_dotted_digit = number.numerals == :digits and number.frame == :dot
      (number.numerals is :digits | :keycaps and units.starts_with_unit(rest))
        or (is_dotted_digit and measurements.starts_with_day(words))
        or (number.could_be_an_area_code() and measurements.starts_with_local_number(words))
        or (is_a_letter and is_touching and phrases.starts_with_shape(words))
        or (number.frame != :dot and phrases.is_a_mention(rest))
        or (number.numerals.is_latin() and number.frame == :dot and is_touching)
    }
  }
}

// "포인트 2배" and "TIP 2 cm" are figures, and so are "포인트 1.5" and "Q1:1".
fn runs_on_from_a_label(frame: Frame, words: Str, is_touching: Bool) -> Bool {
  if frame == :bare { return is_touching or units.continues_a_figure(words) }
  if not is_touching or phrases.can_open_an_item(words) { return false }
  frame is not :bracket | :wide_bracket or not measurements.starts_with_digit(words)
}

// Only a word or a figure may touch a marker, and a figure can't touch what could be its own start.
fn runs_into(marker: Marker, words: Str) -> Bool {
  if not measurements.starts_with_digit(words) { return not phrases.can_open_an_item(words) }
  match marker {
    :bullet(symbol, _) => symbol is '-' | '–'
    :number(number) => (number.numerals, number.frame) is (:digits, :dot) | (:keycaps, _)
  }
}

// The markers of one list share a style, and differ only in their count.
pub type Style =
  | plain
  | heading(opening: Text)
  | bullet(Char)
  | counted(Numerals, Frame, tiers: Int)
  | labeled(name: Text)

pub fn Marker.style(self) -> Style {
  match self {
    :bullet(symbol, _) => :bullet(symbol)
    :number(number) if number.label is some(label) => :labeled(label.name())
    :number(number) => {
      // A seller who numbers "1.1." often leaves the last dot off.
      frame: Frame = if number.frame == :bare and number.parents != [] {
        :dot
      } else {
        number.frame
      }

      :counted(number.numerals, frame, number.parents.size + 1)
    }
  }
}
