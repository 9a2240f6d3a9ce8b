// Recognizes the numbers that are facts about a product, so that none is taken for numbering. The
// lists of units are in units.stet.
import unicode
import ./phrases { starts_with_word }
import ./spacing

// A keycap is an emoji such as 1️⃣, which is a digit followed by these two characters.
const keycap = "\u{FE0F}\u{20E3}"

// Says whether a line opens with a figure that nothing closes, as in "1.5 kg", "-18℃" or "2-3개".
// Numbering is different in that it ends with a dot, a bracket or a keycap.
pub fn starts_with_measurement(text: Str) -> Bool {
  claim every end in 1..=text.size {
    if is_measurement_up_to(text, end) { result }
  }

  end = text.bytes.find_where(byte => not is_in_figure(byte)) else text.size
  if end == 0 or not text[end - 1].is_digit() { return false }
  rest = text.bytes[end..]
  not rest.starts_with(")") and not rest.starts_with(keycap)
}

fn is_in_figure(byte: u8) -> Bool { byte is '0'..='9' | '.' | ',' | '-' | '+' | '*' }

// This is what the claims mean by a measurement. The first `end` bytes are digits, signs and
// separators that finish on a digit. Anything may follow but a closing bracket or a keycap.
pub spec fn is_measurement_up_to(text: [u8], end: Int) -> Bool {
  if not (0 < end <= text.size) { return false }
  is_figure = every at in 0..end { text[at] is '0'..='9' | '.' | ',' | '-' | '+' | '*' }
  is_left_open = end == text.size
    or (text[end] is not '0'..='9' | '.' | ',' | '-' | '+' | '*' | ')'
      and not text[end..].starts_with("\u{FE0F}\u{20E3}"))
  is_figure and text[end - 1] is '0'..='9' and is_left_open
}

// A dash before a temperature may be its minus sign, even with a space, as in "- 18~20도에서".
pub fn starts_below_zero(text: Str) -> Bool {
  claim every end in 3..=text.size {
    if is_below_zero_up_to(text, end) { result }
  }

  signed = text.strip_prefix("-") else text.strip_prefix("–") else return false
  starts_with_temperature(spacing.trim_start(signed))
}

pub fn starts_with_temperature(text: Str) -> Bool {
  claim every end in 1..=text.size {
    if is_temperature_up_to(text, end) { result }
  }

  if not starts_with_any_digit(text) { return false }
  unit = text.trim_start_chars(ascii_set("0123456789"))
  starts_with_degrees(unit) or leads_to_degrees(unit)
}

// In a range, anything but a word may come before the degrees, as in "20 ~ +60℃".
fn leads_to_degrees(text: Str) -> Bool {
  var rest = text
  while not starts_with_degrees(rest) {
    rest = rest.trim_prefix("to")
    if unicode.is_letter(rest.next_char() else return false) { return false }
  }

  true
}

// "도어" is a door. Any other word that starts with "도" is given the benefit of the doubt.
fn starts_with_degrees(unit: Str) -> Bool {
  ["℃", "℉", "°", "º", "˚", "deg"].any(degrees => unit.starts_with(degrees))
    or (unit.starts_with("도") and not unit.starts_with("도어"))
    or ["C", "F"].any(scale => starts_with_word(unit, scale))
}

// This is what the claims mean by a temperature below zero. It's a dash, a space and digits up to
// `end`, and then degrees with anything at all after them.
pub spec fn is_below_zero_up_to(text: [u8], end: Int) -> Bool {
  text.starts_with("- ") and is_temperature_up_to(text[2..], end - 2)
}

pub spec fn is_temperature_up_to(text: [u8], end: Int) -> Bool {
  0 < end <= text.size
    and (every at in 0..end { text[at] is '0'..='9' })
    and ["℃", "℉", "°", "도"].any(degrees => text[end..].starts_with(degrees))
    and not text[end..].starts_with("도어")
}

// After "12.", the "25." of a Korean date looks like this.
pub fn starts_with_day(text: Str) -> Bool {
  rest = text.trim_start_chars(ascii_set("0123456789"))
  after_dot = rest.strip_prefix(".") else return false
  rest.size < text.size and not starts_with_digit(after_dot)
}

// After its area code, a telephone number looks like "123-4567".
pub fn starts_with_local_number(text: Str) -> Bool {
  (exchange, tail) = unicode.split_prefix_where(text, it => it.is_digit())
  var rest = tail
  separator = rest.next_char() else return false
  (subscriber, _) = unicode.split_prefix_where(rest, it => it.is_digit())
  exchange.size is 3 | 4
    and (separator is '-' | '–' | '.' or spacing.is_spacing(separator))
    and subscriber.size == 4
}

// Each of the last three takes in more than the one before. This one takes only 0 to 9.
pub fn starts_with_digit(text: Str) -> Bool { text.get(0) is some('0'..='9') }

// This takes the digits of any script, such as "３". "To check" goes by it, so "- .75" and "-
// ₩3,000" aren't listed as possible figures.
pub fn starts_with_any_digit(text: Str) -> Bool {
  starts_with_digit(text) or text.first_chars(1).char_list().any(unicode.is_digit)
}

// A figure may also open with a currency, a point or a fraction, as "₩3,000", ".5mm" and "½컵" do.
// "Make item" goes by this, so it's possible on "-.75" and "-₩3,000".
pub fn starts_with_figure(words: Str) -> Bool {
  (_, digits) = unicode.split_prefix_where(words, sign => {
    sign is '.' | '\\' or unicode.category(sign) == :currency_symbol
  })

  digits.first_chars(1).char_list().any(it => unicode.is_digit(it) or it is '¼'..='¾' | '⅐'..='⅞')
}
