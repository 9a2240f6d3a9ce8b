// Reads the openings that only the editor can tell are markers, such as the dash of "-500ml".
import unicode
import ./markers { Frame, Marker, Number }
import ./measurements
import ./phrases
import ./spacing
import ./units

// Returns what "Make item" would take as the marker of a line in which the page left it, or none if
// the command isn't possible there.
pub fn read(text: Str) -> Marker? {
  claim if result is some(marker) { text.starts_with(marker.text()) }

  // A number never comes off a unit that touches it, as in "2-3일". A bare one doesn't even if
  // there's a space between, as in "1.5 리터".
  claim if result is some(:number(number)) and number.label is none {
    not spacing.starts_visibly(text.bytes[number.text().size..])
  }

  claim if result is some(:number(number))
      and number.numerals == :digits
      and number.frame == :bare {
    not units.is_common_unit(spacing.trim_start(text.trim_prefix(number.text())))
  }

  marker = try propose(text)
  rest = try text.strip_prefix(marker.text())
  words = spacing.trim_start(rest)
  is_possible = match marker {
    :bullet(symbol, _) if markers.is_letter(symbol) and markers.read(text) is not none => true
    :bullet(_, _) => {
      is_ornament = words.ends_with(marker.text()) or phrases.starts_with_choices(text)
      measurements.starts_with_figure(words) and not is_ornament
    }
    :number(number) if could_be_a_figure(number, words) => false
    :number(number) if number.label is not none => markers.read(text) is not none
    :number(_) => 0 < words.size < rest.size
  }

  if is_possible { marker } else { none }
}

fn propose(text: Str) -> Marker? {
  (first, _) = spacing.cut(text)
  for frame in Frame.all {
    count = first.strip_prefix(frame.opening)?.strip_suffix(frame.closing) else continue
    number = markers.read_digits(count, frame) else continue
    if number.text() == first { return :number(number) }
  }

  markers.propose(text)
}

// A dot or a bracket that only closes a number speaks for it, so it takes more to doubt that one.
fn could_be_a_figure(number: Number, words: Str) -> Bool {
  if number.numerals is not :digits | :keycaps { return false }
  if number.frame == :bare or not number.frame.opening.is_empty() {
    return units.may_continue_a_figure(words) or could_be_a_whole_part(number, words)
  }

  units.starts_with_unit_symbol(words) or could_be_a_split_measure(number, words)
}

// "1 1/2컵" and "1 000원" are single figures.
fn could_be_a_whole_part(number: Number, words: Str) -> Bool {
  number.text() == "{number.value}" and measurements.starts_with_figure(words)
}

// "1. 5L" may be 1.5 L with a stray space. Nobody means 7.3 days by "7. 3일", or 7.5 ml by
// "7. 500ml". This refuses the editor outright, so it's narrower than sequences.could_be_a_decimal.
fn could_be_a_split_measure(number: Number, words: Str) -> Bool {
  (fraction, rest) = unicode.split_prefix_where(words, unicode.is_digit)
  number.label is none
    and number.frame is :dot | :wide_dot
    and 1 <= fraction.char_count() <= 2
    and units.starts_with_measure(spacing.trim_start(rest))
}
