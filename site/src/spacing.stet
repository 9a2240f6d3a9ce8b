// What counts as spacing, which is all that a line may lose besides its marker.
import unicode

pub type Spacing = Text where it.char_list().all(is_spacing)

// This is what the claims mean by a character that can be seen. It's any but Unicode's white space,
// the zero-width space and the byte order mark.
pub spec fn is_visible(code: Int) -> Bool {
  code is not 0x09..=0x0D | 0x20 | 0x85 | 0xA0 | 0x1680 | 0x2000..=0x200B | 0x2028 | 0x2029 | 0x202F
    | 0x205F | 0x3000 | 0xFEFF
}

pub spec fn visible(text: [u8]) -> List<Int> { utf8_chars(text).filter(is_visible) }

pub spec fn starts_visibly(text: [u8]) -> Bool {
  text.size > 0 and utf8_whole(text, 0) and is_visible(utf8_point(text, 0))
}

// Web editors fill their empty paragraphs with zero-width spaces.
pub fn is_spacing(character: Char) -> Bool {
  claim result == not is_visible(Int(character))

  character.is_space() or character is '\u{200B}' | '\u{FEFF}'
}

pub fn trim_start(text: Str) -> Str {
  claim text.ends_with(result) and visible(result) == visible(text)
  claim if starts_visibly(text) { result == text }
  claim if text.starts_with(" ") and starts_visibly(text.bytes[1..]) { result == text.bytes[1..] }

  var rest = text, trimmed = text
  while rest.next_char() is some(character) and is_spacing(character) { trimmed = rest }
  trimmed
}

fn trim_end(text: Str) -> Str {
  claim text.starts_with(result) and visible(result) == visible(text)

  var rest = text, trimmed = text
  while rest.next_back() is some(character) and is_spacing(character) {
    invariant rest == trimmed and text.starts_with(trimmed) and visible(trimmed) == visible(text)

    proof utf8_chars_cut(trimmed, rest.size)
    prove utf8_chars(trimmed.bytes[rest.size..]) == [Int(character)]
    trimmed = rest
  }

  trimmed
}

pub fn trim(text: Str) -> Str {
  // What's left is one unbroken piece of the text, and has everything in it that can be seen.
  claim text.contains(result) and visible(result) == visible(text)

  trim_end(trim_start(text))
}

// Returns the text up to its first spacing, and what comes after that spacing.
pub fn cut(text: Str) -> (Str, Str) {
  (word, rest) = unicode.split_prefix_where(text, character => not is_spacing(character))
  (word, trim_start(rest))
}
