// Breaks text into rows without asking the browser, so that a count of screens is the same on every
// editor's computer. A width is in thousandths of an em.
import unicode

pub const em = 1000

// These are Arial's widths, from the space to the tilde.
const ascii_widths: List<Int> = [
  278, 278, 355, 556, 556, 889, 667, 191, 333, 333, 389, 584, 278, 333, 278, 278, 556, 556, 556,
  556, 556, 556, 556, 556, 556, 556, 278, 278, 584, 584, 584, 556, 1015, 667, 667, 722, 722, 667,
  611, 778, 722, 278, 500, 667, 556, 833, 722, 778, 667, 778, 722, 667, 611, 722, 667, 944, 667,
  667, 611, 278, 278, 278, 469, 556, 333, 556, 556, 500, 556, 556, 278, 556, 556, 222, 222, 500,
  222, 833, 556, 556, 556, 556, 333, 500, 278, 556, 500, 722, 500, 500, 500, 334, 260, 334, 584,
]

// Korean letters and symbols such as ① are square, and an emoji is a little wider.
fn char_width(character: Char) -> Int {
  match Int(character) {
    32..=126 => ascii_widths[Int(character) - 32]
    0xAC00..=0xD7A3 => em
    0x1F000.. => 1250
    _ if unicode.char_width(character) == 0 => 0
    0..=0x24F => 667
    else => em
  }
}

pub fn width(text: Str) -> Int {
  var total = 0
  for character in text.chars { total += char_width(character) }
  total
}

// Breaks at spaces, and within a word only if it's wider than a whole row. There's always a row.
pub fn wrap(text: Str, room: Int) -> List<Text> {
  claim result.size >= 1

  var rows = List<Text>(), row = "", used = 0
  for word in text.words() {
    if not row.is_empty() and used + char_width(' ') + width(word) <= room {
      row.add(" ")
      used += char_width(' ')
    } else if not row.is_empty() {
      rows.push(replace(edit row, ""))
      used = 0
    }

    for character in word.chars {
      if not row.is_empty() and used + char_width(character) > room {
        rows.push(replace(edit row, ""))
        used = 0
      }

      row.push_char(character)
      used += char_width(character)
    }
  }

  rows.push(row)
  rows
}
