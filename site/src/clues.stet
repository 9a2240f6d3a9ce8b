// Gathers what the text says about each line's place, for nesting.stet to weigh.
import unicode
import ./entries { Entry }
import ./markers { Style }

// A line that's wider than this, in Latin letters, reads as a sentence and not as a title.
const max_title_width = 36

// Sellers frame a heading in one of these, or between two of the same ornament.
const brackets: List<(Text, Text)> = [
  ("[", "]"), ("【", "】"), ("<", ">"), ("〈", "〉"), ("《", "》"), ("「", "」"), ("▶", "◀"),
]

// `next_alike` is the position of the next line in the same style.
pub data Clue {
  style: Style,
  value: Int?,
  indent: Int,
  is_set_apart: Bool,
  reads_as_title: Bool,
  next_alike: Size? = none,
}

pub fn gather(entries: [Entry]) -> List<Clue> {
  claim result.size == entries.size

  // Where nearly every line follows a blank one, that sets none of them apart.
  is_double_spaced = entries.size > 3 and entries.all(entry => entry.follows_blank)
    or entries.size > 10 and entries.count(entry => entry.follows_blank) * 10 > entries.size * 8
  var clues = entries.map(entry => Clue {
    style: style_of(entry),
    value: entry.value(),
    indent: entry.indent,
    is_set_apart: entry.follows_blank and not is_double_spaced,
    reads_as_title: reads_as_title(entry.words),
  })

  mark_bare_headings(edit clues)
  link_alike(edit clues)
  clues
}

fn style_of(entry: Entry) -> Style {
  if entry.marker is some(marker) { return marker.style() }
  opening = frame_of(entry.text) else return :plain
  :heading(opening)
}

fn frame_of(text: Str) -> Text? {
  if not reads_as_title(text) or not text.char_list().any(unicode.is_letter) { return none }
  for (opening, closing) in brackets {
    if text.starts_with(opening) and text.ends_with(closing) { return opening }
  }

  first = text.first_chars(1)
  is_ornament = first.char_list().all(unicode.is_punctuation_or_symbol) and first is not "\"" | "'"
  if is_ornament and text.trim_suffix("\u{FE0F}").ends_with(first) { first } else { none }
}

fn reads_as_title(words: Str) -> Bool {
  unicode.display_width(words) <= max_title_width and not words.ends_with(".")
}

// A short line between a blank line and the start of a list is a heading, if the seller has done
// that more than once. A single one is more often the product's name.
fn mark_bare_headings(edit clues: [Clue]) {
  var found = List<Int>()
  for at in 1..clues.size {
    (line, next) = (clues[at - 1], clues[at])
    starts_a_list = not next.is_set_apart and (next.value == some(1) or next.style is :bullet(_))
    if line.style == :plain and line.is_set_apart and line.reads_as_title and starts_a_list {
      found.push(at - 1)
    }
  }

  if found.size < 2 { return }
  for at in found { clues[at].style = :heading("") }
}

fn link_alike(edit clues: [Clue]) {
  var upcoming = Map<Style, Size>()
  for at in reverse 0..clues.size {
    clues[at].next_alike = upcoming.get(clues[at].style)
    upcoming[clues[at].style] = at
  }
}
