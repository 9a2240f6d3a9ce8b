// Reads the word that a label such as "POINT 1." or "Q2)" has in front of its count.
import ./spacing { Spacing }

const words: List<Text> = ["point", "step", "tip", "q", "포인트"]

pub type Word = Text where words.has(it.lower_ascii())

// Both parts are as the seller wrote them.
pub data Label { word: Word, gap: Spacing }

pub fn Label.text(self) -> Text { @word + @gap }

// "POINT" and "Point" are the same word, and count together.
pub fn Label.name(self) -> Text { @word.lower_ascii() }

pub fn read(text: Str) -> Label? {
  name = try words.first_where(it => text.first_bytes(it.size).equals_no_case_ascii(it))
  word = try Word.of(text.first_bytes(name.size))
  rest = text.trim_prefix(word)
  Label { word, gap: try Spacing.of(rest.trim_suffix(spacing.trim_start(rest))) }
}
