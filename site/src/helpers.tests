import ./export
import ./numbering { Scheme }
import ./outline { Outline }

// Reads lines that have a bar between them.
pub fn outline_of(lines: Str) -> Outline { outline.read(lines.replace("|", "\n")) }

// Returns a digit for each line's depth.
pub fn depths(shape: Outline) -> Text { shape.lines.map(line => "{line.depth}").join("") }

pub fn words(shape: Outline) -> Text { shape.lines.map(line => Text(shape.words(line))).join(" ") }

// Returns the copied lines without their indents, and with a bar between them.
pub fn copied(shape: Outline, scheme: Scheme = :simple) -> Text {
  export.text(shape, scheme)
    .lines()
    .filter(line => line != "")
    .map(line => line.trim_start())
    .join("|")
}
