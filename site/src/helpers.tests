import ./outline { Outline }

// Reads lines that have a bar between them.
pub fn outline_of(lines: Str) -> Outline { outline.read(lines.replace("|", "\n")) }

// Returns a digit for each line's depth.
pub fn depths(shape: Outline) -> Text { shape.lines.map(line => "{line.depth}").join("") }

pub fn words(shape: Outline) -> Text { shape.lines.map(line => Text(shape.words(line))).join(" ") }
