// Steps and readings that the tests of the rules share.
import ./checks { Problem }
import ./commands { Command }
import ./export
import ./lines { Line }
import ./losses
import ./numbering { Scheme }
import ./outline { Outline }
import ./revising
import ./wording

// Reads lines that have a bar between them.
pub fn outline_of(lines: Str) -> Outline { outline.read(lines.replace("|", "\n")) }

// Reads the lines, and then chooses "Make item" on some of them.
pub fn made(lines: Str, ids: [Size]) -> Outline {
  var shape = outline_of(lines)
  for id in ids { Command.make_item.apply(edit shape, id) }
  shape
}

// Makes the text these lines, as Edit text does. Either a bar or a line break may end each.
pub fn revised(before: Outline, lines: Str) -> Outline {
  revising.revise(before, lines.replace("|", "\n")).after
}

// Returns the warnings for the edit that leads from one outline to the other.
pub fn warnings(before: Outline, after: Outline) -> List<Text> {
  wording.edit_warnings(losses.find(revising.revise(before, after.reading.source)))
}

// Returns a digit for each line's depth.
pub fn depths(shape: Outline) -> Text { shape.lines.map(line => "{line.depth}").join("") }

pub fn words(shape: Outline) -> Text { shape.lines.map(line => Text(shape.words(line))).join(" ") }

pub fn words_where(shape: Outline, is_chosen: pure fn(Line) -> Bool) -> List<Text> {
  shape.lines.filter(line => is_chosen(line)).map(line => Text(shape.words(line)))
}

pub fn starred_words(shape: Outline) -> List<Text> { words_where(shape, line => line.is_essential) }

pub fn starred_ids(shape: Outline) -> List<Size> {
  shape.lines.filter(line => line.is_essential).map(line => line.id)
}

// Returns each entry of "To check", with its line's id.
pub fn problems(shape: Outline) -> List<(Int, Problem)> {
  checks.find(shape).map(finding => (Int(finding.id), finding.problem))
}

// Returns the copied lines without their indents, and with a bar between them.
pub fn copied(shape: Outline, scheme: Scheme = :simple) -> Text {
  export.text(shape, scheme)
    .lines()
    .filter(line => line != "")
    .map(line => line.trim_start())
    .join("|")
}

pub type Pick = Int where 0 <= it < 7

// Writes a drawn text, in which many lines are alike.
pub fn text_of(picks: [Pick]) -> Text {
  pool = ["1. a", "2. b", "① c", "② d", "- e", "text", ""]
  picks[..min(picks.size, 30)].map(pick => Text(pool[pick])).join("\n")
}
