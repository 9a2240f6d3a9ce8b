// The sentences in which the page explains itself.
import ./lines { Line }
import ./outline { Outline }

// The editor knows a line by its number in the text that she pasted.
pub fn line_name(current: Outline, id: Size) -> Text {
  "line {current.reading.entries[id].line_number}"
}

// Says why a line is at its depth.
pub fn reason(current: Outline, line: Line) -> Text {
  guess = current.guess(line)
  if line.is_pinned { return "You set this depth, so it stays fixed." }
  if line.depth != guess.depth { return "It moved along with a line that you corrected." }
  match guess.reason {
    :top => "Nothing above it has opened a list."
    :follows(id) => "It continues the count from {line_name(current, id)}."
    :matches(id) => "It's in the same style as {line_name(current, id)}."
    :opens_under(id) => "It starts a new list under {line_name(current, id)}."
    :restarts(id) => "It starts the count over after {line_name(current, id)}."
    :stands_beside(id) => "It ends the list on {line_name(current, id)}, and starts its own."
    :text_under(id) => "It has no marker, so it belongs to {line_name(current, id)}."
  }
}
