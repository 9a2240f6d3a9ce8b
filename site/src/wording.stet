// The sentences in which the page explains itself.
import unicode
import ./checks { Problem }
import ./items
import ./lines { Line }
import ./losses { Losses }
import ./outline { Outline }

const max_quote_width = 40

pub const kept_figure = "This is a figure and not numbering, so it stays in the text."

// The editor knows a line by its number in the text that she pasted.
pub fn line_name(current: Outline, id: Size) -> Text {
  "line {current.reading.entries[id].line_number}"
}

fn quote(text: Str) -> Text { "“{unicode.truncate(text, max_quote_width)}”" }

// Says why a line is at its depth.
pub fn reason(current: Outline, line: Line) -> Text {
  guess = current.guess(line)
  if line.is_pinned { return "You set this depth, so it stays fixed." }
  if line.depth != guess.depth {
    follows_a_correction = current.lines.any(other => other.is_pinned and other.id < line.id)
    if line.depth == line.base and not follows_a_correction {
      return "It has kept the level that it had before."
    }

    return "It moved along with a line that you corrected."
  }

  match guess.reason {
    :top => "Nothing above it has opened a list."
    :follows(id) => "It continues the count from {line_name(current, id)}."
    :matches(id) => "It's in the same style as {line_name(current, id)}."
    :opens_under(id) => "It starts a new list under {line_name(current, id)}."
    :restarts(id) => "It starts the count over after {line_name(current, id)}."
    :stands_beside(id) => "It ends the list on {line_name(current, id)}, and starts its own."
    :text_under(id) => "It has no marker, so it belongs to {line_name(current, id)}."
  }
}

// Says what "Make item" has done to a line, or would do. It's none where that isn't possible.
pub fn make_item(current: Outline, line: Line) -> Text? {
  if current.is_item(line) {
    return "You made this an item. “Make item” again takes that back."
  }

  if not items.is_possible(current, line) { return none }
  "“Make item” {item_effect(current, line)}."
}

pub fn item_effect(current: Outline, line: Line) -> Text {
  item = current.entry(line).as_item()
  marker = quote(item.marker?.text() else panic("an item has a marker"))
  if item.marker?.style() is some(:labeled(_)) {
    return "would renumber {marker}, and keep its word"
  }

  if item.words == current.words(line) {
    return "would take off {marker}, as now, and nothing more"
  }

  "would take off {marker}"
}

// Says what the cut does, where it now is.
pub fn cut_effect(current: Outline) -> Str {
  at = current.find_cut() else {
    return if current.has_cut(current.lines[0]) {
      "It has no effect while this line is first."
    } else {
      "It has no effect while this line is deeper than level 1."
    }
  }

  if current.lines[at..].any(line => line.is_essential) {
    "The rest is behind 더보기, apart from what's essential."
  } else {
    "The rest is behind 더보기."
  }
}

pub fn problem_title(problem: Problem) -> Text {
  match problem {
    :skipped(numbers, _) => "Skips {numbers}"
    :repeated(number) => "Repeats {number}"
    :goes_back(from, to) => "Goes back from {from} to {to}"
    :buried(number, _, _) => "Has {number} in its middle"
    :stranded => "Has no parent"
    :old_number(number) => "Keeps its {number}"
    :possible_figure(written) => "{quote(written)} may be a figure"
  }
}

pub fn problem_detail(current: Outline, problem: Problem) -> Text {
  match problem {
    :skipped(_, :unknown) => "The seller may have left something out."
    :skipped(_, :at_another_depth(id)) => "See {line_name(current, id)}, in another list."
    :skipped(_, :inside(id, _)) => "It's in the middle of {line_name(current, id)}."
    :repeated(_) | :goes_back(_, _) => "This may be the start of another list."
    :buried(_, _, _) => "That may be the list's next item."
    :stranded => "Its depth is fixed, but the level above has moved."
    :old_number(_) => "It's copied out as it is. Mend it in Edit text, or choose “Keep marker”."
    :possible_figure(_) => "If its marker is the front of a figure, choose “Keep marker”."
  }
}

// Says what an edit of the text may have cost the editor.
pub fn edit_warnings(found: Losses) -> List<Text> {
  [
    exposure(found.exposed),
    doubt(found.doubtful),
    loss(found.dropped),
    missing_stars(found.unstarred),
  ].filter_map(it => it)
}

fn exposure(exposed: [Text]) -> Text? {
  first = quote(try exposed.first())
  others = (exposed.size - 1).with_noun("other line", "other lines")
  if exposed.size == 1 {
    "{first} is no longer in an essential section. Star it, or choose Undo."
  } else {
    "{first} and {others} are no longer in an essential section. Star them, or choose Undo."
  }
}

fn doubt(starred: [Text]) -> Text? {
  first = quote(try starred.first())
  others = (starred.size - 1).with_noun("other line", "other lines")
  if starred.size == 1 {
    "A star may have moved to another section. Check that it belongs on {first}."
  } else {
    "Stars may have moved to other sections. Check that they belong on {first} and {others}."
  }
}

fn loss(dropped: [Text]) -> Text? {
  first = quote(try dropped.first())
  others = (dropped.size - 1).with_noun("other line", "other lines")
  if dropped.size == 1 {
    "A star or a fixed depth was lost with {first}. Undo brings it back."
  } else {
    "Stars or fixed depths were lost with {first} and {others}. Undo brings them back."
  }
}

fn missing_stars(unstarred: [Text]) -> Text? {
  if unstarred.is_empty() { return none }
  quotes = unstarred.map(title => quote(title)).join(", ")
  if unstarred.size == 1 {
    "A starred line was changed, and the new line beside it has no star: {quotes}. "
      + "Star it too if it's essential."
  } else {
    "These new lines have no star, and are beside a starred line that was changed: {quotes}. "
      + "Star any that are essential."
  }
}
