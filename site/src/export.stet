// Writes the finished description, as plain text or as HTML that folds.
import markup
import ./folding
import ./numbering { Scheme }
import ./outline { Outline }

// `lead` is all that comes before the seller's words: any blank line, the indent and the new
// marker.
pub data Row { lead: Text, words: Text }

pub fn rows(current: Outline, scheme: Scheme) -> List<Row> {
  claim result.size == current.lines.size
  claim every at, line in current.lines { result[at].words == current.words(line) }

  labels = numbering.labels(current, scheme)
  List.filled_by(current.lines.size, at => {
    line = current.lines[at]
    blank = if at > 0 and line.depth == 0 and not labels[at].is_empty() { "\n" } else { "" }
    Row {
      lead: blank + "  ".repeat(line.depth) + with_space(labels[at]),
      words: current.words(line),
    }
  })
}

fn with_space(label: Str) -> Text {
  if label.is_empty() { "" } else { "{label} " }
}

// Plain text can't fold, so it has every line.
pub fn text(current: Outline, scheme: Scheme) -> Text {
  claim result.bytes
    == rows(current, scheme).flat_map(row => row.lead.bytes + row.words.bytes + "\n".bytes)

  var written = ""
  for row in rows(current, scheme) { written.add("{row.lead}{row.words}\n") }
  written
}

// Each run of hidden lines is tucked into a <details> under the shown line before it. So an
// essential line is never inside a closed one, and opening them all gives the lines in order.
pub fn html(current: Outline, scheme: Scheme) -> Text {
  labels = numbering.labels(current, scheme)
  shown = folding.find_shown(current.lines)
  var written = ""
  for at in 0..shown.size {
    if not shown[at] { continue }
    tucked = List.filled_by(folding.count_tucked(shown, at), offset => at + 1 + offset)
    written.add(block(current, labels, at, tucked).text() + "\n")
  }

  written
}

fn block(current: Outline, labels: [Text], at: Size, tucked: [Int]) -> Html {
  if tucked.is_empty() { return paragraph(current, labels, at) }
  depth = current.lines[at].depth
  head = content(current, labels, at)
  hidden = tucked.map(inside => paragraph(current, labels, inside))
  "<details><summary style='margin-left:{depth}em'>{head}</summary>{hidden}</details>"
}

fn paragraph(current: Outline, labels: [Text], at: Size) -> Html {
  "<div style='margin-left:{current.lines[at].depth}em'>{content(current, labels, at)}</div>"
}

fn content(current: Outline, labels: [Text], at: Size) -> Html {
  line = current.lines[at]
  words = "{with_space(labels[at])}{current.words(line)}"
  if line.depth == 0 and not labels[at].is_empty() { "<b>{words}</b>" } else { "{words}" }
}
