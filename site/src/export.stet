// Writes the finished description, as plain text or as HTML that folds.
import markup
import ./folding { Block, Part }
import ./numbering { Scheme }
import ./outline { Outline }

// `lead` is all that comes before the seller's words: any blank line, the indent and the new
// marker.
pub data Row { lead: Text, words: Text }

pub fn rows(current: Outline, scheme: Scheme) -> List<Row> {
  claim result.size == current.lines.size
  claim every at, line in current.lines { result[at].words == current.words(line) }

  // Nothing comes before the words but spacing and the line's own new marker.
  claim every at, line in current.lines {
    marker = marker_bytes(numbering.labels(current, scheme)[at], current.words(line))
    lead = "  ".repeat(line.depth).bytes + marker
    result[at].lead.bytes == lead or result[at].lead.bytes == "\n".bytes + lead
  }

  labels = numbering.labels(current, scheme)
  List.filled_by(current.lines.size, at => {
    line = current.lines[at]
    blank = if at > 0 and line.depth == 0 and not labels[at].is_empty() { "\n" } else { "" }
    Row {
      lead: blank + "  ".repeat(line.depth) + with_space(labels[at], current.words(line)),
      words: current.words(line),
    }
  })
}

fn with_space(label: Str, words: Str) -> Text {
  if label.is_empty() or words.is_empty() { label } else { "{label} " }
}

// Plain text can't fold, so it has every line.
pub fn text(current: Outline, scheme: Scheme) -> Text {
  claim result.bytes
    == rows(current, scheme).flat_map(row => row.lead.bytes + row.words.bytes + "\n".bytes)

  var written = ""
  for row in rows(current, scheme) { written.add("{row.lead}{row.words}\n") }
  written
}

// Each run of hidden lines is tucked into a <details> under the shown line before it. What's behind
// the cut is written just the same, inside another <details>.
pub fn html(current: Outline, scheme: Scheme) -> Text {
  // The parts have every line once and in order, and tuck away nothing that's essential. This
  // writes them out, and nothing else.
  claim result.bytes == folding.find_parts(current.lines, current.find_cut()).flat_map(part => {
    part_markup(current, numbering.labels(current, scheme), part)
  })

  // With no cut, there's nothing but the blocks.
  claim if current.find_cut() is none {
    result.bytes == folding.find_blocks(current.lines).flat_map(block => {
      block_markup(current, numbering.labels(current, scheme), block) + "\n".bytes
    })
  }

  labels = numbering.labels(current, scheme)
  var written = ""
  for part in folding.find_parts(current.lines, current.find_cut()) {
    written.add(write_part(current, labels, part))
  }

  written
}

fn write_part(current: Outline, labels: [Text], part: Part) -> Text {
  claim result.bytes == part_markup(current, labels, part)

  var written = ""
  for block in part.blocks {
    written.add(write_block(current, labels, block).text() + "\n")
  }

  if not part.is_behind_cut { return written }
  "<details><summary>{folding.more_word}</summary>\n{written}</details>\n"
}

fn write_block(current: Outline, labels: [Text], block: Block) -> Html {
  claim result.text().bytes == block_markup(current, labels, block)

  if block.tucked.is_empty() { return paragraph(current, labels, block.head) }
  depth = current.lines[block.head].depth
  head = content(current, labels, block.head)
  hidden = paragraphs(current, labels, block.tucked)
  "<details><summary style='margin-left:{depth}em'>{head}</summary>{hidden}</details>"
}

fn paragraphs(current: Outline, labels: [Text], positions: [Size]) -> Html {
  claim result.text().bytes == positions.flat_map(at => line_markup("div", current, labels, at))

  var joined: Html = ""
  for at in positions { joined.add(paragraph(current, labels, at)) }
  joined
}

fn paragraph(current: Outline, labels: [Text], at: Size) -> Html {
  claim result.text().bytes == line_markup("div", current, labels, at)

  "<div style='margin-left:{current.lines[at].depth}em'>{content(current, labels, at)}</div>"
}

fn content(current: Outline, labels: [Text], at: Size) -> Html {
  claim result.text().bytes == content_markup(current, labels, at)

  line = current.lines[at]
  words = "{with_space(labels[at], current.words(line))}{current.words(line)}"
  if line.depth == 0 and not labels[at].is_empty() { "<b>{words}</b>" } else { "{words}" }
}

// This is what the claims mean by a part's HTML. A browser hides only what comes between
// </summary> and </details>.
spec fn part_markup(current: Outline, labels: [Text], part: Part) -> [u8] {
  inside = part.blocks.flat_map(block => block_markup(current, labels, block) + "\n".bytes)
  if not part.is_behind_cut { return inside }
  "<details><summary>더보기</summary>\n".bytes + inside + "</details>\n".bytes
}

spec fn block_markup(current: Outline, labels: [Text], block: Block) -> [u8] {
  if block.tucked.is_empty() { return line_markup("div", current, labels, block.head) }
  "<details>".bytes
    + line_markup("summary", current, labels, block.head)
    + block.tucked.flat_map(at => line_markup("div", current, labels, at))
    + "</details>".bytes
}

spec fn line_markup(tag: Str, current: Outline, labels: [Text], at: Size) -> [u8] {
  line = current.lines.get(at) else return []
  "<{tag} style='margin-left:{line.depth}em'>".bytes
    + content_markup(current, labels, at)
    + "</{tag}>".bytes
}

// A line has its new marker and all of its words, escaped so that none can be read as a tag.
spec fn content_markup(current: Outline, labels: [Text], at: Size) -> [u8] {
  (some(line), some(label)) = (current.lines.get(at), labels.get(at)) else return []
  words = (marker_bytes(label, current.words(line)) + current.words(line).bytes).html_escaped()
  if line.depth == 0 and not label.is_empty() { "<b>".bytes + words + "</b>".bytes } else { words }
}

spec fn marker_bytes(label: [u8], words: [u8]) -> [u8] {
  if label.is_empty() or words.is_empty() { label } else { label + " ".bytes }
}
