// Sums up the sections that can be put in order together.
import ./folding
import ./lines { Line }
import ./numbering { Scheme }
import ./outline { Outline }
import ./phone { Layout }

// `rows` is the room that it takes on the phone, with its folds and the cut as they are.
pub data Section {
  key id: Size,
  line: Line,
  label: Text,
  title: Text,
  is_foldable: Bool,
  line_count: Size,
  essential_count: Size,
  rows: Size,
}

pub fn Section.name(self) -> Str {
  if @title.is_empty() { @label } else { @title }
}

// Lists the sections one level under the line at `parent`, or those at the top if that's none.
pub fn under(current: Outline, parent: Size?, scheme: Scheme, layout: Layout) -> List<Section> {
  (start, end, depth) = match parent {
    some(at) => (at + 1, lines.section_end(current.lines, at), current.lines[at].depth + 1)
    none => (0, current.lines.size, 0)
  }

  labels = numbering.labels(current, scheme)
  foldable = folding.find_foldable(current.lines)
  var rows_by_id = List.filled(current.lines.size, 0)
  for row in layout.rows {
    if row.id is some(id) { rows_by_id[id] += 1 }
  }

  var found = List<Section>()
  for at in start..end {
    line = current.lines[at]
    if line.depth != depth { continue }
    inside = current.lines[at..lines.section_end(current.lines, at)]
    found.push(Section {
      id: line.id,
      line,
      label: labels[at],
      title: current.words(line),
      is_foldable: foldable[at],
      line_count: inside.size,
      essential_count: inside.count(it => it.is_essential),
      rows: inside.sum(it => rows_by_id[it.id]),
    })
  }

  found
}
