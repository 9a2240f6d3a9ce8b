// Lays an outline out on a phone, in rows of 16-pixel text that are 24 pixels apart. The preview
// draws these very rows, so its picture and the counts of screens can't disagree.
import json { Json }
import ./folding
import ./numbering { Scheme }
import ./outline { Outline }
import ./wrapping { em }

const font_pixels = 16
const margin = em
const indent_per_level = 750
const gap_after_label = 400

// This is kept free beside a line that has others tucked under it, for the button that opens them.
const button_room = 3200

// However deep a line is, this much is left for its words.
const min_room = 6 * em

// `rows` is how many fit between the browser's bars.
pub table Phone | title: Str | pixels: Int | rows: Int {
  small         | "Small"    | 320         | 20
  standard      | "Standard" | 360         | 26
  large         | "Large"    | 412         | 30
}

pub Phone is Json

// Only a line's first row has its label, and says how many lines are tucked under it. `start` is
// where the label begins, and `indent` is where the words do. A blank row has no `id`. Nor
// has a 더보기 row, which says how many lines are `behind` it.
pub data Row {
  id: Size? = none,
  label: Text = "",
  words: Text = "",
  start: Int = 0,
  indent: Int = 0,
  is_heading: Bool = false,
  is_essential: Bool = false,
  tucked: Size = 0,
  behind: Size = 0,
}

// `first_rows` has the index of each shown line's first row, by the line's id.
pub data Layout { phone: Phone, rows: List<Row>, first_rows: Map<Size, Size> }

pub fn lay_out(current: Outline, scheme: Scheme, phone: Phone) -> Layout {
  // Every essential line, and each heading above it, has a row that the count of screens goes to.
  claim every at, line in current.lines {
    if folding.must_show(current.lines, at) { result.has_row_for(line.id) }
  }

  labels = numbering.labels(current, scheme)
  is_essential = folding.find_essential(current.lines)
  var layout = Layout { phone, rows: [], first_rows: Map() }
  parts = folding.find_parts(current.lines, current.find_cut())
  for index, part in parts {
    if part.is_behind_cut {
      behind = part.blocks.sum(block => 1 + block.tucked.size)
      layout.rows.push(Row { words: folding.more_word, behind })
      continue
    }

    for count, block in part.blocks {
      invariant every done in 0..index { layout.has_rows_for(current, parts[done]) }
      invariant every done in 0..count {
        layout.has_row_for(current.lines[part.blocks[done].head].id)
      }

      (line, label) = (current.lines[block.head], labels[block.head])
      start = line.depth * indent_per_level
      layout.add(current.words(line), Row {
        id: line.id,
        label,
        start,
        indent: start + if label.is_empty() { 0 } else { wrapping.width(label) + gap_after_label },
        is_heading: line.depth == 0 and not label.is_empty(),
        is_essential: is_essential[block.head],
        tucked: block.tucked.size,
      })
    }
  }

  layout
}

spec fn Layout.has_row_for(self, id: Size) -> Bool {
  @first_rows.get(id) is some(index) and index < @rows.size and @rows[index].id == some(id)
}

spec fn Layout.has_rows_for(self, current: Outline, part: folding.Part) -> Bool {
  part.is_behind_cut
    or (every block in part.blocks {
      current.lines.get(block.head) is some(line) and @has_row_for(line.id)
    })
}

fn Layout.add(edit self, words: Str, first: Row) {
  claim if first.id is some(id) { @has_row_for(id) }
  claim every id: Size {
    if (old self).has_row_for(id) { @has_row_for(id) }
  }

  if first.is_heading and not @rows.is_empty() { @rows.push(Row {}) }
  if first.id is some(id) { @first_rows[id] = @rows.size }
  for index, piece in wrapping.wrap(words, @phone.room_in(first)) {
    @rows.push(
      if index == 0 {
        Row { ..first, words: piece }
      } else {
        Row { ..first, words: piece, label: "", tucked: 0 }
      }
    )
  }
}

// Bold letters are about a tenth wider.
fn Phone.room_in(self, row: Row) -> Int {
  button = if row.tucked > 0 { button_room } else { 0 }
  room = max(@text_width() - row.indent - button, min_room)
  if row.is_heading { room * 10 / 11 } else { room }
}

pub fn Phone.text_width(self) -> Int { @pixels * em / font_pixels - 2 * margin }

pub fn Layout.screen_count(self) -> Int { @rows.size.ceil_div(@phone.rows) }

// Screens are counted from 0.
pub fn Layout.screen(self, index: Int) -> [Row] {
  @rows[min(index * @phone.rows, @rows.size)..min((index + 1) * @phone.rows, @rows.size)]
}

// Writes a number of rows as screens, such as "2.5". It rounds down, so "1.0" is past the first.
pub fn Phone.in_screens(self, row_count: Size) -> Text {
  tenths = row_count * 10 / @rows
  "{tenths / 10}.{tenths % 10}"
}

// Returns the index of a line's first row, or none if the line is folded away.
pub fn Layout.row_of(self, id: Int) -> Size? { try @first_rows.get(try Size.of(id)) }

pub fn Row.left(self) -> Int {
  if @label.is_empty() { @indent } else { @start }
}

pub fn Row.right(self) -> Int { @indent + wrapping.width(@words) }
