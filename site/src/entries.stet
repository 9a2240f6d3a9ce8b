// Splits a description into its lines, and each line into a marker and words.
import json { Json }
import unicode
import ./markers { Marker }
import ./measurements
import ./openings
import ./phrases
import ./runs
import ./sequences
import ./spacing { Spacing, trim, trim_start, visible }
import ./units

// A line of the description that isn't blank. `text` has no spacing at either end.
pub type Entry {
  pub readonly line_number: Int,
  pub readonly indent: Int,
  pub readonly follows_blank: Bool,
  pub readonly text: Text,
  pub readonly marker: Marker? = none,
  gap: Spacing = "",
  pub readonly words: Text,
}
  // Nothing but the marker and the spacing after it is missing from the words.
  claim match @marker {
    some(marker) => @text == marker.text() + @gap + @words
    none => @text == @words
  }
  claim visible(@gap) == []

pub fn read(source: Str) -> List<Entry> {
  // Every line that isn't blank is there, in order.
  claim result.map(entry => entry.text)
    == source.lines().map(line => Text(trim(line))).filter(text => not text.is_empty())

  // Nothing that can be seen is trimmed off, or left out with a line that was taken to be blank.
  claim result.flat_map(entry => visible(entry.text)) == visible(source)

  // What's taken off a line is the very text of the marker that's read from it.
  claim every entry in result { sequences.is_as_read(entry.marker, entry.text) }

  // A line that starts with a measurement loses nothing.
  claim every entry in result { keeps_measurement(entry) }

  // Nor does one that starts with a rating, or with the last letter of the sentence above.
  claim every entry in result {
    if phrases.is_star_rating(entry.text) { entry.words == entry.text }
  }

  claim every at in 1..result.size {
    if phrases.is_cut_sentence(result[at - 1].text, result[at].text) {
      result[at].words == result[at].text
    }
  }

  var entries = read_unmarked(source)
  believed = sequences.believe(entries.map(entry => entry.text))
  for at in 0..entries.size {
    if believed[at] is some(marker) { entries[at] = entries[at].with_marker(marker) }
  }

  figures = runs.find_figures(entries)
  for at, edit entry in entries {
    if figures.has(at) { entry = entry.unmarked() }
  }

  entries
}

spec fn keeps_measurement(entry: Entry) -> Bool {
  every end in 1..=entry.text.size {
    if measurements.is_measurement_up_to(entry.text, end)
        or measurements.is_below_zero_up_to(entry.text, end) {
      entry.words == entry.text
    }
  }
}

fn read_unmarked(source: Str) -> List<Entry> {
  claim result.map(entry => entry.text)
    == source.lines().map(line => Text(trim(line))).filter(text => not text.is_empty())
  claim result.flat_map(entry => visible(entry.text)) == visible(source)
  claim every entry in result { entry.marker is none }

  proof utf8_chars_lines(source, spacing.is_visible)
  var entries = List<Entry>(), follows_blank = true
  for at, line in source.lines() {
    invariant entries.flat_map(entry => visible(entry.text))
      == source.lines()[..at].flat_map(done => visible(done))

    text = trim(line)
    if not text.is_empty() {
      entries.push(Entry {
        line_number: at + 1,
        indent: indent_of(line),
        follows_blank,
        text,
        words: text,
      })
    }

    follows_blank = text.is_empty()
  }

  entries
}

fn indent_of(line: Str) -> Int {
  margin = line.first_bytes(line.size - trim_start(line).size)
  unicode.display_width(margin.replace("\t", "    "))
}

fn Entry.with_marker(self, marker: Marker) -> Entry {
  claim result.text == @text
  claim result.marker == some(marker)

  rest = @text.strip_prefix(marker.text()) else panic("a marker is read from its own line")
  gap = Spacing.of(rest.first_bytes(rest.size - trim_start(rest).size))
    else panic("only spacing is trimmed")
  words = rest.strip_prefix(gap) else panic("the gap is the start of the rest")
  Entry { ..self, marker, gap, words }
}

// Returns the line with any marker that it could have taken off, whatever the lines around it say.
pub fn Entry.marked(self) -> Entry {
  claim result == self or (result.text == @text and result.marker == markers.read(@text))

  if @marker is not none { return self }
  @with_marker(markers.read(@text) else return self)
}

fn Entry.unmarked(self) -> Entry { Entry { ..self, marker: none, gap: "", words: @text } }

// A hold keeps a line's marker as it was before other sections were deleted. Holds go by id, and
// holding.stet starts and ends them.
pub type Hold = comes_off | stays_in
pub type Holds = Map<Size, Hold>

pub Hold is Json

pub fn with_holds(take entries: List<Entry>, holds: Holds) -> List<Entry> {
  claim result.size == (old entries).size
  claim every id, own in old entries {
    result[id] == match holds.get(id) {
      some(:comes_off) => own.marked()
      some(:stays_in) => own.unmarked()
      none => own
    }
  }

  for id, edit entry in entries {
    hold = holds.get(id) else continue
    entry = if hold == :comes_off { entry.marked() } else { entry.unmarked() }
  }

  entries
}

pub fn with_items(take entries: List<Entry>, items: Set<Size>) -> List<Entry> {
  claim result.size == (old entries).size
  claim every id, own in old entries {
    result[id] == if items.has(id) { own.as_item() } else { own }
  }

  for id, edit entry in entries {
    if items.has(id) { entry = entry.as_item() }
  }

  entries
}

// Returns the line as it's read once the editor has made it an item. An edit may leave in a marker
// that had come off when she did, such as that of "2. 5L".
pub fn Entry.as_item(self) -> Entry {
  claim result.text == @text
  claim if @marker is not none { result == self }
  claim result == self
    or result.marker == openings.read(@text)
    or result.marker == markers.read(@text)

  if @marker is not none { return self }
  @with_marker(openings.read(@text) else markers.read(@text) else return self)
}

// Returns the marker that the line has as an item, and the word or figure after it. This is what
// the editor goes by when she makes it one.
pub fn Entry.opening(self) -> (Text, Text)? {
  item = @as_item()
  ((try item.marker).text(), units.first_word_or_figure(item.words))
}

// Returns the line as it was read before the page knew labels.
pub fn Entry.without_label(self) -> Entry {
  if @marker?.style() is some(:labeled(_)) { @unmarked() } else { self }
}

// Returns the count of a numbered line.
pub fn Entry.value(self) -> Int? {
  if @marker is some(:number(number)) { number.value } else { none }
}

// Says whether the line opens with something that looks like a marker or a number, and was kept.
pub fn Entry.has_kept_figure(self) -> Bool {
  figure = @text.trim_start_chars(ascii_set("-+*.([ "))
  @marker is none and measurements.starts_with_digit(figure)
}
