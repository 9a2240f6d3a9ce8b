// Describes each line of the old and the edited text, in all the ways that the matching compares
// them.
import ./entries { Entry, Holds }
import ./holding
import ./markers { Style }
import ./outline { Reading }
import ./renaming { Heading }

pub data Traits {
  text: Text,
  words: Text,

  // These are the words without even a marker that was left in.
  bare_words: Text,
  style: Style,

  // These are the words of the line's whole section.
  contents: Text,

  // These are the words of the nearest line above that isn't repeated. It stands in for a heading
  // in a text that has no markers.
  landmark: Text,

  // Only a line in the style of one that was made an item has this.
  opening: (Text, Text)?,
  parent: Size?,
  is_heading: Bool,
  is_repeated: Bool,

  // `end` is the id of the first line after its section. renaming.describe_headings works out
  // `heading`, and may correct `end` as it does so.
  end: Size,
  heading: Heading? = none,
}

// Which new lines are items isn't known yet. So that the two texts can be compared, both are read
// as if every line in the style of one of the editor's items were an item too.
pub fn describe_both(before: Reading, edited: Reading) -> (List<Traits>, List<Traits>) {
  styles = Set.of(before.items.map(id => before.guesses.get(id)?.style).filter_map(it => it))
  (
    describe_with(before, styles, before.holds),
    describe_with(edited, styles, holding.presume(before, edited)),
  )
}

fn describe_with(reading: Reading, styles: Set<Style>, holds: Holds) -> List<Traits> {
  if styles.is_empty() and holds == reading.holds { return describe(reading) }
  var items = Set<Size>()
  for id, entry in reading.entries {
    if entry.as_item().marker is some(marker) and styles.has(marker.style()) { items.add(id) }
  }

  describe(outline.read(reading.source, items, holds).reading)
}

fn describe(reading: Reading) -> List<Traits> {
  var uses = Map<Text, Int>()
  for entry in reading.entries { uses.get_or_insert(words_of(entry), 0) += 1 }

  var found = List<Traits>(), open = List<Size>(), landmark = ""
  for id, entry in reading.entries {
    words = words_of(entry)
    open.retain(above => reading.guesses[above].depth < reading.guesses[id].depth)
    for above in open {
      found[above].contents.add("\n{words}")
      found[above].is_heading = true
      found[above].end = id + 1
    }

    is_repeated = uses[words] > 1
    found.push(Traits {
      text: entry.text,
      words,
      bare_words: words_of(entry.marked()),
      style: reading.guesses[id].style,
      contents: words,
      landmark,
      opening: if reading.items.has(id) { entry.opening() } else { none },
      parent: open.last().map(above => above),
      is_heading: false,
      is_repeated,
      end: id + 1,
    })

    if not is_repeated { landmark = words }
    open.push(id)
  }

  found
}

// A label that's alone is known by its word and its section, since an edit may renumber it.
fn words_of(entry: Entry) -> Str {
  some(:number(number)) = entry.marker else return entry.words
  if entry.words.is_empty() and number.label is some(label) { label.word } else { entry.words }
}
