import test_tabs { css, open_tab }
import ./checks
import ./export
import ./helpers { depths }
import ./outline

// These were worked out by reading the sample, a section at a time.
const sample_depths = "00 0122231222 01222231222312 0122122312 0111 01222122 01222122"

test "both samples are read as their seller meant, with the same two slips" {
  shape = outline.read(each(korean, english))
  expect depths(shape) == sample_depths.replace(" ", "")
  expect checks.find(shape).map(it => shape.reading.entries[it.id].line_number) == [20, 33]
}

// This knows nothing of how markers are read. It has its own list of the ones that are in play.
fn words_but_markers(text: Str) -> List<Text> {
  known = "가. 나. 다. 라. 가) ① ② ③ ④ - ※ ★".words().list()
  words = text.words().list().map(word => Text(word))
  words.filter(
    word => not known.has(word) and word.trim_end_chars(ascii_set(".)")).to_int() is none
  )
}

test "an enormous description comes out with every word, in order" {
  set_time_limit(120s)
  source = korean.repeat(50)
  var shape = outline.read(source)
  shape.fold_at(0)
  expect shape.lines.size == 2800
  expect words_but_markers(export.text(shape, :official)) == words_but_markers(source)
}

test "an editor takes the sample from four screens to one" with test_tabs {
  tab = open_tab("/")
  tab.click("Try it in English")
  for topic in ["Allergens", "Returns"] { tab.click(topic) }
  tab.click("Fold all")
  expect tab.texts(css(".length")) == ["1 phone screen was 4"]

  // Of a screen's 26 rows, 13 come before the allergens and 19 before the returns.
  expect tab.texts(css(".distance b")) == ["0.5 screens before it", "0.7 screens before it"]
}

test "random use of a sample never breaks the page" with test_tabs {
  set_time_limit(120s)
  tab = open_tab("/")
  tab.click("Try a Korean sample")
  tab.run_random_steps(80)
}
