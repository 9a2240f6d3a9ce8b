import test_tabs { css, open_tab, wait }
import ./browsing { drawn_words, open_listing }

with test_tabs

// The fact is on row 39: two headings, a blank row and 36 items come before it.
fn long_listing() -> Text {
  "1. story" + "|- praise".repeat(36) + "|2. returns|- fact|- more"
}

test "a fact's distance is counted, and shrinks when what's above it is folded" {
  tab = open_listing(long_listing())
  expect tab.texts(css(".length")) == ["2 phone screens"]
  tab.press_in("Outline", "end")
  tab.press("up")
  tab.press("e")
  expect tab.texts(css(".fact-words")) == ["fact"]
  expect tab.texts(css(".distance")) == ["1.5 screens before it"]
  expect tab.count(css(".thumbnail")) == 2
  expect tab.count(css(".thumbnail:last-child rect.essential")) == 1

  tab.click("Fold all")
  expect tab.texts(css(".distance")) == ["0.1 screens before it was 1.5"]
  expect tab.texts(css(".length")) == ["1 phone screen was 2"]
  expect tab.texts(css(".phone-row .text")) == ["story", "", "returns", "fact"]
  expect tab.texts(css(".phone-row .label")) == ["1.", "", "2.", "(1)"]
  expect tab.texts(css(".more")) == ["+36", "+1"]
}

test "a smaller phone has more screens before a fact" {
  tab = open_listing(long_listing())
  tab.press_in("Outline", "end")
  tab.press("e")
  tab.click("Small")
  expect tab.texts(css(".distance")) == ["2.0 screens before it"]
  expect tab.texts(css(".length")) == ["3 phone screens"]
}

test "the preview's button opens what's tucked under a line" {
  tab = open_listing("1. a|- b|- c|2. d|- e")
  tab.click("Mark line 2 essential")
  tab.click("Fold all")
  tab.click("Open 1 more under line 2")
  expect drawn_words(tab) == "a b c d"
}

test "in a real browser, a screen is as tall as its rows and no row overflows" {
  tab = open_tab("/")
  tab.resize(1360, 820)
  tab.click("Try it in English")
  tab.click(each("Small", "Standard", "Large"))
  tab.click("Fold level 2")
  tab.click("Open 4 more under line 5")
  screen = tab.bounding_box(css(".screen[data-number='1']"))
  last_row = tab.bounding_box(css(".screen[data-number='1'] .phone-row:last-child"))
  expect (screen.height - tab.bounding_box(css(".glass")).height).abs() < 1.0
  expect (screen.y + screen.height - last_row.y - last_row.height).abs() < 1.0
  expect not tab.overflows_horizontally(css(".glass"))
}

test "a suggested fact is starred in one click" {
  tab = open_listing("1. 소개|2. 안내|① 알레르기: 우유|② 반품 불가")
  tab.click("Returns")
  expect tab.texts(css(".fact-words")) == ["반품 불가"]
  expect tab.texts(css(".suggestions button")) == ["Allergens"]
}

test "the bar, the thumbnail and the phone all show where a fact is" {
  tab = open_listing(long_listing())
  tab.press_in("Outline", "end")
  tab.press("up")
  tab.press("e")
  wait(1s)

  // It's after 39 of the 41 rows, which is 13 rows into the second screen.
  expect tab.attribute(css(".track span"), "style") == "width: 95%;"
  expect tab.attribute(css("rect.essential"), "y") == "{13 * 1500}"
  glass = tab.bounding_box(css(".glass"))
  expect (tab.bounding_box(css(".screen[data-number='2']")).y - glass.y).abs() < 2.0
  expect tab.count(css(".fact.is-first")) == 0
  tab.click("Fold all")
  expect tab.count(css(".fact.is-first")) == 1
}

test "a fact is on the first screen up to its last row, and no further" {
  (above, first_screen_facts) = each((25, 1), (26, 0))
  tab = open_listing("praise|".repeat(above) + "fact")
  tab.press_in("Outline", "end")
  tab.press("e")
  expect tab.count(css(".fact")) == 1 and tab.count(css(".fact.is-first")) == first_screen_facts
}

test "the phone indents each row by its depth, and picks out the essential ones" {
  tab = open_listing("1. a|- b|① c|- d")
  tab.click("Mark line 2 essential")
  expect tab.texts(css(".phone-row.essential .text")) == ["b", "c"]
  expect [1, 2, 3].map(row => tab.attribute(css(".phone-row:nth-child({row})"), "style") else "")
    == ["padding-left: 0em;", "padding-left: 0.75em;", "padding-left: 1.5em;"]
}
