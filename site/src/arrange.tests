import test_tabs { css }
import ./browsing { drawn_words, open_listing }

with test_tabs

const listing = "1. a|가. b|나. c|① d|2. e|3. f|가. g"

test "a section is dragged to the top, and everything is renumbered" {
  tab = open_listing(listing)
  tab.click("Arrange")
  tab.drag(css(".title", text: "3. f"), css(".title", text: "1. a"))
  expect tab.texts(css(".title")) == ["1. f", "2. a", "3. e"]
  expect tab.texts(css(".phone-row .text")).join("") == "fgabcde"
  tab.click("Correct")
  expect drawn_words(tab) == "f g a b c d e" and tab.is_visible("No numbers are skipped.")
}

test "a section is moved down by the keys, and a move that's called off changes nothing" {
  tab = open_listing(listing)
  tab.click("Arrange")
  for ending in ["escape", "space"] {
    expect tab.texts(css(".title")) == ["1. a", "2. e", "3. f"]
    tab.press_in(css(".arrange li:first-child > button"), "space")
    tab.press("down")
    tab.press(ending)
  }

  expect tab.texts(css(".phone-row .text")).join("") == "eabcdfg"
}

test "a section's parts can be put in order too" {
  tab = open_listing(listing)
  tab.click("Arrange")
  tab.click("Parts of a")
  tab.drag(css(".title", text: "(2) c"), css(".title", text: "(1) b"))
  expect tab.texts(css(".phone-row .text")).join("") == "acdbefg"
  tab.click("Back")
  expect tab.texts(css(".title")) == ["1. a", "2. e", "3. f"]
}

test "a card says how much room its section takes, with its folds as they are" {
  tab = open_listing("1. a" + "|- b".repeat(12) + "|2. c")
  tab.click("Mark line 2 essential")
  tab.click("Arrange")
  expect tab.texts(css(".size")) == ["13 lines · 0.5 screens · 1 essential", "1 line"]
  tab.click("Fold line 1")
  expect tab.texts(css(".size"))[0] == "13 lines · 1 essential"
}

test "a label that's alone names its card and its fact" {
  tab = open_listing("Step 01|열기|Step 02|붓기")
  tab.click("Mark line 3 essential")
  expect tab.texts(css(".fact-words")) == ["Step 02"]
  tab.click("Arrange")
  expect tab.texts(css(".section-card .title")) == ["Step 01", "Step 02"]
  tab.click("Parts of Step 02")
  expect tab.texts(css(".crumb b")) == ["Step 02"]
}
