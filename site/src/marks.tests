import test_tabs { css }
import ./browsing { drawn_levels, drawn_words, open_listing }

with test_tabs

const listing = "1. a|가. b|① c|나. d|① e|2. f|가. g"

test "sections fold one at a time or a level at a time, and say how much they hide" {
  tab = open_listing(listing)
  tab.click("Fold line 1")
  expect drawn_words(tab) == "a f g" and tab.texts(css(".tucked")) == ["+4"]
  tab.press("down")
  tab.press("space")
  expect drawn_words(tab) == "a f"
  tab.click("Fold level 2")
  expect drawn_words(tab) == "a b d f g"
  tab.click("Open all")
  expect drawn_words(tab) == "a b c d e f g"
}

test "an essential section shows through Fold all, and can't be folded itself" {
  tab = open_listing(listing)
  tab.click("Mark line 4 essential")
  expect tab.is_disabled("Fold")
  tab.press("space")
  tab.click("Fold all")
  expect drawn_words(tab) == "a d e f"
  tab.click("Essential")
  expect tab.texts(css(".tucked")) == ["+4", "folded away", "+1"]
}

test "a line that's indented into a fold stays in sight while it's selected" {
  tab = open_listing(listing)
  tab.click("Fold line 1")
  tab.click(css("#line-5"))
  tab.press("right")
  expect drawn_words(tab) == "a f"
  tab.press("left")
  expect drawn_words(tab) == "a f g"
}

test "a section moves with its children, and stops at the end of its parent" {
  tab = open_listing(listing)
  tab.click(css("#line-3"))
  tab.press("alt+up")
  tab.press("alt+up")
  expect drawn_words(tab) == "a d e b c f g" and drawn_levels(tab) == "1232312"
  expect tab.is_disabled("Move up")
  tab.click("Move down")
  expect drawn_words(tab) == "a b c d e f g"
}

test "a row draws its corrected depth, its star and its fold" {
  tab = open_listing(listing)
  tab.click("Mark line 3 essential")
  tab.click("Outdent")
  expect tab.count(css("#line-2 .guide")) == 1 and tab.count(css("#line-4 .guide")) == 2
  tab.click("Fold line 4")
  expect tab.texts(css(".line:has(.star[aria-pressed=true]) .words")) == ["c"]
  expect tab.texts(css(".line:has(.fold[aria-pressed=true]) .words")) == ["d"]
}
