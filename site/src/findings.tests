import test_tabs { css }
import ./browsing { open_listing }

with test_tabs

test "skipped numbers are listed and drawn in place, and the list leads to each" {
  tab = open_listing("1. a||가. b|다. c|2. d|2. e")
  expect tab.texts(css(".finding b")) == ["Skips 나.", "Repeats 2."]
  expect tab.texts(css(".finding small")) == ["line 4", "line 6"]
  expect tab.texts(css(".gap"))[0] == "Skips 나. · The seller may have left something out."
  tab.click(css(".finding", showing: "Repeats 2."))
  expect tab.texts(css(".tree [aria-selected=true] .words")) == ["e"]
}

test "a correction exposes a skipped number, and moving its peers closes the gap" {
  tab = open_listing("1. a|① b|② c|③ d")
  expect tab.is_visible("No numbers are skipped.")
  tab.click(css("#line-1"))
  tab.press("left")
  expect tab.texts(css(".gap")) == ["Skips ① · See line 2, in another list."]
  expect not tab.is_visible("No numbers are skipped.")
  tab.click("Move all 2")
  expect tab.is_visible("No numbers are skipped.")
}
