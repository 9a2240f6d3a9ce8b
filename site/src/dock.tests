import test_tabs { css }
import ./browsing { drawn_levels, drawn_words, open_listing }

with test_tabs

const notes = "1. a|① b|※ c|※ d|2. e|① f|※ g"

test "the dock says why a line is where it is, by the pasted text's line numbers" {
  tab = open_listing("1. a||① b|text|2. c")
  expect tab.is_disabled("Outdent")
  tab.click(css("#line-2"))
  expect tab.texts(css(".reason")) == ["Level 3. It has no marker, so it belongs to line 3."]
  tab.press("down")
  expect tab.texts(css(".reason")) == ["Level 1. It continues the count from line 1."]
  expect tab.is_disabled("Outdent") and not tab.is_disabled("Indent")
}

test "a correction is offered to the line's peers, which are picked out and then moved" {
  tab = open_listing(notes)
  tab.click(css("#line-2"))
  tab.click("Outdent")
  expect drawn_levels(tab) == "1223123"
  expect tab.is_visible("Move 2 similar lines to level 2 too?")
  expect tab.texts(css(".peer .words")) == ["d", "g"]
  tab.click("Only 1 in this list")
  expect drawn_levels(tab) == "1222123"
  tab.click("Move it")
  expect drawn_levels(tab) == "1222122"
  expect tab.count(css(".offer")) == 0 and tab.count(css(".pin")) == 3
}

test "the keys correct a line, accept an offer, undo and redo" {
  tab = open_listing(notes)
  tab.click(css("#line-2"))
  tab.press("left")
  tab.press("enter")
  expect drawn_levels(tab) == "1222122"
  tab.press("ctrl+z")
  expect drawn_levels(tab) == "1223123"
  tab.press("ctrl+shift+z")
  expect drawn_levels(tab) == "1222122"
}

test "an offer that's turned down can't be accepted by accident" {
  tab = open_listing(notes)
  tab.click(css("#line-2"))
  tab.press("left")
  tab.click("No thanks")
  tab.press("enter")
  expect drawn_levels(tab) == "1223123" and tab.count(css(".offer")) == 0
}

test "a fixed depth holds while its parent moves, until it's let go" {
  tab = open_listing("1. a|가. b|① c")
  tab.click(css("#line-2"))
  tab.click("Fix depth")
  tab.press("up")
  tab.press("left")
  tab.press("left")
  expect drawn_levels(tab) == "113"
  tab.press("down")
  tab.press("p")
  expect drawn_levels(tab) == "112"
}

test "a marker that's really text can be kept" {
  tab = open_listing("1. a|* b")
  tab.click(css("#line-1"))
  tab.click("Keep marker")
  expect drawn_words(tab) == "a * b" and tab.texts(css(".tree .marker")) == ["1."]
}

test "a correction that's made again is offered again" {
  tab = open_listing(notes)
  tab.click(css("#line-2"))
  for key in ["left", "escape", each("right", "ctrl+z"), "left"] { tab.press(key) }
  expect tab.is_visible("Move 2 similar lines to level 2 too?")
}

test "whichever two keys came before, a fresh correction is offered to its peers" {
  set_time_limit(120s)
  keys: List<Text> = ["left", "right", "escape", "e", "ctrl+z"]
  tab = open_listing(notes)
  tab.click(css("#line-2"))
  tab.press("left")
  for first in keys {
    for second in keys {
      for key in [first, second, "right", "right", "left"] {
        if key != "ctrl+z" or tab.count(css(".pin")) > 0 { tab.press(key) }
      }

      expect drawn_levels(tab) == "1223123" and tab.count(css(".offer")) == 1
      tab.press("escape")
    }
  }
}

test "why a figure was kept can be found out without a mouse" {
  tab = open_listing("1. a|1.5kg")
  tab.press_in("Outline", "end")
  expect tab.has_text(
    css(".reason"),
    "This is a figure and not numbering, so it stays in the text.",
  )
}
