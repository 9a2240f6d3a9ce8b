import test_tabs { css }
import ./browsing { copied_lines, drawn_levels, drawn_words, open_listing }

with test_tabs

const notes = "1. a|① b|※ c|※ d|2. e|① f|※ g"

test "the dock says why a line is where it is, by the pasted text's line numbers" {
  tab = open_listing("1. a||① b|text|2. c")
  expect tab.is_disabled("Outdent")
  tab.click(css("#line-2"))
  expect tab.texts(css(".reason")) == ["Level 3. It has no marker, so it belongs to line 3."]
  tab.press("down")
  expect tab.texts(css(".reason")) == ["Level 1. It continues the count from line 1."]
  expect tab.is_disabled("Outdent") and not tab.is_disabled("Indent")
}

test "a correction is offered to the line's peers, which are picked out and then moved" {
  tab = open_listing(notes)
  tab.click(css("#line-2"))
  tab.click("Outdent")
  expect drawn_levels(tab) == "1223123"
  expect tab.is_visible("Move 2 similar lines to level 2 too?")
  expect tab.texts(css(".peer .words")) == ["d", "g"]
  tab.click("Only 1 in this list")
  expect drawn_levels(tab) == "1222123"
  tab.click("Move it")
  expect drawn_levels(tab) == "1222122"
  expect tab.count(css(".offer")) == 0 and tab.count(css(".pin")) == 3
}

test "the keys correct a line, accept an offer, undo and redo" {
  tab = open_listing(notes)
  tab.click(css("#line-2"))
  tab.press("left")
  tab.press("enter")
  expect drawn_levels(tab) == "1222122"
  tab.press("ctrl+z")
  expect drawn_levels(tab) == "1223123"
  tab.press("ctrl+shift+z")
  expect drawn_levels(tab) == "1222122"
}

test "an offer that's turned down can't be accepted by accident" {
  tab = open_listing(notes)
  tab.click(css("#line-2"))
  tab.press("left")
  tab.click("No thanks")
  tab.press("enter")
  expect drawn_levels(tab) == "1223123" and tab.count(css(".offer")) == 0
}

test "a fixed depth holds while its parent moves, until it's let go" {
  tab = open_listing("1. a|가. b|① c")
  tab.click(css("#line-2"))
  tab.click("Fix depth")
  tab.press("up")
  tab.press("left")
  tab.press("left")
  expect drawn_levels(tab) == "113"
  tab.press("down")
  tab.press("p")
  expect drawn_levels(tab) == "112"
}

test "a marker that's really text can be kept" {
  tab = open_listing("1. a|* b")
  tab.click(css("#line-1"))
  tab.click("Keep marker")
  expect drawn_words(tab) == "a * b" and tab.texts(css(".tree .marker")) == ["1."]
}

test "a correction that's made again is offered again" {
  tab = open_listing(notes)
  tab.click(css("#line-2"))
  for key in ["left", "escape", each("right", "ctrl+z"), "left"] { tab.press(key) }
  expect tab.is_visible("Move 2 similar lines to level 2 too?")
}

test "whichever two keys came before, a fresh correction is offered to its peers" {
  set_time_limit(120s)
  keys: List<Text> = ["left", "right", "escape", "e", "ctrl+z"]
  tab = open_listing(notes)
  tab.click(css("#line-2"))
  tab.press("left")
  for first in keys {
    for second in keys {
      for key in [first, second, "right", "right", "left"] {
        if key != "ctrl+z" or tab.count(css(".pin")) > 0 { tab.press(key) }
      }

      expect drawn_levels(tab) == "1223123" and tab.count(css(".offer")) == 1
      tab.press("escape")
    }
  }
}

test "why a figure was kept can be found out without a mouse" {
  tab = open_listing("1. a|1.5kg")
  tab.press_in("Outline", "end")
  expect tab.has_text(
    css(".reason"),
    "This is a figure and not numbering, so it stays in the text.",
  )
}

const box = "1. 구성|-본체|-500ml 물통|-2m 전원선|-18℃ 보냉 가방|-설명서"

test "Make item says what would come off, offers the like lines, and is undone a step at a time" {
  tab = open_listing(box)
  tab.click(css("#line-1"))
  expect tab.is_disabled("Make item") and not tab.has_text(css(".reason"), "Make item")
  tab.press("down")
  expect tab.has_text(css(".reason"), "“Make item” would take off “-”.")
  if each(true, false) { tab.click("Make item") } else { tab.press("m") }
  expect tab.attribute("Make item", "aria-pressed") == "true"
  expect tab.texts(css(".offered small")) == ["line 4", "would take off “-”"]
  expect tab.texts(css(".written")) == ["-2m 전원선"]
    and tab.texts(css(".peer .words")) == ["-2m 전원선"]
  tab.press("enter")
  expect drawn_levels(tab) == "122232" and tab.count(css(".finding, .offer")) == 0
  expect tab.count(css("#line-2 .made, #line-3 .made")) == 2 and tab.count(css(".made")) == 2
  expect copied_lines(tab)
    == "1. 구성|(1) 본체|(2) 500ml 물통|(3) 2m 전원선|-18℃ 보냉 가방|(4) 설명서"
  tab.click("Undo")
  expect drawn_words(tab) == "구성 본체 500ml 물통 -2m 전원선 -18℃ 보냉 가방 설명서"
  tab.click("Make item")
  expect tab.count(css(".made")) == 0 and drawn_levels(tab) == "123332"
}

test "a line that's unticked is left out, and isn't offered again by itself" {
  tab = open_listing("1. 도수|- 2.00 디옵터|2. 크기|- 90 / 95|- 120g|- 5℃ 이하 보관|- 2개 묶음")
  tab.click(css("#line-1"))
  tab.click("Keep marker")
  tab.click(css("#line-3"))
  expect tab.has_text(css(".reason"), "“Make item” would take off “-”, as now, and nothing more.")
  tab.click("Make item")
  expect tab.texts(css(".written")) == ["- 120g", "- 2개 묶음"]
  for text in ["- 120g", "- 2개 묶음"] { tab.click(css(".written", text: text)) }
  expect tab.is_disabled("Make 0 items")
  tab.click(css(".written", text: "- 120g"))
  expect tab.texts(css(".peer .words")) == ["120g"]
  tab.click("Make 1 item")
  tab.press("enter")
  expect tab.texts(css(".finding small")) == ["line 7"] and tab.count(css(".offer")) == 0

  for _ in 0..2 { tab.press("m") }
  expect tab.is_visible("Make 1 similar line an item too?") and tab.is_visible("Make 1 item")
}

test "an offer of items that isn't in view can't be accepted" {
  tab = open_listing(box)
  tab.click(css("#line-2"))
  tab.press("m")
  tab.press(each("escape", "down", "m", "k", "ctrl+z", "right"))
  expect tab.count(css(".offered")) == 0
  tab.press("enter")
  expect tab.texts(css("#line-3 .words")) == ["-2m 전원선"]
}

test "an offer of items comes before one of depths, and Enter accepts just the one" {
  tab = open_listing("1. a|- 5kg|- 6kg")
  tab.click(css("#line-1"))
  for key in ["left", "m"] { tab.press(key) }
  expect tab.count(css(".offer")) == 1
  tab.press("enter")
  expect tab.count(css(".made")) == 2 and drawn_levels(tab) == "112"
}

test "a label that could be made an item says that it would keep its word" {
  tab = open_listing("1. a|TIP 3 흔들기")
  tab.click(css("#line-1"))
  expect tab.has_text(css(".reason"), "“Make item” would renumber “TIP 3”, and keep its word.")
}
