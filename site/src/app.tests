import test_tabs { css, open_tab }
import ./browsing { drawn_levels, drawn_words, open_listing }

with test_tabs

test "a pasted description is drawn as an outline, with its measurements whole" {
  tab = open_listing("1. 구성|가. 만두|1.5kg|① 고기|2. 보관|-18℃")
  expect drawn_levels(tab) == "123312"
  expect drawn_words(tab) == "구성 만두 1.5kg 고기 보관 -18℃"
  expect tab.texts(css(".tree .marker")) == ["1.", "가.", "①", "2."]
  expect tab.count(css(".tree .kept")) == 2
}

test "blank text can't be opened, and real text is counted as it's typed" {
  tab = open_tab("/")
  tab.type("The seller's description", " \n\u{200B}\n")
  expect tab.is_disabled("Find the outline")
  tab.type("The seller's description", "1. a\n\n2. b")
  expect tab.is_visible("2 lines found") and not tab.is_disabled("Find the outline")
}

test "a click selects a line, and the arrows go on from it" {
  tab = open_listing("1. a|2. b|3. c")
  tab.click(css("#line-1"))
  tab.press("down")
  tab.press("down")
  expect tab.texts(css("[aria-selected=true] .words")) == ["c"]
}

test "the page fits a phone at every stage" {
  tab = open_tab("/")
  tab.resize(360, 740)
  expect not tab.overflows_horizontally(css("html"))
  tab.click("Try it in English")
  for stage in ["Arrange", "Copy", "Correct"] {
    tab.click(stage)
    expect not tab.overflows_horizontally(css("html"))
  }
}

test "going to a finding scrolls its line into view, with the line before it" {
  tab = open_tab("/")
  tab.resize(1280, 720)
  tab.click("Try it in English")
  tab.click("Arrange")
  tab.click(css(".finding", showing: "line 33"))
  tree = tab.bounding_box(css(".tree"))
  expect tab.bounding_box(css("#line-28")).y >= tree.y
  line = tab.bounding_box(css(".tree [aria-selected=true]"))
  expect line.y + line.height <= tree.y + tree.height
}

test "on a phone, an offer has room for each line's text" {
  tab = open_listing("1. a|-500ml|- 120g")
  tab.resize(360, 740)
  tab.click(css("#line-1"))
  tab.click("Make item")
  expect tab.bounding_box(css(".written")).width > 100.0
  expect not tab.overflows_horizontally(css(".dock"))
}

test "all ten tools fit in the dock, however narrow its column is" {
  tab = open_listing("1. a")
  tab.click("Large")
  for width in [320, 360, 701, 1121, 1241, 1360] {
    tab.resize(width, 1000)
    expect not tab.overflows_horizontally(css(".tools"))
  }
}
