import test_tabs { BrowserTab, css }
import ./browsing { drawn_levels, drawn_words, open_listing }

with test_tabs

test "skipped numbers are listed and drawn in place, and the list leads to each" {
  tab = open_listing("1. a||가. b|다. c|2. d|2. e")
  expect tab.texts(css(".finding b")) == ["Skips 나.", "Repeats 2."]
  expect tab.texts(css(".finding small")) == ["line 4", "line 6"]
  expect tab.texts(css(".gap"))[0] == "Skips 나. · The seller may have left something out."
  tab.click(css(".finding", showing: "Repeats 2."))
  expect tab.texts(css(".tree [aria-selected=true] .words")) == ["e"]
}

test "a correction exposes a skipped number, and moving its peers closes the gap" {
  tab = open_listing("1. a|① b|② c|③ d")
  expect tab.is_visible("No numbers are skipped.")
  tab.click(css("#line-1"))
  tab.press("left")
  expect tab.texts(css(".gap")) == ["Skips ① · See line 2, in another list."]
  expect not tab.is_visible("No numbers are skipped.")
  tab.click("Move all 2")
  expect tab.is_visible("No numbers are skipped.")
}

fn listed(tab: BrowserTab) -> List<Text> { tab.texts(css(".finding small")) }

test "a dash that may be a minus is listed and counted, until its marker is kept" {
  tab = open_listing("1. 도수|- 2.00 디옵터|- 3.50 디옵터")
  expect tab.texts(css(".finding b"))
    == ["“- 2.00 디옵터” may be a figure", "“- 3.50 디옵터” may be a figure"]
  tab.click("Copy")
  expect tab.is_visible("The new numbers hide 2 things still to check.")
  expect tab.value("Numbered text") == "1. 도수\n  (1) 2.00 디옵터\n  (2) 3.50 디옵터\n"

  tab.click(css(".finding", showing: "line 2"))
  tab.click("Keep marker")
  expect listed(tab) == ["line 3"]
  tab.click("Copy")
  expect tab.value("Numbered text") == "1. 도수\n  - 2.00 디옵터\n  (1) 3.50 디옵터\n"
  tab.click("Undo")
  expect listed(tab) == ["line 2", "line 3"]
}

test "a possible figure is listed after a skipped number, though its line comes first" {
  tab = open_listing("1. 용량|2. 5L 생수|① 220V|- 면 100%|4. 배송")
  expect tab.texts(css(".finding b")) == ["Skips 3.", "“2. 5L 생수” may be a figure"]
  expect listed(tab) == ["line 5", "line 2"]
}

test "a two-part number may be a figure, if it's the only item of its list" {
  tab = open_listing("1. 소재|2. 크기|3. 출고|3.1. 출고 예정")
  expect tab.texts(css(".finding b")) == ["“3.1. 출고 예정” may be a figure"]
  expect listed(tab) == ["line 4"]
  tab.click("Edit text")
  tab.type("Text", "1. 소재\n2. 크기\n3. 출고\n3.1. 출고 예정\n3.2. 반품")
  tab.click("Apply")
  expect drawn_words(tab) == "소재 크기 출고 출고 예정 반품" and listed(tab) == []
}

test "going to a possible figure says what to do, and changes nothing" {
  tab = open_listing("1. 도수|- 2.00 디옵터|- 면")
  tab.click(css(".finding"))
  expect tab.has_text(
    css(".reason"),
    "If its marker is the front of a figure, choose “Keep marker”.",
  )
  expect drawn_words(tab) == "도수 2.00 디옵터 면" and drawn_levels(tab) == "122"
  expect tab.count(css(".gap, .pin, .tree .essential")) == 0
  tab.press("down")
  expect not tab.has_text(css(".reason"), "figure")
}

test "a number that stays in the text is listed and counted, and still copied" {
  tab = open_listing("1. 소재|2. 크기|7. 배송")
  expect tab.texts(css(".finding b")) == ["Keeps its 7."] and listed(tab) == ["line 3"]
  expect not tab.is_visible("No numbers are skipped.")
  tab.click("Copy")
  expect tab.is_visible("The new numbers hide 1 thing still to check.")
  expect tab.value("Numbered text") == "1. 소재\n\n2. 크기\n  7. 배송\n"
}

test "sizes and figures that lose nothing aren't listed" {
  tab = open_listing("1. 사이즈|(95) 가슴 100|(100) 가슴 105|1.5kg 이하|- 18도 이하|12. 25. 출고")
  expect listed(tab) == [] and tab.is_visible("No numbers are skipped.")
}

test "a number that's buried in a list's last item is listed and counted, until it's split out" {
  tab = open_listing("1. 색상|① 흰색 ② 검정|2. 크기")
  expect tab.texts(css(".finding b")) == ["Has ② in its middle"] and listed(tab) == ["line 2"]
  tab.click("Copy")
  expect tab.is_visible("The new numbers hide 1 thing still to check.")
  tab.click(css(".finding"))
  tab.click("Split it out")
  expect listed(tab) == []
  tab.click("Copy")
  expect tab.value("Numbered text") == "1. 색상\n  (1) 흰색\n  (2) 검정\n\n2. 크기\n"
}

test "a number that's meant to stay is settled by Keep marker, which can be taken back" {
  tab = open_listing("(1) 사이즈|(95) 가슴 100|면")
  tab.click(css(".finding"))
  tab.click("Keep marker")
  expect listed(tab) == [] and drawn_words(tab) == "사이즈 (95) 가슴 100 면"
  tab.click("Keep marker")
  expect listed(tab) == ["line 2"]
  tab.press("down")
  expect tab.is_disabled("Keep marker")
}

test "a line that's listed for its old number isn't also called a figure" {
  tab = open_listing("1. 소재|1.5kg|7. 배송")
  tab.click(css(".finding"))
  expect tab.count(css("#line-1 .kept")) == 1 and tab.count(css("#line-2 .kept")) == 0
  expect not tab.has_text(css(".reason"), "figure")
}
