import test_tabs { css }
import ./browsing { open_listing }

with test_tabs

test "the copied text is in the editor's order and scheme, with the folded lines too" {
  tab = open_listing("★ 소개|① 면 100%|③ 국내산|★ 크기|1.5m 폭")
  tab.click(css("#line-3"))
  tab.click("Move up")
  tab.click("Fold all")
  tab.click("Copy")
  expect tab.is_visible("The new numbers hide 1 thing still to check.")
  tab.click("Korean official")
  tab.click("Copy text")
  expected = "1. 크기\n  1.5m 폭\n\n2. 소개\n  가. 면 100%\n  나. 국내산\n"
  expect tab.copied() == expected and tab.value("Numbered text") == expected
  expect tab.is_visible("Copied the numbered text.")
}

test "the copied HTML has the folds" {
  tab = open_listing("1. a|- b")
  tab.click("Fold all")
  tab.click("Copy")
  expect tab.count(css(".caution")) == 0
  tab.click("Decimal")
  tab.click("Copy HTML")
  expect tab.copied()
    == "<details><summary style='margin-left:0em'><b>1. a</b></summary><div style='margin-left:1em'>1.1. b</div></details>\n"
}

test "a starred line is outside the folds of the copied HTML, in the editor's order" {
  tab = open_listing("1. a|- b|- c")
  tab.click("Mark line 3 essential")
  tab.click("Move up")
  tab.click("Fold all")
  tab.click("Copy")
  tab.click("Copy HTML")
  expect (tab.copied() else "").lines() == [
    "<div style='margin-left:0em'><b>1. a</b></div>",
    "<details><summary style='margin-left:1em'>(1) c</summary><div style='margin-left:1em'>(2) b</div></details>",
  ]
}
