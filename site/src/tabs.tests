// These say which of several tabs' descriptions a new tab opens.
import test_tabs { BrowserTab, css, open_tab }
import ./browsing { drawn_words, open_listing }

with test_tabs

fn finish_today_in_another_tab() {
  tab = open_tab("/")
  tab.click("New description")
  tab.paste("The seller's description", "1. 오늘 상품\n- 질식 위험")
  tab.click("Find the outline")
  tab.click("Mark line 2 essential")
  tab.close()
}

// Returns the words that a new tab opens with, and those of its starred lines.
fn in_a_new_tab() -> (Text, List<Text>) {
  tab = open_tab("/")
  found = (drawn_words(tab), tab.texts(css(".fact-words")))
  tab.close()
  found
}

test "an old tab's work is the latest only once it's changed" {
  set_time_limit(120s)
  yesterday = open_listing("1. 어제 상품")
  finish_today_in_another_tab()
  yesterday.click("Open all")
  yesterday.click(css("#line-0"))
  yesterday.press("left")
  expect in_a_new_tab() == ("오늘 상품 질식 위험", ["질식 위험"])
  yesterday.click("Mark line 1 essential")
  expect in_a_new_tab() == ("어제 상품", ["어제 상품"])
}

test "Undo with nothing to undo, in an empty tab, leaves the latest work alone" {
  set_time_limit(120s)
  empty = open_tab("/")
  open_listing("1. 오늘 상품").close()
  empty.press_in("Try it in English", "ctrl+z")
  empty.close()
  expect in_a_new_tab().0 == "오늘 상품"
}
