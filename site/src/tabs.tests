// These say which of several tabs' descriptions a new tab opens.
import test_tabs { BrowserTab, css, open_tab }
import ./browsing { drawn_words, open_listing }
import ./commands { Command }

with test_tabs

fn finish_today_in_another_tab() {
  tab = open_tab("/")
  tab.click("New description")
  tab.paste("The seller's description", "1. 오늘 상품\n- 질식 위험")
  tab.click("Find the outline")
  tab.click("Mark line 2 essential")
  tab.close()
}

// Returns the words that a new tab opens with, and those of its starred lines.
fn in_a_new_tab() -> (Text, List<Text>) {
  tab = open_tab("/")
  found = (drawn_words(tab), tab.texts(css(".fact-words")))
  tab.close()
  found
}

test "an old tab's work is the latest only once it's changed" {
  set_time_limit(120s)
  yesterday = open_listing("1. 어제 상품")
  finish_today_in_another_tab()
  yesterday.click("Open all")
  yesterday.click(css("#line-0"))
  yesterday.press("left")
  expect in_a_new_tab() == ("오늘 상품 질식 위험", ["질식 위험"])
  yesterday.click("Mark line 1 essential")
  expect in_a_new_tab() == ("어제 상품", ["어제 상품"])
}

test "Undo with nothing to undo, in an empty tab, leaves the latest work alone" {
  set_time_limit(120s)
  empty = open_tab("/")
  open_listing("1. 오늘 상품").close()
  empty.press_in("Try it in English", "ctrl+z")
  empty.close()
  expect in_a_new_tab().0 == "오늘 상품"
}

// Returns all that the outline shows of the description, without what's selected.
fn drawn_work(tab: BrowserTab) -> List<List<Text>> {
  parts = [".words", ".line:has(.pin)", ".essential", "[aria-expanded=false]", ".cut + .line"]
  parts.map(part => tab.texts(css(".tree {part}")))
}

test "any key or button makes its tab's work the latest just if it changes what's drawn" {
  set_time_limit(120s)
  tab = open_listing("1. a|- b|2. c")

  // A star opens its section, but the line remembers its fold.
  if each(false, true) {
    for button in ["Fold line 1", "Mark line 1 essential"] { tab.click(button) }
  }

  tab.reload()
  tab.click(css("#line-0"))
  buttons: List<Text> = ["Open all", "Fold level 2", "Fold all", "Fold all", "Open all"]
  keys: List<Text> = ["ctrl+z", "ctrl+y", "enter", "escape"]
  other_work = `{"source":"other"}`
  for step in keys + buttons + keys + Command.all.map(command => Text(command.keys)) {
    tab.store(:local, "latest-listing", other_work)
    before = drawn_work(tab)
    if buttons.has(step) { tab.click(step) } else { tab.press_in("Outline", step) }
    is_replaced = tab.stored(:local, "latest-listing") != some(other_work)
    expect (step, is_replaced) == (step, drawn_work(tab) != before)
  }
}
