import test_tabs { BrowserTab, becomes_true, css, wait }
import ./browsing { drawn_levels, drawn_words, edit_text, open_listing }

with test_tabs

test "a missing item is added in the text, and the corrections are still there" {
  tab = open_listing("1. a|3. c|※ note")
  tab.click(css("#line-2"))
  tab.click("Outdent")
  tab.click("Essential")
  tab.click("Edit text")
  tab.type("Text", "")
  expect tab.is_disabled("Apply")
  tab.paste("Text", "1. a\n2. b\n3. c\n※ note")
  tab.click("Apply")
  expect drawn_words(tab) == "a b c note" and drawn_levels(tab) == "1111"
  expect tab.texts(css(".fact-words")) == ["note"] and tab.is_visible("No numbers are skipped.")
}

test "a canceled edit changes nothing, and isn't there next time" {
  tab = open_listing("1. a")
  tab.click("Edit text")
  tab.type("Text", "1. b")
  tab.click("Cancel")
  tab.click("Edit text")
  expect tab.value("Text") == "1. a"
}

test "an item that's buried in another line is split out, by mouse or by key" {
  tab = open_listing("① a ② b|③ c")
  if each(true, false) { tab.click("Split it out") } else { tab.press_in("Split it out", "enter") }
  expect drawn_words(tab) == "a b c" and tab.count(css(".gap")) == 0
  expect tab.texts(css(".tree [aria-selected=true] .words")) == ["b"]
  tab.click("Undo")
  expect drawn_words(tab) == "a ② b c"
}

test "a description that was cleared comes back with Undo" {
  tab = open_listing("1. a|- b")
  tab.click("Fold all")
  tab.click("New description")
  expect tab.value("The seller's description") == ""
  tab.click("Undo")
  expect drawn_words(tab) == "a"
}

test "undoing an edit of the text doesn't leave some other line selected" {
  tab = open_listing("① a ② b|③ c")
  tab.click("Split it out")
  tab.click("Undo")
  expect tab.count(css(".tree [aria-selected=true]")) == 0 and tab.is_disabled("Essential")
}

test "an edit that drops a star or a fixed depth says so" {
  tab = open_listing("1. a|- shrimp|2. b")
  tab.click("Mark line 2 essential")
  tab.click("Edit text")
  tab.type("Text", "1. a\n- shrimp\n2. bb")
  tab.click("Apply")
  expect not tab.has_text(css("body"), "was lost")
  tab.click("Edit text")
  tab.type("Text", "1. a\n- 새우\n- 밀\n2. bb")
  tab.click("Apply")
  wait(10s)
  expect tab.is_visible("A star or a fixed depth was lost with “shrimp”. Undo brings it back.")
}

// Tab indents in this field, so Escape and then Tab is the only way out of it.
test "an edit can be applied by the keys alone" {
  tab = open_listing("1. a")
  tab.click("Edit text")
  tab.press("escape")
  expect tab.count(css("dialog")) == 0
  tab.click("Edit text")
  tab.type("Text", "1. b")
  for _ in 0..each(1, 3) { tab.press("escape") }
  for key in ["tab", "tab", "enter"] { tab.press(key) }
  expect drawn_words(tab) == "b"
}

const warnings = "1. Warnings|- Contains peanuts and is not safe for children|- Keep cold"

fn edit_warnings(lines: Str) -> BrowserTab {
  tab = open_listing(warnings)
  tab.click("Mark line 2 essential")
  tab.click("Fold line 1")
  edit_text(tab, lines)
  tab
}

test "a line that's added beside a reworded starred one is quoted, until that's dismissed" {
  set_time_limit(120s)
  tab = edit_warnings("1. Warnings|- Contains peanuts|- Never give it to children|- Keep cold")
  expect tab.texts(css(".fact-words")) == ["Contains peanuts"]
  wait(10s)
  warning = "A starred line was changed, and the new line beside it has no star: "
    + "“Never give it to children”. Star it too if it's essential."
  expect tab.is_visible(warning)
  tab.click("Dismiss")
  expect becomes_true(2s, () => not tab.is_visible(warning))
}

test "a line that's added beside an unchanged starred one gives no warning" {
  tab = edit_warnings(warnings.replace("|- Keep", "|- Never give it to children|- Keep"))
  expect tab.count(css("[data-kind=warning]")) == 0
}
