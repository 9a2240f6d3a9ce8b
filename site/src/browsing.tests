// Steps and readings that the page tests share.
import test_tabs { BrowserTab, css, open_tab }

// Pastes lines that have a bar between them.
pub fn open_listing(lines: Str) -> BrowserTab {
  tab = open_tab("/")
  tab.paste("The seller's description", lines.replace("|", "\n"))
  tab.click("Find the outline")
  tab
}

pub fn drawn_words(tab: BrowserTab) -> Text { tab.texts(css(".tree .words")).join(" ") }

// Returns the copied lines without their indents, and with a bar between them.
pub fn copied_lines(tab: BrowserTab) -> Text {
  tab.click("Copy")
  written = tab.value("Numbered text")
  tab.click("Correct")
  written.lines().filter(line => line != "").map(line => line.trim_start()).join("|")
}

// Returns a digit for each drawn line's level, in the order of their ids.
pub fn drawn_levels(tab: BrowserTab) -> Text {
  var levels = ""
  for id in 0..20 {
    if tab.count(css("#line-{id}")) == 1 {
      levels.add(tab.attribute(css("#line-{id}"), "aria-level") else "?")
    }
  }

  levels
}

pub fn edit_text(tab: BrowserTab, lines: Str) {
  tab.click("Edit text")
  tab.type("Text", lines.replace("|", "\n"))
  tab.click("Apply")
}

pub fn shown_warnings(tab: BrowserTab) -> List<Text> { tab.texts(css("[data-kind=warning]")) }

pub fn copied_html(tab: BrowserTab) -> Text {
  tab.click("Copy")
  tab.click("Copy HTML")
  tab.click("Correct")
  tab.copied() else panic("nothing was copied")
}

// Returns the phone's rows, apart from the blank ones, with a bar between them.
pub fn phone_rows(tab: BrowserTab) -> Text {
  pieces = tab.texts(css(".phone-row .label, .phone-row .text, .phone-row.rest"))
  pieces
    .filter(piece => piece != "")
    .map(piece => if piece.ends_with(".") or piece.ends_with(")") {
      "{piece} "
    } else {
      "{piece}|"
    })
    .join("")
    .trim_suffix("|")
}

pub fn drawn_stars(tab: BrowserTab) -> List<Text> { tab.texts(css(".tree .essential .words")) }
