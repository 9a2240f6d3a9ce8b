// These follow the cut through the page, from the command to the phone and the copies, and then
// through Edit text.
import test_tabs { BrowserTab, css }
import ./browsing { copied_html, copied_lines, drawn_words, edit_text, open_listing, phone_rows }
import ./helpers { outline_of, revised, words_where }
import ./outline { Outline }
import ./revising { split }

const listing = "1. 소개|- 가볍다|2. 소재|- 면|- 마|3. 세탁|- 손세탁"

fn select(tab: BrowserTab, line_number: Int) { tab.click(css("#line-{line_number - 1}")) }

fn cut_at(tab: BrowserTab, line_number: Int) {
  select(tab, line_number)
  tab.click("More from here")
}

// Returns the words of each line that Correct draws a cut above.
fn below_cut(tab: BrowserTab) -> List<Text> { tab.texts(css(".cut + .line .words")) }

test "the command is possible at level 1, but not on the first line" with test_tabs {
  tab = open_listing(listing)
  for line_number in 1..=7 {
    select(tab, line_number)
    expect tab.is_disabled("More from here") == (line_number is not 3 | 6)
  }

  for line_number in [1, 4] {
    select(tab, line_number)
    tab.press("r")
    expect below_cut(tab) == []
  }
}

test "setting, moving and removing the cut are each one step of Undo" with test_tabs {
  tab = open_listing(listing)
  cut_at(tab, 3)
  expect below_cut(tab) == ["소재"] and tab.attribute("More from here", "aria-pressed") == "true"
  select(tab, 6)
  expect tab.attribute("More from here", "aria-pressed") == "false"
  tab.press("r")
  expect below_cut(tab) == ["세탁"]
  tab.press("r")
  expect below_cut(tab) == []
  for expected in ["세탁", "소재", ""] {
    tab.click("Undo")
    expect below_cut(tab).join("") == expected
  }
}

test "Correct and Arrange show the cut, and still list what comes after it" with test_tabs {
  tab = open_listing(listing)
  cut_at(tab, 3)
  expect tab.texts(css(".cut")) == ["Cut · The rest is behind 더보기."]
  expect drawn_words(tab) == "소개 가볍다 소재 면 마 세탁 손세탁"
  tab.click("Arrange")
  expect tab.texts(css(".title")) == ["1. 소개", "2. 소재", "3. 세탁"]
  expect tab.texts(css(".section-card:has(.cut) .title")) == ["2. 소재"]
  tab.drag(css(".title", text: "2. 소재"), css(".title", text: "3. 세탁"))
  expect tab.texts(css(".section-card:has(.cut) .title")) == ["3. 소재"]
}

test "a cut that has no effect says why, and can still be removed" with test_tabs {
  (key, why) = each(("alt+up", "first"), ("right", "deeper than level 1"))
  tab = open_listing(listing)
  cut_at(tab, 3)
  tab.press(key)
  expect tab.texts(css(".cut.idle")) == ["Cut · It has no effect while this line is {why}."]
  tab.click("More from here")
  expect below_cut(tab) == [] and tab.is_disabled("More from here")
}

test "the folding buttons and Make item leave the cut alone" with test_tabs {
  tab = open_listing(listing + "|-30도 물")
  cut_at(tab, 3)
  select(tab, 8)
  for button in ["Make item", "Fold all", "Fold level 2", "Open all"] {
    tab.click(button)
    expect below_cut(tab) == ["소재"]
  }
}

test "the copied HTML has the cut, and the copied text has every line and no 더보기"
    with test_tabs {
  tab = open_listing(listing)
  uncut = copied_html(tab).lines().map(line => "{line}\n")
  cut_at(tab, 3)
  (above, below) = (uncut[..2].join(""), uncut[2..].join(""))
  expect copied_html(tab) == "{above}<details><summary>더보기</summary>\n{below}</details>\n"
  expect copied_lines(tab) == "1. 소개|(1) 가볍다|2. 소재|(1) 면|(2) 마|3. 세탁|(1) 손세탁"
}

test "the phone has the lines above the cut, and a row for the rest" with test_tabs {
  tab = open_listing(listing)
  cut_at(tab, 3)
  expect phone_rows(tab) == "1. 소개|(1) 가볍다|더보기 5 lines"
  expect tab.count(css(".thumbnail rect")) == 3
}

test "the row follows the cut when that's moved, and removing it leaves no trace" with test_tabs {
  tab = open_listing(listing)
  uncut = copied_html(tab)
  cut_at(tab, 3)
  cut_at(tab, 6)
  expect tab.texts(css(".rest")) == ["더보기 2 lines"]
  tab.click("Undo")
  expect tab.texts(css(".rest")) == ["더보기 5 lines"]
  cut_at(tab, 3)
  expect tab.count(css(".rest")) == 0 and copied_html(tab) == uncut
}

test "the row counts the folded lines too, and is the same after Open all" with test_tabs {
  tab = open_listing(listing)
  tab.click("Fold line 3")
  tab.click("More from here")
  expect tab.texts(css(".rest")) == ["더보기 5 lines"] and tab.texts(css(".tucked")) == ["+2"]
  tab.click("Open all")
  expect tab.texts(css(".rest")) == ["더보기 5 lines"]
}

test "the cut moves with its section, and has no effect while that's first" with test_tabs {
  tab = open_listing(listing)
  cut_at(tab, 6)
  tab.click("Move up")
  expect phone_rows(tab) == "1. 소개|(1) 가볍다|더보기 5 lines"
  tab.click("Move up")
  expect phone_rows(tab) == "1. 세탁|(1) 손세탁|2. 소개|(1) 가볍다|3. 소재|(1) 면|(2) 마"
  expect not copied_html(tab).contains("더보기")
  tab.click("Move down")
  expect phone_rows(tab) == "1. 소개|(1) 가볍다|더보기 5 lines"
}

test "the screens go by what's shown, and clicking the row removes the cut" with test_tabs {
  tab = open_listing(List.filled_by(30, at => "{at + 1}. 항목|- 내용").join("|"))
  expect tab.texts(css(".length")) == ["4 phone screens"]
  cut_at(tab, 11)
  expect tab.texts(css(".length")) == ["1 phone screen was 4"]
  tab.click("더보기 50 lines")
  expect tab.texts(css(".length")) == ["4 phone screens"] and below_cut(tab) == []
  tab.press("ctrl+z")
  expect tab.texts(css(".rest")) == ["더보기 50 lines"]
}

test "a line that's starred behind the cut comes into view, and its distance is counted"
    with test_tabs {
  tab = open_listing(listing)
  cut_at(tab, 3)
  tab.click("Mark line 5 essential")
  expect phone_rows(tab) == "1. 소개|(1) 가볍다|2. 소재|더보기 1 line|(2) 마|더보기 2 lines"
  expect tab.texts(css(".distance")) == ["0.1 screens before it"]
  expect tab.texts(css(".cut")) == ["Cut · The rest is behind 더보기, apart from what's essential."]
  tab.click("더보기 2 lines")
  expect tab.count(css(".rest")) == 0 and tab.texts(css(".fact-words")) == ["마"]
}

test "the cut outlasts a reload and Edit text, until its line is deleted" with test_tabs {
  tab = open_listing(listing)
  cut_at(tab, 3)
  tab.reload()
  expect tab.texts(css(".rest")) == ["더보기 5 lines"]
  edit_text(tab, listing.replace("- 마", "- 마|- 울"))
  expect tab.texts(css(".rest")) == ["더보기 6 lines"]
  edit_text(tab, "1. 소개|- 가볍다|3. 세탁|- 손세탁")
  expect phone_rows(tab) == "1. 소개|(1) 가볍다|2. 세탁|(1) 손세탁" and below_cut(tab) == []
}

fn cut_words(shape: Outline) -> List<Text> { words_where(shape, line => shape.has_cut(line)) }

test "the cut goes wherever its line's fold does" {
  (edited, expected) = each(
    ("이름|1. 소개|- 가볍다|2. 소재|- 면|3. 세탁|- 손세탁", "소재"),
    ("1. 소개|- 가볍다|2. 소재 안내|- 면|3. 세탁|- 손세탁", "소재 안내"),
    ("1. 소재|- 면|2. 소개|- 가볍다|3. 세탁|- 손세탁", "소재"),
    ("1. 소개|- 가볍다|① 소재|- 면|2. 세탁|- 손세탁", "소재"),
    ("1. 소개|- 가볍다|3. 세탁|- 손세탁", ""),
    ("1. 소개|- 가볍다|2. 세탁|- 손세탁", ""),
  )
  var shape = outline_of("1. 소개|- 가볍다|2. 소재|- 면|3. 세탁|- 손세탁")
  shape.set_cut(2)
  shape.set_folded(2, true)
  after = revised(shape, edited)
  expect cut_words(after).join("|") == expected
  expect after.lines.all(line => line.is_folded == after.has_cut(line))
}

test "a new line doesn't get a cut when there was none" {
  expect revised(outline_of("1. a|2. b"), "1. a|2. b|3. c").cut_id is none
}

test "the cut stays above the first piece of a split line, and with a line below one" {
  var shape = outline_of("1. 소개|2. 소재 3. 세탁|4. 배송")
  (id, expected) = each((1, "소재"), (2, "배송"))
  shape.set_cut(Size(id))
  expect cut_words(split(shape, 1, "3. 세탁")) == [expected]
  expect cut_words(revised(shape, "1. 소개|2. 소재|3. 세탁|4. 배송")) == [expected]
}
