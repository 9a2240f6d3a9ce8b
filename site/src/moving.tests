// These follow marks through edits that move a line and leave its words as they were.
import test_tabs { css }
import ./browsing { copied_lines, drawn_words, edit_text, open_listing, shown_warnings }
import ./commands { Command }
import ./folding
import ./helpers { outline_of }
import ./lines { Line }
import ./outline { Outline }
import ./revising
import ./wording

const notice = "1. 안내|- 국내산|- 새우 함유|※ 냉동 보관"
const swapped = "1. 안내|- 새우 함유|- 국내산|※ 냉동 보관"

fn exposed(words: Str) -> Text {
  "“{words}” is no longer in an essential section. Star it, or choose Undo."
}

test "a starred line that's swapped from over a note still shows, and the note is quoted"
    with test_tabs {
  set_time_limit(120s)
  tab = open_listing(notice)
  tab.click("Mark line 3 essential")
  tab.click("Fold all")
  edit_text(tab, swapped)
  expect tab.texts(css(".tree .essential .words")) == ["새우 함유"]
  expect drawn_words(tab) == "안내 새우 함유"
  expect shown_warnings(tab).size == 1 and tab.is_visible(exposed("냉동 보관"))
}

test "a kept marker goes with its words" with test_tabs {
  set_time_limit(120s)
  tab = open_listing(notice)
  tab.click(css("#line-2"))
  tab.press("k")
  edit_text(tab, swapped)
  expect copied_lines(tab) == "1. 안내|- 새우 함유|(1) 국내산|① 냉동 보관"
}

// Runs a command on one line and then edits the text. Returns the outline before and after that.
fn edit_after(listing: Str, command: Command, at: Size, edited: Str) -> (Outline, Outline) {
  var shape = outline_of(listing)
  command.apply(edit shape, at)
  shape.fold_at(0)
  (shape, revising.revise(shape, edited.replace("|", "\n")))
}

fn words_where(shape: Outline, is_chosen: pure fn(Line) -> Bool) -> List<Text> {
  shape.lines.filter(line => is_chosen(line)).map(line => Text(shape.words(line)))
}

// Expects the only star to be on a line that shows, and returns its words and the warnings.
fn follow_star(listing: Str, at: Size, edited: Str) -> (Text, List<Text>) {
  (before, after) = edit_after(listing, :essential, at, edited)
  starred = after.lines.find_where(line => line.is_essential) else panic("the star is gone")
  expect after.lines.count(line => line.is_essential) == 1
  expect folding.find_shown(after.lines)[starred]
  (after.words(after.lines[starred]), wording.edit_warnings(before, after))
}

test "a line that comes to be over a note keeps its star, and shares it with no other" {
  expect follow_star(notice, 1, swapped) == ("국내산", [])
}

test "a star goes with a line that's renumbered too" {
  expect follow_star(
    "1. 경고|① 접어서 쓰지 마십시오.|② 라텍스와 함께 쓰지 마십시오.|※ 화재 위험",
    2,
    "1. 경고|① 라텍스와 함께 쓰지 마십시오.|② 접어서 쓰지 마십시오.|※ 화재 위험",
  ) == ("라텍스와 함께 쓰지 마십시오.", [exposed("화재 위험")])
}

test "a star goes with a line into another section" {
  expect follow_star(
    "1. 상품|(1) 원산지|(2) 중량|2. 배송|(1) 오전 마감|(2) 택배사|- 제주 추가",
    5,
    "1. 상품|(1) 원산지|(2) 택배사|(3) 중량|2. 배송|(1) 오전 마감|- 제주 추가",
  ) == ("택배사", [exposed("제주 추가")])
}

test "a star goes with its line while others are renamed, mended and added" {
  expect follow_star(
    "1. 소개|- 가벼다|2. 안내|- 국내산|- 새우 함유|※ 냉동 보관",
    4,
    "1. 제품 소개|- 가볍다|- 얇다|2. 안내|- 새우 함유|- 국내산|※ 냉동 보관",
  ) == ("새우 함유", [exposed("냉동 보관")])
}

test "a fixed depth goes with its words" {
  (_, after) = edit_after(notice, :outdent, 2, swapped)
  expect words_where(after, line => line.is_pinned) == ["새우 함유"]
  expect words_where(after, line => line.depth == 0) == ["안내", "새우 함유"]
}

test "the cut goes with its words" {
  (_, after) = edit_after(
    "1. 소개|- 가볍다|2. 소재|3. 세탁|- 손세탁",
    :cut,
    3,
    "1. 소개|- 가볍다|2. 세탁|3. 소재|- 손세탁",
  )
  expect words_where(after, line => after.has_cut(line)) == ["세탁"]
}

test "a heading that's rewritten, or trades words with another, keeps its star in its place" {
  expect follow_star(notice, 2, "1. 안내|- 국내산|- 갑각류 알레르기 주의|※ 냉동 보관")
    == ("갑각류 알레르기 주의", [])
  expect follow_star(
    "1. 주의사항|- 질식 위험|2. 세탁|- 손세탁",
    0,
    "1. 세탁|- 질식 위험|2. 주의사항|- 손세탁",
  ) == ("세탁", [])
}
