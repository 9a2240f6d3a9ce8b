// These are about the warnings after Edit text. Those for a renamed heading or a moved line are in
// renaming.tests and moving.tests.
import test_tabs { css }
import ./browsing { drawn_stars, edit_text, open_listing, shown_warnings }
import ./commands { Command }
import ./helpers { Pick, outline_of, revised, starred_ids, starred_words, text_of, warnings }
import ./revising { revise }

test "one edit can expose a line, lose a fixed depth and add a line beside a star" with test_tabs {
  set_time_limit(120s)
  tab = open_listing(
    "1. 안내|- 국내산|- 새우 함유|※ 냉동 보관|2. 배송|- 택배|- 제주 추가|3. 주의|- 질식 위험"
  )
  for number in [3, 9] { tab.click("Mark line {number} essential") }
  tab.click(css("#line-6"))
  tab.click("Fix depth")
  edit_text(
    tab,
    "1. 안내|- 새우 함유|- 국내산|※ 냉동 보관|2. 배송|- 택배|3. 주의|- 질식 위험 있음|- 화기 엄금",
  )
  expect drawn_stars(tab) == ["새우 함유", "질식 위험 있음"] and shown_warnings(tab).size == 3
  for warning in [
    "“냉동 보관” is no longer in an essential section. Star it, or choose Undo.",
    "A star or a fixed depth was lost with “제주 추가”. Undo brings it back.",
    "A starred line was changed, and the new line beside it has no star: “화기 엄금”. "
      + "Star it too if it's essential.",
  ] {
    expect tab.is_visible(warning)
  }
}

test "fixed depths that are lost are reported even if nothing is starred" {
  var shape = outline_of("1. 소개|- 가볍다|- 얇다|2. 배송|- 택배")
  Command.outdent.apply(edit shape, 2)
  Command.pin.apply(edit shape, 4)
  expect warnings(shape, revised(shape, "1. 소개|- 가볍다|2. 배송"))
    == ["Stars or fixed depths were lost with “얇다” and 1 other line. Undo brings them back."]
}

test "a star that's joined onto a line of another section may have moved" {
  var shape = outline_of("1. 주의|- 새우 함유|2. 세탁|- 손세탁|3. 배송|- 택배")
  shape.set_essential(1, true)
  after = revised(shape, "1. 주의|2. 세탁|- 손세탁|3. 배송|- 택배 새우 함유")
  expect starred_ids(after) == [4]
  expect warnings(shape, after)
    == ["A star may have moved to another section. Check that it belongs on “택배 새우 함유”."]
}

fn unstarred(before: Outline, after: Outline) -> List<Line> {
  find_unstarred(revise(before, after.reading.source))
}

type Position = Int where 0 <= it < 9

test "every star and fixed depth is either carried over or reported" (
  first: List<Pick>,
  second: List<Pick>,
  marked: Position,
) {
  var shape = outline.read("{text_of(first)}\n※ note")
  at = marked % shape.lines.size
  if each(true, false) { shape.set_essential(at, true) } else { shape.set_depth(at, 0) }
  revision = revise(shape, text_of(second))
  is_carried = revision.after.lines.any(line => line.is_essential or line.is_pinned)
  expect find_dropped(revision) == if is_carried { [] } else { [shape.lines[at]] }
}

table Half   | first: Str                 | second: Str {
  as_it_was  | "Contains peanuts"         | "not safe for children"
  longer     | "Contains peanuts and soy" | "It is not safe for children"
  reworded   | "Contains nuts"            | "Never give it to children"
  translated | "땅콩 함유"                | "어린이 금지"
}

test "however a starred line is cut in two and reworded, no half is folded away silently" (
  first: Half,
  second: Half,
  is_swapped: Bool,
  is_moved: Bool,
  keeps_neighbors: (Bool, Bool),
) {
  (above, below) = (each("", "|- Keep cold"), each("", "|- Eat soon", "|2. Delivery"))
  var shape = outline_of("1. Warnings{above}|- Contains peanuts, not safe for children{below}")
  starred = if above.is_empty() { 1 } else { 2 }
  shape.set_essential(starred, true)
  if is_moved { shape.move_section(starred, 1) }
  shape.fold_at(0)

  var halves = [first.first, second.second]
  if is_swapped { halves.reverse() }
  head = if keeps_neighbors.0 { above } else { "" }
  tail = if keeps_neighbors.1 { below } else { "" }
  after = revised(shape, "1. Warnings{head}|- {halves[0]}|- {halves[1]}{tail}")
  said = warnings(shape, after).join(" ")
  shown = folding.find_shown(after.lines)
  for at, line in after.lines {
    if shown[at] or not halves.has(after.words(line)) { continue }
    expect said.contains("“{after.words(line)}”") or said.contains("was lost with “Contains")
  }
}

// The line in the middle has the star.
fn unstarred_after(edited: Str) -> List<Text> {
  var shape = outline_of("1. 안내|① 냉동 보관|② 새우 함유, 어린이 주의|③ 국내산")
  shape.set_essential(2, true)
  after = revised(shape, "1. 안내|{edited}")
  unstarred(shape, after).map(line => Text(after.words(line)))
}

test "just the new lines that touch a reworded starred one are reported" {
  expect unstarred_after("① 냉동 보관|② 밀|③ 새우 함유|④ 아이 금지|⑤ 국내산") == ["밀", "아이 금지"]
  expect unstarred_after("① 냉동 보관|② 새우 함유||③ 아이 금지|④ 밀|⑤ 국내산") == ["아이 금지"]
  expect unstarred_after("① 냉동 보관|② 새우 함유|③ 어린이 주의|④ 밀|⑤ 국내산") == ["밀"]
  expect unstarred_after("① 냉동|② 보관|③ 새우 함유|④ 국내산") == ["보관"]
  expect unstarred_after("① 냉동 보관: 새우 함유, 어린이 주의|② 밀|③ 대두|④ 국내산") == ["밀"]
  expect unstarred_after("① 냉동 보관|② 새우 함유|③ 아이 금지") == ["아이 금지"]
}

test "nothing is reported unless the starred words changed and a line was added beside them" {
  edited = each(
    "① 냉동 보관|② 밀|③ 새우 함유, 어린이 주의|④ 대두|⑤ 국내산",
    "① 냉동 보관|② 새우 함유|③ 국내산",
    "① 냉동 보관|② 새우 함유|③ 국내산 재료",
    "① 냉동 보관|② 새우 함유|③ 어린이 주의|④ 국내산",
    "① 밀|② 냉동 보관|③ 새우 함유|④ 국내산|⑤ 대두",
  )
  expect unstarred_after(edited) == []
}

test "a starred line isn't changed just because a new line makes its number count" {
  var shape = outline_of("1. 안내|6. 새우 함유")
  shape.set_essential(1, true)
  after = revised(shape, "1. 안내|5. 밀|6. 새우 함유")
  expect starred_words(after) == ["새우 함유"] and unstarred(shape, after) == []
}

test "one edit can both lose a star and leave several lines without one" {
  var shape = outline_of("1. a|- shrimp and crab|2. b|- wheat")
  for at in [1, 3] { shape.set_essential(at, true) }
  expect warnings(shape, revised(shape, "1. a|- soy|- shrimp|- lobster|2. b")) == [
    "A star or a fixed depth was lost with “wheat”. Undo brings it back.",
    "These new lines have no star, and are beside a starred line that was changed: “soy”, "
      + "“lobster”. Star any that are essential.",
  ]
}

test "a label that's alone isn't taken for a new line beside a reworded starred one" {
  var shape = outline_of("Step 01|뚜껑 열기|Step 02|붓기")
  shape.set_essential(1, true)
  expect unstarred(shape, revised(shape, "Step 01|뚜껑 살짝 열기|Step 02|붓기")) == []
}
