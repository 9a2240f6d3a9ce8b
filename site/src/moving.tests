// These follow marks through edits that move a line and leave its words as they were.
import test_tabs { css }
import ./browsing {
  copied_lines, drawn_stars, drawn_words, edit_text, open_listing, shown_warnings,
}
import ./commands { Command }
import ./folding
import ./helpers { outline_of, revised, starred_words, warnings, words_where }
import ./lines { Line }
import ./outline { Outline }

const notice = "1. 안내|- 국내산|- 새우 함유|※ 냉동 보관"
const swapped = "1. 안내|- 새우 함유|- 국내산|※ 냉동 보관"

fn exposed(words: Str) -> Text {
  "“{words}” is no longer in an essential section. Star it, or choose Undo."
}

test "a starred line that's swapped from over a note still shows, and the note is quoted"
    with test_tabs {
  set_time_limit(120s)
  tab = open_listing(notice)
  tab.click("Mark line 3 essential")
  tab.click("Fold all")
  edit_text(tab, swapped)
  expect drawn_stars(tab) == ["새우 함유"]
  expect drawn_words(tab) == "안내 새우 함유"
  expect shown_warnings(tab).size == 1 and tab.is_visible(exposed("냉동 보관"))
}

test "a kept marker goes with its words" with test_tabs {
  set_time_limit(120s)
  tab = open_listing(notice)
  tab.click(css("#line-2"))
  tab.press("k")
  edit_text(tab, swapped)
  expect copied_lines(tab) == "1. 안내|- 새우 함유|(1) 국내산|① 냉동 보관"
}

// Runs a command on one line and then edits the text. Returns the outline before and after that.
fn edit_after(listing: Str, command: Command, at: Size, edited: Str) -> (Outline, Outline) {
  var shape = outline_of(listing)
  command.apply(edit shape, at)
  shape.fold_at(0)
  (shape, revised(shape, edited))
}

// Expects the only star to be on a line that shows, and returns its words and the warnings.
fn follow_star(listing: Str, at: Size, edited: Str) -> (Text, List<Text>) {
  (before, after) = edit_after(listing, :essential, at, edited)
  starred = after.lines.find_where(line => line.is_essential) else panic("the star is gone")
  expect after.lines.count(line => line.is_essential) == 1
  expect folding.find_shown(after.lines)[starred]
  (after.words(after.lines[starred]), warnings(before, after))
}

test "a line that comes to be over a note keeps its star, and shares it with no other" {
  expect follow_star(notice, 1, swapped) == ("국내산", [])
  expect follow_star(notice, 1, swapped.replace("안내", "상품 정보")) == ("국내산", [])
}

test "a star goes with a line that's renumbered too" {
  expect follow_star(
    "1. 경고|① 접어서 쓰지 마십시오.|② 라텍스와 함께 쓰지 마십시오.|※ 화재 위험",
    2,
    "1. 경고|① 라텍스와 함께 쓰지 마십시오.|② 접어서 쓰지 마십시오.|※ 화재 위험",
  ) == ("라텍스와 함께 쓰지 마십시오.", [exposed("화재 위험")])
}

test "a star goes with a line into another section" {
  expect follow_star(
    "1. 상품|(1) 원산지|(2) 중량|2. 배송|(1) 오전 마감|(2) 택배사|- 제주 추가",
    5,
    "1. 상품|(1) 원산지|(2) 택배사|(3) 중량|2. 배송|(1) 오전 마감|- 제주 추가",
  ) == ("택배사", [exposed("제주 추가")])
}

test "a star goes with its line while others are renamed, mended and added" {
  expect follow_star(
    "1. 소개|- 가벼다|2. 안내|- 국내산|- 새우 함유|※ 냉동 보관",
    4,
    "1. 제품 소개|- 가볍다|- 얇다|2. 안내|- 새우 함유|- 국내산|※ 냉동 보관",
  ) == ("새우 함유", [exposed("냉동 보관")])
}

test "a fixed depth goes with its words" {
  (_, after) = edit_after(notice, :outdent, 2, swapped)
  expect words_where(after, line => line.is_pinned) == ["새우 함유"]
  expect words_where(after, line => line.depth == 0) == ["안내", "새우 함유"]
}

test "the cut goes with its words" {
  (_, after) = edit_after(
    "1. 소개|- 가볍다|2. 소재|3. 세탁|- 손세탁",
    :cut,
    3,
    "1. 소개|- 가볍다|2. 세탁|3. 소재|- 손세탁",
  )
  expect words_where(after, line => after.has_cut(line)) == ["세탁"]
}

test "a heading that's rewritten, or trades words with another, keeps its star in its place" {
  expect follow_star(notice, 2, "1. 안내|- 국내산|- 갑각류 알레르기 주의|※ 냉동 보관")
    == ("갑각류 알레르기 주의", [])
  expect follow_star(
    "1. 주의사항|- 질식 위험|2. 세탁|- 손세탁",
    0,
    "1. 세탁|- 질식 위험|2. 주의사항|- 손세탁",
  ) == ("세탁", [])
  expect follow_star("1. 경고|① 주의|- 질식 위험", 0, "1. 주의|① 경고|- 질식 위험") == ("주의", [])
}

test "a line that's indented by hand isn't taken for the one that it changes places with" {
  (_, after) = edit_after(notice, :indent, 2, each(swapped, "{swapped}|2. 배송"))
  expect words_where(after, line => line.is_pinned) == ["새우 함유"]
}

test "a line that comes to be above an outdented note has nothing under it" {
  var shape = outline_of("- 새우 함유|※ 냉동 보관|- 국내산|※ 제주 추가")
  shape.set_essential(0, true)
  shape.set_depth(3, 0)
  after = revised(shape, "- 이름\n- 밀 함유\n※ 냉동 보관\n- 새우 함유\n※ 제주 추가")
  expect starred_words(after) == ["새우 함유"]
}

test "a line is known whether its marker comes off, stays in or was kept" {
  expect follow_star("1. 국내산|※ 냉동 보관|7. 새우 함유", 2, "1. 새우 함유|※ 냉동 보관|2. 국내산")
    == ("새우 함유", [])
  (_, after) =
    edit_after("1. 크기|① 허리|② 허리|※ 단면", :keep_marker, 2, "1. 크기|② 허리|① 허리|※ 단면")
  expect words_where(after, line => line.keeps_marker) == ["② 허리"]
}

test "a line that only its number tells apart is moved too, though it's a heading before and after" {
  var shape = outline_of("(26) 허리|(27) 허리|1. 소재|2. 세탁")
  shape.set_essential(0, true)
  for (command, at) in [(Command.make_item, 1), (:indent, 1), (:pin, 2)] {
    command.apply(edit shape, at)
  }

  after = revised(shape, "(27) 허리\n(26) 허리\n1. 소재\n2. 세탁")
  expect starred_words(after) == ["(26) 허리"]
}

test "a line that's renumbered doesn't get the star of a deleted one that had that figure" {
  (before, after) = edit_after("1. 수량|- 2|2. 소재|3. 세탁", :essential, 1, "1. 소재|2. 세탁")
  expect starred_words(after) == []
  expect warnings(before, after).any(it => it.contains("was lost with “2”"))
}

type Kind = section | item | bullet | inner_bullet | note | plain

data Written { kind: Kind, count: Int = 0, words: Text }

fn Written.text(self) -> Text {
  match @kind {
    :section => "{@count}. {@words}"
    :item => "({@count}) {@words}"
    :bullet => "- {@words}"
    :inner_bullet => "  - {@words}"
    :note => "※ {@words}"
    :plain => @words
  }
}

fn source_of(all: [Written]) -> Text { all.map(line => line.text()).join("\n") }

fn renumbered(take all: List<Written>) -> List<Written> {
  var sections = 0, items = 0
  for edit line in all {
    if line.kind == :section { (sections, items) = (sections + 1, 0) }
    if line.kind == :item { items += 1 }
    line.count = if line.kind == :section { sections } else { items }
  }

  all
}

type Place = Int where 0 <= it < 8
type Corrections = List<(Correction, Place)> where it.size <= 4
type Correction = Command where it is :indent | :outdent | :pin | :move_up | :make_item

// The line at `twin` has the same words as the last, if there's such a line.
data Listing { kinds: [Kind; 8], size: Place, twin: Place, corrections: Corrections, cut: Place }

fn Listing.written(self) -> List<Written> {
  names = ["소재", "세탁", "보관", "배송", "반품", "중량", "색상", "포장"]
  size = 3 + @size % 6
  renumbered(List.filled_by(size, at => {
    Written { kind: @kinds[at], words: names[if at == @twin { size - 1 } else { at }] }
  }))
}

fn Listing.marked(self) -> Outline { marked(source_of(@written()), @corrections, @cut) }

// No two of eight lines have the same star, fold and kept marker, so any that are mixed up will
// show.
fn marked(source: Str, corrections: Corrections, cut: Place) -> Outline {
  var shape = outline.read(source)
  for (command, at) in corrections { command.apply(edit shape, at % shape.lines.size) }
  for at in 0..shape.lines.size {
    shape.set_essential(at, at & 1 != 0)
    shape.set_folded(at, at & 2 != 0)
    shape.set_keeps_marker(at, at & 4 != 0)
  }

  shape.set_cut(Size(cut % shape.lines.size))
  shape
}

// Returns the position in the outline of the only line that was written with these words.
fn find_only(shape: Outline, all: [Written], words: Str) -> Size? {
  if all.count(line => line.words == words) != 1 { return none }
  shape.lines.find_where(line => all[line.id].words == words)
}

fn marks_at(shape: Outline, at: Size) -> (Line, Bool) {
  line = shape.lines[at]
  depth = if line.is_pinned { line.depth } else { 0 }
  (Line { ..line, id: 0, base: 0, depth }, shape.has_cut(line))
}

fn moved<T>(take all: List<T>, from: Size, to: Size) -> List<T> {
  line = all.remove(from)
  all.insert(to, line)
  all
}

test "whichever line is moved, every mark stays with its words, if no other line has them" (
  listing: Listing,
  is_renumbered: Bool,
) {
  (written, before) = (listing.written(), listing.marked())
  for from in 0..written.size {
    for to in 0..written.size {
      edited = if is_renumbered {
        renumbered(moved(written, from, to))
      } else {
        moved(written, from, to)
      }

      after = revised(before, source_of(edited))
      for line in written {
        was_at = find_only(before, written, line.words) else continue
        at = find_only(after, edited, line.words) else panic("it's gone")
        expect (source_of(edited), marks_at(after, at))
          == (source_of(edited), marks_at(before, was_at))
      }
    }
  }
}

// Whether most of these have a marker depends on the lines around them.
const passages: List<Text> = [
  "1. 소재|2. 세탁",
  "7. 보관",
  "A. 배송|B. 반품",
  "POINT 1. 중량|POINT 2. 색상",
  "(26) 허리|(27) 허리",
  "1) 리터|2) 리터",
  "1-1 크기|1-2 두께",
  "-500ml 물통",
  "- 면",
  "※ 주의",
  "\n포장|① 상자",
  "[안내]",
]

type Passage = Int where 0 <= it < 12

test "every mark stays with its words when a move changes which markers come off" (
  picks: [Passage; 4],
  corrections: Corrections,
  cut: Place,
) {
  var texts = List<Text>()
  for pick in Set.of(picks) {
    texts += passages[pick].split('|').list().map(text => Text(text))
  }

  before = marked(texts.join("\n"), corrections, cut)
  ids = List.filled_by(texts.size, id => Size(id))
  for from in 0..ids.size {
    for to in 0..ids.size {
      order = moved(ids, from, to)
      after = revised(before, order.map(id => texts[id]).join("\n"))
      for was_at, line in before.lines {
        if before.lines.count(other => before.words(other) == before.words(line)) > 1 { continue }
        at = after.lines.find_where(it => order[it.id] == line.id) else panic("it's gone")
        expect (order, marks_at(after, at)) == (order, marks_at(before, was_at))
      }
    }
  }
}

type Rewrite = add(Place, Kind) | delete(Place) | reword(Place) | move(Place, Place)
type Rewrites = List<Rewrite> where it.size <= 2

fn rewritten(take all: List<Written>, rewrites: Rewrites) -> List<Written> {
  for index, rewrite in rewrites {
    words = ["새것", "다른 말"][index]
    match rewrite {
      :add(at, kind) => all.insert(at % (all.size + 1), Written { kind, words })
      :delete(at) => _ = all.remove(at % all.size)
      :reword(at) => all[at % all.size].words = words
      :move(from, to) => all = moved(all, from % all.size, to % all.size)
    }
  }

  renumbered(all)
}

test "whatever else is changed, a line with nothing under it before or after has just its own marks" (
  listing: Listing,
  rewrites: Rewrites,
) {
  (written, before) = (listing.written(), listing.marked())
  for one in 0..written.size {
    for other in 0..=one {
      var traded = copy written
      (traded[one].words, traded[other].words) = (written[other].words, written[one].words)
      edited = rewritten(traded, rewrites)
      after = revised(before, source_of(edited))
      for line in written {
        was_at = find_only(before, written, line.words) else continue
        at = find_only(after, edited, line.words) else continue
        if lines.has_children(before.lines, was_at) and lines.has_children(after.lines, at) {
          continue
        }

        expect (source_of(edited), marks_at(after, at))
          == (source_of(edited), marks_at(before, was_at))
      }
    }
  }
}

test "a heading that's given new words in its place still keeps its marks" (listing: Listing) {
  (written, before) = (listing.written(), listing.marked())
  for id, line in written {
    at = find_only(before, written, line.words) else continue
    if not lines.has_children(before.lines, at) { continue }
    after = revised(before, source_of(rewritten(written, [:reword(id)])))
    expect marks_at(after, after.position_of(id) else panic("it's gone")) == marks_at(before, at)
  }
}

type Fee = Int where 1 <= it <= 4

fn fee_table(fees: [Fee; 2], has_note: [Bool; 2]) -> Text {
  notes = [0, 1].map(at => Text(if has_note[at] { ["|※ 제주 추가", "|※ 왕복"][at] } else { "" }))
  "1. 배송비|- {fees[0]},000원{notes[0]}|2. 반품비|- {fees[1]},000원{notes[1]}"
}

test "a star that follows a figure into another section is reported, whichever has a note" (
  fees: [Fee; 2],
  raised: [Fee; 2],
  has_note: [Bool; 2],
) {
  at = each(1, if has_note[0] { 4 } else { 3 })
  (before, after) =
    edit_after(fee_table(fees, has_note), :essential, at, fee_table(raised, has_note))
  has_moved = after.lines.any(line => line.is_essential and line.id != at)
  expect warnings(before, after).any(it => it.contains("may have moved")) == has_moved
}
