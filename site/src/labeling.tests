import ./checks
import ./export
import ./helpers { copied, depths, outline_of, revised, starred_ids, warnings }
import ./lines
import ./markers
import ./nesting { Depth }
import ./numbering { Scheme }
import ./peers
import ./phone

const points = "[제품 포인트]|POINT 1. 가볍습니다|- 얇은 벽|POINT 2. 튼튼합니다|- 트라이탄"

test "labels nest like any list, and keep their word when they're moved" {
  var shape = outline_of(points)
  expect depths(shape) == "01212"
  shape.move_section(3, 1)
  expect copied(shape)
    == "1. [제품 포인트]|POINT 1. 튼튼합니다|① 트라이탄|POINT 2. 가볍습니다|① 얇은 벽"
  expect copied(shape, :decimal)
    == "1. [제품 포인트]|POINT 1. 튼튼합니다|1.1.1. 트라이탄|POINT 2. 가볍습니다|1.2.1. 얇은 벽"
  expect export.html(shape, :official).lines()[1]
    == "<div style='margin-left:1em'>POINT 1. 튼튼합니다</div>"
  expect phone.lay_out(shape, :official, :standard).rows.map(row => row.label)
    == ["1.", "POINT 1.", "1)", "POINT 2.", "1)"]
}

test "a label may be alone on its line, and a skipped one is listed" {
  shape = outline_of(
    "1. 사용법|Step 01|뚜껑을 엽니다|Step 03 물을 붓습니다|2. 문의|Q1. 세척은요?|A. 됩니다.|Q2. 건조는요?|A. 안 됩니다."
  )
  expect depths(shape) == "012101212"
  expect checks.find(shape) == [checks.Finding { id: 3, problem: :skipped("Step 02", :unknown) }]
  expect copied(shape)
    == "1. 사용법|Step 01|뚜껑을 엽니다|Step 02 물을 붓습니다|2. 문의|Q1. 세척은요?|A. 됩니다.|Q2. 건조는요?|A. 안 됩니다."
  expect export.html(shape, :simple).lines()[1] == "<div style='margin-left:1em'>Step 01</div>"
}

test "figures and lone labels are copied as written, in any order" {
  var shape = outline_of("1. 혜택|포인트 1% 적립|포인트 2% 적립|Q10 함유|TIP 1 흔들어 드세요")
  expect depths(shape) == "01111" and checks.find(shape) == []
  shape.move_section(each(1..5), each(1..5))
  expect copied(shape, each(Scheme.all))
    == shape.lines.map(line => shape.entry(line).text).join("|")
}

// Returns a digit for each line, which is 1 if its label is a marker.
fn believed(texts: Str) -> Text {
  shape = outline_of(texts)
  shape.lines.map(line => if shape.label(line) is none { "0" } else { "1" }).join("")
}

test "labels are markers only where two or more with the same word count up from 1" {
  (texts, expected) = each(
    ("TIP 1|tip2:", "11"),
    ("TIP 1|STEP 2", "00"),
    ("TIP 2|TIP 3", "00"),
    ("TIP 2|TIP 1", "00"),
    ("TIP 1|TIP 1", "00"),
    ("TIP 1|TIP 5", "11"),
    ("TIP 0|TIP 1|TIP 0", "000"),
    ("TIP １|TIP ２", "11"),
    ("TIP 1|TIP 6", "00"),
    ("TIP 1|TIP 2 cm", "00"),
    ("TIP 1|TIP 7|TIP 8", "111"),
    ("TIP 1|TIP 2|TIP 2", "111"),
    ("TIP 1|TIP 2|TIP 1", "110"),
    ("TIP 1|TIP 1|TIP 2|TIP 3", "0111"),
    ("TIP 1|TIP 1|TIP 2|TIP 2", "1111"),
    ("TIP 1|TIP 2|TIP 1|TIP 2", "1111"),
    ("Q1. a|Q10 함유|Q2. b", "101"),
    ("Q1. a|TIP 1|Q2. b|TIP 2", "1111"),
  )
  expect believed(texts) == expected
}

test "a label that stays is listed if its word has a list, and a buried one is found" {
  expect checks.find(outline_of("Q1. a|Q2. b Q3. c|Q9. d")).map(it => it.problem)
    == [checks.Problem.buried("Q3.", 1, "Q3. c"), :old_number("Q9.")]
}

test "each label keeps its own form, and other siblings count without it" {
  var shape = outline_of("- a|Tip 01: b|• c|TIP2) d|• e|- f|Q1. g|Q2. h")
  for at in [1, 3, 6, 7] { shape.set_depth(at, 0) }
  shape.move_section(3, 1)
  expect copied(shape) == "1. a|TIP1) d|(1) e|Tip 02: b|(1) c|2. f|Q1. g|Q2. h"
  expect copied(shape, :decimal) == "1. a|TIP1) d|2.1. e|Tip 02: b|3.1. c|4. f|Q1. g|Q2. h"
}

test "a label has peers, and can be kept as text" {
  var shape = outline_of("1. a|TIP 1 b|Tip 2 c|TIP 3 d")
  shape.set_depth(1, 0)
  expect peers.offer_for(shape, 1)?.everywhere == some(Set.of([2, 3]))
  shape.unpin(1)
  shape.set_keeps_marker(2, true)
  expect copied(shape) == "1. a|TIP 1 b|Tip 2 c|TIP 2 d"
}

type Kind = bullet | tip | step
type Drawing = List<(Kind, Depth)> where it.size <= 12

test "at any depths, a line's count is its place among the siblings of its own kind" (
  drawing: Drawing,
) {
  leading: List<(Kind, Depth)> = [(:tip, 0), (:step, 0), (:tip, 0), (:step, 0)]
  all = leading + drawing
  texts = List.filled_by(all.size, at => {
    kind = all[at].0
    if kind == :bullet { "• a" } else { "{kind.name} {all[..=at].count(it => it.0 == kind)} a" }
  })

  var shape = outline_of(texts.join("|"))
  for at, (_, depth) in all { shape.set_depth(at, depth) }
  for at, written in numbering.labels(shape, :official) {
    kind = all[at].0
    count = List
      .filled_by(at + 1, it => it)
      .count(it => all[it].0 == kind and lines.are_siblings(shape.lines, it, at))
    if kind == :bullet {
      expect markers.read("{written} a") is some(:number(number)) and number.value == count
    } else {
      expect written == "{kind.name} {count}"
    }
  }
}

test "a padded list's tenth label is padded too when it moves up" {
  width = each(1, 2)
  var shape = outline_of(List.filled_by(10, at => "Step {(at + 1).zero_pad(width)} a").join("|"))
  shape.move_section(9, 0)
  expect numbering.labels(shape, :simple)
    == List.filled_by(10, at => "Step {(at + 1).zero_pad(width)}")
}

test "a label that's alone keeps its star through an edit, even one that renumbers it" {
  var shape = outline_of("Step 01|열기|Step 02|붓기")
  shape.set_essential(2, true)
  (edited, id) = each(
    ("Step 01|열기|Step 02|붓기|끝", 2),
    ("Step 01|씻기|Step 02|열기|Step 03|붓기", 4),
    ("Step 01|붓기|Step 02|열기", 0),
    ("Step 01|열기|Step 02 붓기", 2),
    ("Step 01|열기|Step 02 물|붓기", 2),
  )
  after = revised(shape, edited)
  expect starred_ids(after) == [id] and warnings(shape, after) == []
}

test "a starred label that's deleted is named in the warning, and no other line gets its star" {
  var shape = outline_of("Step 01|열기|Step 02|붓기|Step 03|닫기")
  shape.set_essential(2, true)
  after = revised(shape, "Step 01|열기|Step 02|닫기")
  expect starred_ids(after) == []
  expect warnings(shape, after)
    == ["A star or a fixed depth was lost with “Step 02”. Undo brings it back."]
}
