// These follow a star whose line is joined onto another.
import ./folding
import ./helpers { outline_of, revised, starred_words }

test "a starred line that's joined onto another is still essential" {
  var shape = outline_of("1. 안내|- 원재료|- 새우 함유|2. 끝")
  shape.set_essential(2, true)
  expect starred_words(revised(shape, "1. 안내|- 원재료: 새우 함유|2. 끝")) == ["원재료: 새우 함유"]
}

test "a reworded line that already had a deleted one's words doesn't get its star" {
  var shape = outline_of("1. 안내|- 새우|2. 성분|- 새우 함유")
  shape.set_essential(1, true)
  expect starred_words(revised(shape, "1. 안내|2. 성분|- 새우 소량 함유")) == []
}

table Glue   | text: Str {
  nothing    | ""
  space      | " "
  line_break | "|"
  bullet     | "|- "
}

type Gluing = List<(Bool, Glue)> where it.size <= 6

test "however lines are joined, starred words show through every fold" (gluing: Gluing) {
  facts = ["새우 함유", "냉동 보관", "반품 불가", "국내산", "배송비 별도", "밀 함유"]
  var shape = outline_of("1. 안내|- 소개" + facts.map(fact => "|- {fact}").join("") + "|2. 끝")
  var edited = "1. 안내|- 소개"
  for at, fact in facts {
    (is_starred, glue) = gluing.get(at) else (false, Glue.bullet)
    shape.set_essential(at + 2, is_starred)
    edited.add(glue.text + fact)
  }

  shape.fold_at(0)
  after = revised(shape, "{edited}|2. 끝")
  shown = folding.find_shown(after.lines)
  for fact in starred_words(shape) {
    at = after.lines.find_where(line => after.words(line).contains(fact)) else panic("it's gone")
    expect shown[at] and after.lines[at].is_essential
  }
}
