import test_tabs { css }
import ./browsing {
  copied_html, copied_lines, drawn_levels, edit_text, open_listing, shown_warnings,
}
import ./folding
import ./helpers { copied, outline_of }
import ./outline { Outline }
import ./revising

test "a starred section stays whole when the one before it is deleted, also after a reload"
    with test_tabs {
  set_time_limit(120s)
  tab = open_listing("1. 특징|POINT 1. 행사|- 사은품|POINT 2. 주의사항|- 질식 위험")
  tab.click("Mark line 4 essential")
  tab.click("Fold all")
  edit_text(tab, "1. 특징|POINT 2. 주의사항|- 질식 위험")
  expect shown_warnings(tab) == []
  for _ in 0..2 {
    expect tab.texts(css(".phone-row .label, .phone-row .text")).join(" ").trim()
      == "1. 특징 POINT 1. 주의사항 ① 질식 위험"
    expect drawn_levels(tab) == "123" and not copied_html(tab).contains("<details")
    expect copied_lines(tab) == "1. 특징|POINT 1. 주의사항|① 질식 위험"
    tab.reload()
  }
}

fn revised(before: Outline, lines: Str) -> Outline {
  revising.revise(before, lines.replace("|", "\n"))
}

test "a list that has lost its first items, or its middle, is renumbered" {
  (listing, edited, expected) = each(
    (
      "1. 특징|A. 행사|- 사은품|B. 소재|- 면|C. 주의사항|- 질식 위험",
      "1. 특징|B. 소재|- 면|C. 주의사항|- 질식 위험",
      "1. 특징|(1) 소재|① 면|(2) 주의사항|① 질식 위험",
    ),
    (
      "1. 소개|- 가볍다|2. 소재|- 면|3. 색상|- 검정|4. 세탁|- 손세탁|5. 배송|- 택배|6. 주의사항|- 질식 위험",
      "1. 소개|- 가볍다|6. 주의사항|- 질식 위험",
      "1. 소개|(1) 가볍다|2. 주의사항|(1) 질식 위험",
    ),
  )
  var shape = outline_of(listing)
  shape.set_essential(shape.lines.size - 2, true)
  var after = revised(shape, edited)
  after.fold_at(0)
  expect copied(after) == expected and folding.find_shown(after.lines).last() == some(true)
}
