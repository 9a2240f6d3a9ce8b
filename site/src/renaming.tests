// These follow stars and the cut through edits that rename headings or move lines.
import test_tabs { BrowserTab, becomes_true, css, wait }
import ./browsing { drawn_words, edit_text, open_listing, shown_warnings }

fn starred(tab: BrowserTab) -> List<Text> { tab.texts(css(".tree .essential .words")) }

test "a star stays on its heading when another is given its words" with test_tabs {
  set_time_limit(120s)
  tab = open_listing("1. 주의사항|- 질식 위험|2. 세탁|- 손세탁")
  tab.click("Mark line 1 essential")
  edit_text(tab, "1. 안전 경고|- 질식 위험|2. 세탁 주의사항|- 손세탁")
  tab.click("Fold all")
  expect starred(tab) == ["안전 경고"] and shown_warnings(tab) == []
  expect drawn_words(tab) == "안전 경고 질식 위험 세탁 주의사항"
}

test "so does the cut" with test_tabs {
  set_time_limit(120s)
  tab = open_listing("1. 소재|- 면|2. 세탁|- 손세탁만|3. 배송|- 택배")
  tab.click(css("#line-2"))
  for key in ["e", "r"] { tab.press(key) }
  edit_text(tab, "1. 원단과 세탁 특성|- 면|2. 세탁 방법|- 손세탁만|3. 배송|- 택배")
  expect starred(tab) == ["세탁 방법"] and tab.texts(css(".cut + .line .words")) == ["세탁 방법"]
}

test "a moved section keeps its star, and a line that leaves it is quoted until that's dismissed"
    with test_tabs {
  set_time_limit(120s)
  tab = open_listing("1. 주의사항|- 질식 위험|- 화기 엄금|2. 세탁|- 손세탁")
  tab.click("Mark line 1 essential")
  edit_text(tab, "1. 세탁|- 손세탁|2. 주의사항|- 질식 위험|- 화기 엄금")
  expect starred(tab) == ["주의사항"] and shown_warnings(tab) == []
  tab.click("Undo")
  edit_text(tab, "1. 주의사항|- 화기 엄금|2. 세탁|- 손세탁|- 질식 위험")
  wait(10s)
  expect starred(tab) == ["주의사항"]
  expect tab.is_visible(
    "“질식 위험” is no longer in an essential section. Star it, or choose Undo."
  )
  tab.click("Dismiss")
  expect becomes_true(2s, () => shown_warnings(tab) == [])
}
