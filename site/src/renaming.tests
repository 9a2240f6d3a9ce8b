// These follow stars and the cut through edits that rename headings or move lines.
import test_tabs { becomes_true, css, wait }
import ./browsing { drawn_stars, drawn_words, edit_text, open_listing, shown_warnings }
import ./commands { Command }
import ./helpers { outline_of, revised, starred_ids, starred_words, warnings, words_where }
import ./lines
import ./outline { Outline }

test "a star stays on its heading when another is given its words" with test_tabs {
  set_time_limit(120s)
  tab = open_listing("1. 주의사항|- 질식 위험|2. 세탁|- 손세탁")
  tab.click("Mark line 1 essential")
  edit_text(tab, "1. 안전 경고|- 질식 위험|2. 세탁 주의사항|- 손세탁")
  tab.click("Fold all")
  expect drawn_stars(tab) == ["안전 경고"] and shown_warnings(tab) == []
  expect drawn_words(tab) == "안전 경고 질식 위험 세탁 주의사항"
}

test "the cut and a star stay on their heading when another is given its words" with test_tabs {
  set_time_limit(120s)
  tab = open_listing("1. 소재|- 면|2. 세탁|- 손세탁만|3. 배송|- 택배")
  tab.click(css("#line-2"))
  for key in ["e", "r"] { tab.press(key) }
  edit_text(tab, "1. 원단과 세탁 특성|- 면|2. 세탁 방법|- 손세탁만|3. 배송|- 택배")
  expect drawn_stars(tab) == ["세탁 방법"]
    and tab.texts(css(".cut + .line .words")) == ["세탁 방법"]
}

test "a moved section keeps its star, and a line that leaves it is quoted until that's dismissed"
    with test_tabs {
  set_time_limit(120s)
  tab = open_listing("1. 주의사항|- 질식 위험|- 화기 엄금|2. 세탁|- 손세탁")
  tab.click("Mark line 1 essential")
  edit_text(tab, "1. 세탁|- 손세탁|2. 주의사항|- 질식 위험|- 화기 엄금")
  expect drawn_stars(tab) == ["주의사항"] and shown_warnings(tab) == []
  tab.click("Undo")
  edit_text(tab, "1. 주의사항|- 화기 엄금|2. 세탁|- 손세탁|- 질식 위험")
  wait(10s)
  expect drawn_stars(tab) == ["주의사항"]
  expect tab.is_visible(
    "“질식 위험” is no longer in an essential section. Star it, or choose Undo."
  )
  tab.click("Dismiss")
  expect becomes_true(2s, () => shown_warnings(tab) == [])
}

test "one edit can delete a section, rename another and reorder its lines, and keep every mark" {
  var shape =
    outline_of("1. 소개|- 가볍다|2. 소재|- 면|3. 주의|- 질식 위험|- 화기 엄금|4. 배송|- 택배")
  for (command, at) in [(Command.essential, 4), (:cut, 7), (:pin, 8)] {
    command.apply(edit shape, at)
  }

  after = revised(shape, "1. 소개|- 가볍다|2. 안전 경고|- 화기 엄금|- 질식 위험|3. 배송|- 택배")
  expect starred_words(after) == ["안전 경고"] and warnings(shape, after) == []
  expect words_where(after, line => after.has_cut(line)) == ["배송"]
  expect words_where(after, line => line.is_pinned) == ["택배"]
}

// The new titles include the old ones, and longer and shorter forms of them.
const titles: List<Text> = [
  "주의사항", "세탁", "소재", "배송 안내", "세탁 주의사항", "소재와 세탁", "배송", "안전 경고",
  "주의",
]

type Title = Int where 0 <= it < 9
type Titles = (Title, Title, Title, Title)
type Place = Int where 0 <= it < 9

fn sections(names: Titles, heading: Str, item: Str) -> List<Text> {
  [
    "{heading}{titles[names.0]}|{item}질식 위험|{item}화기 엄금",
    "{heading}{titles[names.1]}|① {titles[names.2]}|{item}면",
    "{heading}{titles[names.3]}|{item}택배",
  ]
}

const first_names: Titles = (0, 1, 2, 3)

test "whatever headings are renamed in their places, every mark stays, with no warning" (
  names: Titles,
  starred_at: Place,
) {
  (heading, item) = each(("★ ", "- "), ("", ""))
  var shape = outline_of(sections(first_names, heading, item).join("|"))
  if heading == "" {
    for at, depth in [0, 1, 1, 0, 1, 2, 0, 1] { shape.set_depth(at, depth) }
  }

  shape.set_essential(starred_at % 8, true)
  shape.set_folded(3, true)
  shape.set_cut(3)
  after = revised(shape, sections(names, heading, item).join("|"))
  expect after.lines == shape.lines and after.cut_id == 3
  expect warnings(shape, after) == []
}

test "a renamed heading keeps its star when a section is added or deleted at the same time" (
  names: Titles,
) {
  var shape = outline_of("★ 행사|- 사은품|" + sections(first_names, "★ ", "- ").join("|"))
  shape.set_essential(2, true)
  (above, id) = each(("", 0), ("★ 이름|- 만두|★ 행사|- 사은품|", 4))
  after = revised(shape, above + sections(names, "★ ", "- ").join("|"))
  expect starred_ids(after) == [id] and warnings(shape, after) == []
}

type NewTitle = Int where 4 <= it < 9

test "a section takes its star along, however it's moved and given new words" (
  names: (NewTitle, NewTitle, NewTitle, NewTitle),
  ranks: [Place; 3],
) {
  var shape = outline_of(sections(first_names, "★ ", "- ").join("|"))
  shape.set_essential(0, true)
  renamed = sections((names.0, names.1, names.2, names.3), "★ ", "- ")
  after = revised(shape, [0, 1, 2].sorted_by(at => ranks[at]).map(at => renamed[at]).join("|"))
  hazard = after.lines.find_where(line => after.words(line) == "질식 위험") else panic("it's gone")
  expect starred_ids(after) == [hazard - 1] and warnings(shape, after) == []
}

// Returns the facts that are in an essential section, or else those that aren't.
fn facts(shape: Outline, are_essential: Bool) -> List<Text> {
  var found = List<Text>()
  for at, line in shape.lines {
    var inside: Size? = at
    while inside is some(it) and not shape.lines[it].is_essential {
      inside = lines.parent(shape.lines, it)
    }

    is_a_fact = shape.entry(line).text.starts_with("- ")
    if is_a_fact and (inside is not none) == are_essential { found.push(shape.words(line)) }
  }

  found
}

type Rewrite = delete(Place) | add_heading(Place, Title) | rename(Place, Title) | move(Place, Place)
type Rewrites = List<Rewrite> where it.size <= 4

test "whatever the edit, the first fact to leave an essential section is quoted" (
  rewrites: Rewrites,
  stars: (Place, Place),
) {
  listing = sections(first_names, "★ ", "- ").join("|")
  var shape = outline_of(listing), texts = listing.split('|').list().map(text => Text(text))
  for at in [stars.0, stars.1] { shape.set_essential(at % 8, true) }
  for rewrite in rewrites {
    match rewrite {
      :delete(at) => _ = texts.remove(at % texts.size)
      :add_heading(at, title) => texts.insert(at % texts.size, "★ {titles[title]}")
      :rename(at, title) => if texts[at % texts.size].starts_with("★") {
        texts[at % texts.size] = "★ {titles[title]}"
      }
      :move(from, to) => {
        text = texts.remove(from % texts.size)
        texts.insert(to % (texts.size + 1), text)
      }
    }
  }

  after = revised(shape, texts.join("|"))
  quoted = warnings(shape, after).first_where(it => it.contains("no longer"))
  if facts(after, false).first_where(fact => facts(shape, true).has(fact)) is some(fact) {
    // A heading may have left along with it, and comes first.
    expect quoted is some(it) and (it.starts_with("“{fact}”") or it.contains("other line"))
  }
}

type Fee = Int where 1 <= it <= 4

test "however figures are changed, a star stays in its section or a warning is given" (
  fees: [Fee; 3],
  raised: [Fee; 3],
  names: Titles,
  starred_at: Place,
) {
  var shape = outline_of([0, 1, 2].map(at => "★ {titles[at]}|- 금액 {fees[at]}천원").join("|"))
  shape.set_essential(starred_at % 6, true)
  renamed = each([0, 1, 2], [Int(names.0) % 5 + 4, Int(names.1) % 5 + 4, Int(names.2) % 5 + 4])
  after =
    revised(shape, [0, 1, 2].map(at => "★ {titles[renamed[at]]}|- 금액 {raised[at]}천원").join("|"))

  // New headings over figures that have only changed places are sections that were moved.
  if renamed != [0, 1, 2] and fees != raised and fees.sorted() == raised.sorted() { return }
  expect starred_ids(after) == starred_ids(shape) or warnings(shape, after) != []
}

// Returns the starred words after an edit, and the warnings.
fn outcome(listing: Str, starred_at: Size, edited: Str) -> (Text, Text) {
  var shape = outline_of(listing)
  shape.set_essential(starred_at, true)
  after = revised(shape, edited)
  (
    starred_ids(after).map(id => after.reading.entries[id].words).join(", "),
    warnings(shape, after).join(" "),
  )
}

fn doubted(words: Str) -> (Text, Text) {
  (words, "A star may have moved to another section. Check that it belongs on “{words}”.")
}

test "a star whose line can't be settled is reported" {
  fees = "1. 배송비|- 3,000원|2. 반품비|- 5,000원"
  expect outcome(fees, 3, "1. 배송비|- 5,000원|2. 반품비|- 7,000원") == doubted("5,000원")
  expect outcome(fees, 3, "1. 배송비|- 5,000원") == doubted("5,000원")
  expect outcome(fees, 3, "1. 배송비|- 3,000원 (5,000원)|2. 반품비") == doubted("3,000원 (5,000원)")
  expect outcome(fees, 0, "1. 배송비|- 5,000원") == doubted("배송비")
  twins = "1. 보관|- 냉장|2. 배송|- 냉장"
  expect outcome(twins, 0, "1. 배송 안내|- 냉장|2. 보관 방법|- 냉장") == doubted("보관 방법")
}

test "a star that plainly stays or moves gets no warning" {
  listing = "1. 주의사항|- 질식 위험|- 화기 엄금|2. 세탁|- 손세탁"
  (at, edited, expected) = each(
    (1, "1. 주의사항|- 화기 엄금|2. 세탁|- 손세탁|- 질식 위험", "질식 위험"),
    (2, "1. 주의사항|- 질식 위험|2. 보관|- 화기 엄금|3. 세탁|- 손세탁", "화기 엄금"),
    (0, "1. 주의사항|- 질식 위험|2. 보관|3. 세탁|- 손세탁", "주의사항"),
    (0, "1. 세탁|- 질식 위험|- 화기 엄금|2. 주의사항|- 손세탁", "세탁"),
    (3, "1. 주의사항 및 세탁|- 질식 위험|- 화기 엄금|- 손세탁", "주의사항 및 세탁"),
  )
  expect outcome(listing, at, edited) == (expected, "")
}

test "a starred heading that only goes deeper because the first was deleted gets no warning" {
  expect outcome("1. 소개|- 가볍다|2. 세탁|① 손세탁", 2, "- 가볍다|2. 세탁|① 손세탁")
    == ("세탁", "")
}

test "headings over the same lines as each other are renamed in their places" {
  twins = "1. 주의사항|- 상세 참조|2. 세탁|- 상세 참조"
  edited = "1. 안전 경고|- 상세 참조|2. {each("세탁", "취급")} 주의사항|- 상세 참조"
  expect outcome(twins, 0, edited) == ("안전 경고", "")
}

test "a heading that still has its own lines isn't taken for the one whose place it now has" {
  expect outcome("1. 보관|- 냉장|2. 배송|- 냉장|- 냉동", 0, "1. 배송|- 냉장").0 == ""
}

test "a deleted section's star doesn't go to a heading that's given its words" {
  expect outcome("1. 주의사항|- 질식 위험|2. 세탁|- 손세탁", 0, "1. 세탁 주의사항|- 손세탁")
    == ("", "A star or a fixed depth was lost with “주의사항”. Undo brings it back.")
}

test "lines are quoted however they leave an essential section" {
  listing = "1. 주의사항|- 질식 위험|- 화기 엄금|2. 세탁|- 손세탁"
  one = " is no longer in an essential section. Star it, or choose Undo."
  expect outcome(listing, 0, "1. 주의사항|- 화기 엄금|2. 세탁|- 손세탁, 질식 위험").1
    == "“손세탁, 질식 위험”{one}"
  expect outcome(listing, 0, "1. 주의사항|2. 보관|- 질식 위험|- 화기 엄금|3. 세탁|- 손세탁")
    == (
      "주의사항",
      "“질식 위험” and 1 other line are no longer in an essential section. Star them, or choose Undo.",
    )
}

test "items that change places in the text are moved, even if one was made a heading by hand" {
  var shape = outline_of("1. 보관|2. 배송|3. 반품")
  shape.set_essential(1, true)
  shape.set_depth(2, 1)
  after = revised(shape, "1. 배송|2. 보관|3. 반품")
  expect starred_ids(after) == [0] and warnings(shape, after).size == 1
}
