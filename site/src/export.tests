import html as reader
import ./helpers { outline_of }
import ./lines
import ./nesting { Depth }

test "the text is indented and renumbered, and has the folded lines too" {
  var shape = outline_of("보온병|★ 용량|-500ml|1.5 L  대용량|★ 배송|③ 제주 +3,000원")
  shape.fold_at(0)
  expect text(shape, :official) == """
    보온병

    1. 용량
      -500ml
      1.5 L  대용량

    2. 배송
      가. 제주 +3,000원

    """
}

test "the HTML folds what's hidden, keeps what's essential outside, and escapes the words" {
  var shape = outline_of("1. a|- b|- <c> & d|- e|2. f")
  shape.set_essential(2, true)
  shape.fold_at(0)
  expect html(shape, :simple).lines() == [
    "<details><summary style='margin-left:0em'><b>1. a</b></summary><div style='margin-left:1em'>(1) b</div></details>",
    "<details><summary style='margin-left:1em'>(2) &lt;c&gt; &amp; d</summary><div style='margin-left:1em'>(3) e</div></details>",
    "<div style='margin-left:0em'><b>2. f</b></div>",
  ]
}

test "copied text that's pasted again gives the same outline" {
  scheme = each(Scheme.simple, :official, :decimal)
  copied = text(outline_of("name|★ a|① b|1.5kg|③ c|- 30cm|※ e|★ f|① g"), scheme)
  expect text(outline.read(copied), scheme) == copied
}

// Reads the HTML as a browser would. It returns each line's text, and whether a fold hides it.
fn read_back(written: Str) -> List<(Text, Bool)> {
  var found = List<(Text, Bool)>(), open = List<Text>()
  for token in reader.tokens(written) {
    match token {
      :start(tag) => open.push(tag.name)
      :end(name) => expect open.pop() == some(name)
      :text(words) => if open.is_empty() {
        expect words == "\n"
      } else {
        found.push((words, open.count(it => it == "details") > open.count(it => it == "summary")))
      }
      :comment(_) => panic("some words became a comment")
    }
  }

  expect open == []
  found
}

data Drawn { depth: Depth, is_folded: Bool, is_essential: Bool }
type Drawing = List<Drawn> where it.size <= 12

test "a browser reads every word of the HTML in order, and hides what the outline does" (
  drawing: Drawing,
) {
  awkward = each("</details>", "<!-- \"R&D\" &amp;", "1.5 L  '생수'")
  texts = List.filled_by(drawing.size, at => "{awkward} #{at}")
  var shape = outline.read(texts.map(words => "• {words}").join("\n"))
  for at, drawn in drawing {
    shape.set_depth(at, drawn.depth)
    shape.set_folded(at, drawn.is_folded)
    shape.set_essential(at, drawn.is_essential)
  }

  labels = numbering.labels(shape, :official)
  shown = folding.find_shown(shape.lines)
  found = read_back(html(shape, :official))
  expect found == List.filled_by(texts.size, at => ("{labels[at]} {texts[at]}", not shown[at]))
  for at, drawn in drawing { expect not (drawn.is_essential and found[at].1) }
}

// Returns what a shopper reads once she has opened the folds with these headings, with a bar
// between the lines. With none, she has opened them all.
fn seen(written: Str, opened: List<Text>?) -> Text {
  var found = List<Text>(), are_open = List<Bool>(), is_heading = false
  for token in reader.tokens(written) {
    match token {
      :start(tag) => is_heading = is_heading or tag.name == "summary"
      :end(name) => if name == "details" { expect are_open.pop() is not none }
      :text(words) => if words != "\n" {
        if not are_open.has(false) { found.push(words) }
        if is_heading { are_open.push(opened?.has(words) else true) }
        is_heading = false
      }
      :comment(_) => panic("some words became a comment")
    }
  }

  expect are_open == []
  found.join("|")
}

const listing = "1. 소개|- 가볍다|2. 소재|- 면|- 마|3. 세탁|- 손세탁"

test "the rest is in one closed fold, and the text doesn't change" {
  var shape = outline_of(listing)
  shape.set_cut(2)
  written = html(shape, :simple)
  expect seen(written, []) == "1. 소개|(1) 가볍다|더보기"
  expect seen(written, ["더보기"])
    == "1. 소개|(1) 가볍다|더보기|2. 소재|(1) 면|(2) 마|3. 세탁|(1) 손세탁"
  expect written.lines()[2] == "<details><summary>더보기</summary>"
  expect text(shape, :simple) == text(outline_of(listing), :simple)
}

test "the lines behind the cut keep their own folds" {
  var shape = outline_of(listing)
  shape.set_folded(2, true)
  shape.set_cut(2)
  written = html(shape, :simple)
  expect seen(written, ["더보기"]) == "1. 소개|(1) 가볍다|더보기|2. 소재|3. 세탁|(1) 손세탁"
  expect seen(written, ["더보기", "2. 소재"])
    == "1. 소개|(1) 가볍다|더보기|2. 소재|(1) 면|(2) 마|3. 세탁|(1) 손세탁"
}

test "an essential section shows through the cut, in its place and with its heading" {
  (starred, expected) = each(
    (2, "2. 소재|(1) 면|(2) 마|더보기"),
    (4, "2. 소재|더보기|(2) 마|더보기"),
    (5, "더보기|3. 세탁|(1) 손세탁"),
  )
  var shape = outline_of(listing)
  shape.set_cut(2)
  shape.set_essential(Size(starred), true)
  expect seen(html(shape, :simple), []) == "1. 소개|(1) 가볍다|{expected}"
}

test "a cut with only essential lines after it adds nothing" {
  var shape = outline_of(listing)
  shape.set_cut(5)
  shape.set_essential(6, true)
  expect html(shape, :simple) == html(outline_of(listing), :simple)
}

type Level = Int where 0 <= it <= 2
type Sketch = List<(Level, Bool, u8)> where 1 <= it.size <= 12

// Says whether a line is `head`, or is under it, by walking up through its parents.
fn is_within(shape: Outline, at: Size, head: Size) -> Bool {
  at == head or (lines.parent(shape.lines, at) is some(above) and is_within(shape, above, head))
}

test "the cut hides just the lines after it that aren't essential, and adds only 더보기" (
  sketch: Sketch,
  chosen: u8,
  scheme: Scheme,
) {
  var shape = outline_of(List.filled_by(sketch.size, at => "• 줄{at}").join("|"))
  for at, (depth, is_folded, chance) in sketch {
    shape.set_depth(at, depth)
    shape.set_folded(at, is_folded)
    shape.set_essential(at, chance % 5 == 1)
  }

  (uncut, uncut_text) = (html(shape, scheme), text(shape, scheme))
  cut = chosen % sketch.size
  shape.set_cut(cut)
  written = html(shape, scheme)
  expect text(shape, scheme) == uncut_text
  expect seen(written, none).replace("|더보기", "") == seen(uncut, none)
  expect seen(written, ["더보기"]).replace("|더보기", "") == seen(uncut, [])
  if cut == 0 or shape.lines[cut].depth > 0 {
    expect written == uncut
    return
  }

  stars = shape.lines.filter(line => line.is_essential)
  var expected = List<Text>()
  for at, (words, is_folded_away) in read_back(uncut) {
    if is_folded_away { continue }
    if at < cut or stars.any(it => is_within(shape, at, it.id) or is_within(shape, it.id, at)) {
      expected.push(words)
    } else if expected.last() != "더보기" {
      expected.push("더보기")
    }
  }

  expect seen(written, []) == expected.join("|")
}
