import html as reader
import ./helpers { outline_of }
import ./nesting { Depth }

test "the text is indented and renumbered, and has the folded lines too" {
  var shape = outline_of("보온병|★ 용량|-500ml|1.5 L  대용량|★ 배송|③ 제주 +3,000원")
  shape.fold_at(0)
  expect text(shape, :official) == """
    보온병

    1. 용량
      -500ml
      1.5 L  대용량

    2. 배송
      가. 제주 +3,000원

    """
}

test "the HTML folds what's hidden, keeps what's essential outside, and escapes the words" {
  var shape = outline_of("1. a|- b|- <c> & d|- e|2. f")
  shape.set_essential(2, true)
  shape.fold_at(0)
  expect html(shape, :simple).lines() == [
    "<details><summary style='margin-left:0em'><b>1. a</b></summary><div style='margin-left:1em'>(1) b</div></details>",
    "<details><summary style='margin-left:1em'>(2) &lt;c&gt; &amp; d</summary><div style='margin-left:1em'>(3) e</div></details>",
    "<div style='margin-left:0em'><b>2. f</b></div>",
  ]
}

test "copied text that's pasted again gives the same outline" {
  scheme = each(Scheme.simple, :official, :decimal)
  copied = text(outline_of("name|★ a|① b|1.5kg|③ c|- 30cm|※ e|★ f|① g"), scheme)
  expect text(outline.read(copied), scheme) == copied
}

// Reads the HTML as a browser would. It returns each line's text, and whether a fold hides it.
fn read_back(written: Str) -> List<(Text, Bool)> {
  var found = List<(Text, Bool)>(), open = List<Text>()
  for token in reader.tokens(written) {
    match token {
      :start(tag) => open.push(tag.name)
      :end(name) => expect open.pop() == some(name)
      :text(words) => if open.is_empty() {
        expect words == "\n"
      } else {
        found.push((words, open.count(it => it == "details") > open.count(it => it == "summary")))
      }
      :comment(_) => panic("some words became a comment")
    }
  }

  expect open == []
  found
}

data Drawn { depth: Depth, is_folded: Bool, is_essential: Bool }
type Drawing = List<Drawn> where it.size <= 12

test "a browser reads every word of the HTML in order, and hides what the outline does" (
  drawing: Drawing,
) {
  awkward = each("</details>", "<!-- \"R&D\" &amp;", "1.5 L  '생수'")
  texts = List.filled_by(drawing.size, at => "{awkward} #{at}")
  var shape = outline.read(texts.map(words => "• {words}").join("\n"))
  for at, drawn in drawing {
    shape.set_depth(at, drawn.depth)
    shape.set_folded(at, drawn.is_folded)
    shape.set_essential(at, drawn.is_essential)
  }

  labels = numbering.labels(shape, :official)
  shown = folding.find_shown(shape.lines)
  found = read_back(html(shape, :official))
  expect found == List.filled_by(texts.size, at => ("{labels[at]} {texts[at]}", not shown[at]))
  for at, drawn in drawing { expect not (drawn.is_essential and found[at].1) }
}
