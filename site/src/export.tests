import ./helpers { outline_of }

test "the text is indented and renumbered, and has the folded lines too" {
  var shape = outline_of("보온병|★ 용량|-500ml|1.5 L  대용량|★ 배송|③ 제주 +3,000원")
  shape.fold_at(0)
  expect text(shape, :official) == """
    보온병

    1. 용량
      -500ml
      1.5 L  대용량

    2. 배송
      가. 제주 +3,000원

    """
}

test "the HTML folds what's hidden, keeps what's essential outside, and escapes the words" {
  var shape = outline_of("1. a|- b|- <c> & d|- e|2. f")
  shape.set_essential(2, true)
  shape.fold_at(0)
  expect html(shape, :simple).lines() == [
    "<details><summary style='margin-left:0em'><b>1. a</b></summary><div style='margin-left:1em'>(1) b</div></details>",
    "<details><summary style='margin-left:1em'>(2) &lt;c&gt; &amp; d</summary><div style='margin-left:1em'>(3) e</div></details>",
    "<div style='margin-left:0em'><b>2. f</b></div>",
  ]
}

test "copied text that's pasted again gives the same outline" {
  scheme = each(Scheme.simple, :official, :decimal)
  copied = text(outline_of("name|★ a|① b|1.5kg|③ c|- 30cm|※ e|★ f|① g"), scheme)
  expect text(outline.read(copied), scheme) == copied
}
