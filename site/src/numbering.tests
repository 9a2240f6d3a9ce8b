import ./helpers { outline_of }

fn labelled(lines: Str, scheme: Scheme) -> Text { labels(outline_of(lines), scheme).join("|") }

test "each scheme counts afresh under each parent, and leaves plain text alone" {
  listing = "name|★ a|① b|text|③ c|- d|※ e|★ f|① g"
  expect labelled(listing, :simple) == "|1.|(1)||(2)|①|•|2.|(1)"
  expect labelled(listing, :official) == "|1.|가.||나.|1)|가)|2.|가."
  expect labelled(listing, :decimal) == "|1.|1.1.||1.2.|1.2.1.|1.2.1.1.|2.|2.1."
}

test "every scheme has a different marker for each of the eight levels" {
  deep = outline_of("1. a|가. a|1) a|가) a|(1) a|(가) a|① a|㉮ a")
  expect Set.of(labels(deep, each(Scheme.simple, :official, :decimal))).size == 8
}

test "plain text is numbered once it has children" {
  var shape = outline_of("name|1. a")
  shape.set_depth(1, 1)
  expect labels(shape, :decimal) == ["1.", "1.1."]
}

test "a list that outruns its alphabet goes on in digits" {
  found = labels(outline_of("1. a" + "|- b".repeat(29)), :official)
  expect found[28..] == ["허.", "[29]"]
}
