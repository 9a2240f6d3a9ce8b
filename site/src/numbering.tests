import ./helpers { outline_of }
import ./markers

fn labelled(lines: Str, scheme: Scheme) -> Text { labels(outline_of(lines), scheme).join("|") }

test "each scheme counts afresh under each parent, and leaves plain text alone" {
  listing = "name|★ a|① b|text|③ c|- d|※ e|★ f|① g"
  expect labelled(listing, :simple) == "|1.|(1)||(2)|①|•|2.|(1)"
  expect labelled(listing, :official) == "|1.|가.||나.|1)|가)|2.|가."
  expect labelled(listing, :decimal) == "|1.|1.1.||1.2.|1.2.1.|1.2.1.1.|2.|2.1."
}

test "every scheme has a different marker for each of the eight levels" {
  deep = outline_of("1. a|가. a|1) a|가) a|(1) a|(가) a|① a|㉮ a")
  expect Set.of(labels(deep, each(Scheme.simple, :official, :decimal))).size == 8
}

test "plain text is numbered once it has children" {
  var shape = outline_of("name|1. a")
  shape.set_depth(1, 1)
  expect labels(shape, :decimal) == ["1.", "1.1."]
}

test "a list that outruns its alphabet goes on in digits" {
  found = labels(outline_of("1. a" + "|- b".repeat(29)), :official)
  expect found[28..] == ["허.", "[29]"]
}

test "a fixed line with no parent has a whole decimal number, which no other line repeats" {
  var shape = outline_of("1. a|가. b|① c|나. d|① e")
  shape.set_depth(2, 2)
  shape.set_depth(1, 0)
  shape.set_depth(3, 1)
  expect labels(shape, :decimal) == ["1.", "2.", "2.1.1.", "2.2.", "2.2.1."]
  expect labels(shape, :official) == ["1.", "2.", "1)", "가.", "1)"]

  shape.set_depth(0, 2)
  expect labels(shape, :decimal)[..2] == ["1.1.1.", "2."]
}

test "every new number reads back as its own count" {
  (scheme, levels) = each((Scheme.simple, 3), (Scheme.official, 8), (Scheme.decimal, 8))
  for depth in 0..levels {
    for count in 1..=40 {
      written = label(scheme, List.filled(depth, 1) + [count])
      if scheme == :decimal {
        expect written == "1.".repeat(depth) + "{count}."
      } else {
        expect markers.read("{written} words") is some(:number(number)) and number.value == count
      }
    }
  }
}

type Depths = List<Depth> where it.size <= 20

test "at any depths, a line's count is its place among its siblings" (depths: Depths) {
  var shape = outline_of("- a|".repeat(depths.size))
  for at, depth in depths { shape.set_depth(at, depth) }
  for at, place in find_places(shape, each(Scheme.simple, :official)) {
    siblings = List.filled_by(at + 1, it => it).count(it => lines.are_siblings(shape.lines, it, at))
    expect place.last() == some(siblings)
  }
}
