import ./helpers { depths, outline_of }

test "a correction is offered to its own list, and to the like lines in other lists" {
  var shape = outline_of("1. a|① b|※ c|※ d|2. e|① f|※ g|3. h|※ i")
  expect depths(shape) == "012201201"
  expect offer_for(shape, 2) is none
  shape.set_depth(2, 1)
  offer = offer_for(shape, 2) else panic("there's no offer")
  expect offer.in_same_list == Set.of([3]) and offer.everywhere == Set.of([3, 6])
  shape.spread_depth(offer.everywhere, offer.depth)
  expect depths(shape) == "011101101"
  expect offer_for(shape, 2) is none
}

test "a peer that was set by hand isn't offered" {
  var shape = outline_of("1. a|- b|- c|- d")
  shape.set_depth(3, 1)
  shape.set_depth(1, 0)
  expect offer_for(shape, 1)?.everywhere == some(Set.of([2]))
}

test "a peer that would have no parent isn't offered" {
  var shape = outline_of("1. a|① b|2. c|① d|② e")
  shape.set_depth(4, 2)
  expect offer_for(shape, 4) is none
}

test "plain text is offered only the rest of its passage" {
  var shape = outline_of("1. a|b|c|2. d|e")
  shape.set_depth(1, 0)
  expect offer_for(shape, 1)?.everywhere == some(Set.of([2]))
}

test "a like line that was at another depth isn't offered" {
  var shape = outline_of("1. a|① b|※ c|2. d|① e|- f|※ g|3. h|① i|※ j")
  expect depths(shape) == "0120123012"
  shape.set_depth(2, 1)
  expect offer_for(shape, 2)?.everywhere == some(Set.of([9]))
}
