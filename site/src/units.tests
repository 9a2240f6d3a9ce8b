// The page knows fewer units when it reads a closed number than when it's asked about a bare one.
import ./helpers { outline_of, problems, words }
import ./items

test "a number in brackets stays before a unit's symbol, but not before a unit that's a word too" {
  weight = outline_of("1. 구성|(1) kg 포장|(2) 낱개 포장")
  expect words(weight) == "구성 (1) kg 포장 낱개 포장"
  expect problems(weight) == [(2, :skipped("(1)", :unknown))]
  volume = outline_of("1. 구성|(1) 리터 포장|(2) 낱개 포장")
  expect words(volume) == "구성 리터 포장 낱개 포장" and problems(volume) == []
}

test "a bare number stays, and can be made an item only if no known unit follows it" {
  shape = outline_of("1. 구성|2.5 돈|2.5 봉|2.5 킬로|1-1 소재")
  expect words(shape) == "구성 2.5 돈 2.5 봉 2.5 킬로 1-1 소재"
  expect shape.lines[1..].map(line => items.is_possible(shape, line)) == [true, false, false, true]
}
