import ./checks
import ./commands { Command }
import ./helpers { copied, outline_of }
import ./items

fn problems(lines: Str) -> List<checks.Problem> {
  checks.find(outline_of(lines)).map(finding => finding.problem)
}

const waists = "1. 사이즈|(26) 허리 66cm|(27) 허리 68cm|(28) 허리 71cm"
const volumes = "1. 용량|(1) 리터 5,000원|(2) 리터 9,000원|(5) 리터 20,000원"

test "sizes and amounts in brackets are copied as they were pasted" {
  listing = each(waists, volumes).replace("(", each("(", ""))
  expect copied(outline_of(listing)) == listing and problems(listing) == []
}

test "a list may still open with a unit's word, or skip three counts" {
  expect outline_of("1. 구성|(1) 개 사료|(2) 고양이 사료").reading.entries.map(it => it.words)
    == ["구성", "개 사료", "고양이 사료"]
  late = "1. 안내|(4) 택배|(5) 방문"
  expect copied(outline_of(late)) == "1. 안내|(1) 택배|(2) 방문"
  expect problems(late) == [:skipped("(1) to (3)", :unknown)]
}

test "Make item takes such a number off and offers the others, unless a unit follows it" {
  var shape = outline_of(waists)
  Command.make_item.apply(edit shape, 1)
  expect copied(shape) == "1. 사이즈|(1) 허리 66cm|(27) 허리 68cm|(28) 허리 71cm"
  expect items.offer_for(shape, shape.lines[1]).map(line => line.id) == [2, 3]
  expect not Command.make_item.is_possible(outline_of(volumes), 1)
}
