// An area code in brackets looks like the second item of a padded list.
import ./checks
import ./helpers { copied, outline_of }

fn problems(lines: Str) -> List<checks.Problem> {
  checks.find(outline_of(lines)).map(finding => finding.problem)
}

test "a telephone number keeps its area code" {
  number = each("(02) 123-4567", "02) 1234-5678", "02)1234-5678")
  listing = "1. 소개|- 가볍다|2. 고객센터|{number}"
  expect copied(outline_of(listing)) == "1. 소개|(1) 가볍다|2. 고객센터|{number}"
  expect problems(listing) == []
  expect copied(outline_of("1. 문의|(1) 게시판|{number}")) == "1. 문의|(1) 게시판|{number}"
}

test "a list of telephone numbers, or one that's padded, is still a list" {
  expect copied(outline_of("1. 문의|1) 02-123-4567|2) 1588-1234"))
    == "1. 문의|(1) 02-123-4567|(2) 1588-1234"
  expect outline_of("1. 문의|(1) 02-123-4567|(2) 1588-1234").reading.entries.map(it => it.words)
    == ["문의", "02-123-4567", "1588-1234"]
  expect copied(outline_of("1. 문의|(01) 택배|(02) 방문")) == "1. 문의|(1) 택배|(2) 방문"
}
