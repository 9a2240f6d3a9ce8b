// An area code in brackets looks like the second item of a padded list.
import ./helpers { copied, outline_of, problems }

test "a telephone number keeps its area code" {
  number = each("(02) 123-4567", "02) 1234-5678", "02)1234-5678")
  listing = "1. 소개|- 가볍다|2. 고객센터|{number}"
  expect copied(outline_of(listing)) == "1. 소개|(1) 가볍다|2. 고객센터|{number}"
  expect problems(outline_of(listing)) == []
  expect copied(outline_of("1. 문의|(1) 게시판|{number}")) == "1. 문의|(1) 게시판|{number}"
}

test "a list of telephone numbers, or one that's padded, is still a list" {
  expect copied(outline_of("1. 문의|1) 02-123-4567|2) 1588-1234"))
    == "1. 문의|(1) 02-123-4567|(2) 1588-1234"
  expect outline_of("1. 문의|(1) 02-123-4567|(2) 1588-1234").reading.entries.map(it => it.words)
    == ["문의", "02-123-4567", "1588-1234"]
  expect copied(outline_of("1. 문의|(01) 택배|(02) 방문")) == "1. 문의|(1) 택배|(2) 방문"
}

type Digit = Int where 0 <= it <= 9
type Exchange = List<Digit> where 3 <= it.size <= 4
type Length = Int where 0 <= it <= 70

fn written(digits: [Digit]) -> Text { digits.map(digit => "{digit}").join("") }

test "any telephone number is whole, however far the list above it has counted" (
  exchange: Exchange,
  subscriber: [Digit; 4],
  length: Length,
) {
  code = each("02", "010", "031", "070")
  opening = each("(", "")
  (gap, separator, rest) = each((" ", "-", ""), ("", ".", "~9"), ("\u{A0}", " ", " (평일)"))
  number = "{opening}{code}){gap}{written(exchange)}{separator}{written(subscriber)}{rest}"
  above = List.filled_by(length, at => "{opening}{at + 1}) 안내|").join("")
  shape = outline_of("1. 문의|{above}{number}|{opening}03) 방문")
  expect shape.words(shape.lines[length + 1]) == number
}

test "a padded number is a marker before any other figure" {
  figure = each("12-3456", "12345-6789", "123-456", "123-45678", "1234년", "123/4567")
  shape = outline_of("(01) 택배|(02) {figure}")
  expect shape.words(shape.lines[1]) == figure
}
