import ./helpers { outline_of }

// Returns a digit for each new line, which is the old line that it comes from, or a dot.
fn origins(before: Str, after: Str) -> Text {
  found = find_origins(outline_of(before), outline_of(after))
  found.map(origin => if origin is some(id) { "{id}" } else { "." }).join("")
}

const twins = "1. 보관|- 냉장|- 냉동|2. 배송|- 냉장|- 냉동"

test "repeated lines go with their own heading, however that's renumbered or retitled" {
  (first, second) = each(
    ("2. 배송", "1. 보관"),
    ("1. 배송", "2. 보관"),
    ("1. 배송 안내", "2. 보관 방법"),
    ("1. 택배", "2. 보관"),
  )
  expect origins(twins, "{first}|- 냉장|- 냉동|{second}|- 냉장|- 냉동") == "345012"
}

test "repeated lines go with their own heading when a section or a line comes or goes" {
  expect origins(twins, "1. 배송|- 냉장|- 냉동") == "345"
  expect origins(twins, "1. 보관|- 냉장|- 냉동") == "012"
  expect origins(twins, "1. 보관|- 냉동|2. 배송|- 냉동|- 냉장") == "02354"
  expect origins(twins, "1. 보관|- 냉장|- 냉동|2. 반품|- 냉장|3. 배송|- 냉장|- 냉동") == "012..345"
}

test "with no markers, repeated lines go with the line above them" {
  expect origins("보관|냉장|배송|냉장", "배송|냉장|보관|냉장") == "2301"
  expect origins("보관|냉장|배송|냉장", "배송|냉장") == "23"
  expect origins("1. 안내|보관|냉장|배송|냉장", "배송|냉장|보관|냉장") == "3412"
}

test "sections with the same heading are told apart by what's in them" {
  expect origins(
    "1. 옵션|- 냉장|- 빨강|2. 옵션|- 냉장|- 파랑",
    "1. 옵션|- 냉장|- 파랑|2. 옵션|- 냉장|- 빨강",
  ) == "345012"
}

test "one of several like lines is known by its neighbors or its marker" {
  expect origins("- x|- a|- x|- a|- x|- b|- x", "- x|- a|- a|- x|- b|- x") == "013456"
  expect origins("- x|- a|- x|- a|- x|- a", "- x|- a|- a|- x|- a") == "01345"
  expect origins("- x|- a|- a|- x|- a", "- x|- a|- x|- a|- x|- a") == "01.234"
  expect origins("- a|- x|- x|- a|- a|- x", "- x|- x|- a|- a") == "1234"
  expect origins("- a|- x|- x|- a|- a|- x", "- x|- x|- a|- a|- new") == "12345"
  expect origins("- x|- a|- x|- a|- x|- a", "- new|- x|- a|- a|- x|- a") == ".01345"
  expect origins("① 없음|② 없음", "② 없음") == "1"
  expect origins("① 없음|② 없음", "① 있음|② 없음|③ 없음") == ".01"
}

test "a line can be edited while its section is moved" {
  expect origins(twins, "1. 배송|- 상온|- 냉동|2. 보관|- 냉장|- 냉동실") == "345012"
}

test "a new line doesn't take the place of one that was deleted from another section" {
  expect origins("1. 보관|- 냉장|2. 배송|3. 반품", "1. 반품|- 불가|2. 배송|3. 보관") == "3.20"
}

test "only the lines that come straight after a cut are its pieces" {
  expect origins("- 냉장 냉동 상온|- b", "- 냉장|- 냉동|- 상온|- b") == "0001"
  expect origins("- 냉장 냉동|- b", "- 냉장|- b|- 냉동") == "01."
  expect origins("- 냉장 냉동|- b", "- 냉장 냉동|- 냉동|- b") == "0.1"
}

test "renamed sections with the same last lines are told apart by the headings inside them" {
  expect origins("★ a|① p|- x|★ b|① q|- x", "★ c|① q|- x|★ d|① p|- x") == "345012"
}
