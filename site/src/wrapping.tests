test "rows break at spaces, and inside a word only if they must" {
  expect wrap("가나 다라 마바", 4278) == ["가나 다라", "마바"]
  expect wrap("가나 다라 마바", 4277) == ["가나", "다라", "마바"]
  expect wrap("a 가나다라마", 2 * em) == ["a", "가나", "다라", "마"]
  expect wrap("", em) == [""]
}

test "every row fits, and no letter is lost" (text: Text, ems: u8) {
  room = (Int(ems) + 2) * em
  rows = wrap(text, room)
  expect rows.all(row => width(row) <= room)
  expect rows.join("").replace(" ", "") == text.words().list().join("")
}
