// The alphabets that sellers count in.

// An enclosed numeral, such as ①, is a marker by itself. The others need a dot or brackets.
pub table Numerals | is_enclosed: Bool | symbols: Str {
  digits           | false             | ""
  hangul           | false             | "가 나 다 라 마 바 사 아 자 차 카 타 파 하 거 너 더 러 머 버 서 어 저 처 커 터 퍼 허"
  jamo             | false             | "ㄱ ㄴ ㄷ ㄹ ㅁ ㅂ ㅅ ㅇ ㅈ ㅊ ㅋ ㅌ ㅍ ㅎ"
  roman            | false             | "Ⅰ Ⅱ Ⅲ Ⅳ Ⅴ Ⅵ Ⅶ Ⅷ Ⅸ Ⅹ Ⅺ Ⅻ"
  narrow_roman     | false             | "ⅰ ⅱ ⅲ ⅳ ⅴ ⅵ ⅶ ⅷ ⅸ ⅹ ⅺ ⅻ"
  typed_roman      | false             | "I II III IV V VI VII VIII IX X XI XII"
  small_roman      | false             | "i ii iii iv v vi vii viii ix x xi xii"
  capitals         | false             | "A B C D E F G H I J K L M N O P Q R S T U V W X Y Z"
  letters          | false             | "a b c d e f g h i j k l m n o p q r s t u v w x y z"
  circled          | true              | "① ② ③ ④ ⑤ ⑥ ⑦ ⑧ ⑨ ⑩ ⑪ ⑫ ⑬ ⑭ ⑮ ⑯ ⑰ ⑱ ⑲ ⑳ ㉑ ㉒ ㉓ ㉔ ㉕ ㉖ ㉗ ㉘ ㉙ ㉚"
  black_circled    | true              | "❶ ❷ ❸ ❹ ❺ ❻ ❼ ❽ ❾ ❿"
  sans_circled     | true              | "➀ ➁ ➂ ➃ ➄ ➅ ➆ ➇ ➈ ➉"
  sans_black       | true              | "➊ ➋ ➌ ➍ ➎ ➏ ➐ ➑ ➒ ➓"
  bracketed        | true              | "⑴ ⑵ ⑶ ⑷ ⑸ ⑹ ⑺ ⑻ ⑼ ⑽ ⑾ ⑿ ⒀ ⒁ ⒂ ⒃ ⒄ ⒅ ⒆ ⒇"
  circled_hangul   | true              | "㉮ ㉯ ㉰ ㉱ ㉲ ㉳ ㉴ ㉵ ㉶ ㉷ ㉸ ㉹ ㉺ ㉻"
  circled_jamo     | true              | "㉠ ㉡ ㉢ ㉣ ㉤ ㉥ ㉦ ㉧ ㉨ ㉩ ㉪ ㉫ ㉬ ㉭"
  bracketed_hangul | true              | "㈎ ㈏ ㈐ ㈑ ㈒ ㈓ ㈔ ㈕ ㈖ ㈗ ㈘ ㈙ ㈚ ㈛"
  bracketed_jamo   | true              | "㈀ ㈁ ㈂ ㈃ ㈄ ㈅ ㈆ ㈇ ㈈ ㈉ ㈊ ㈋ ㈌ ㈍"
  circled_letters  | true              | "ⓐ ⓑ ⓒ ⓓ ⓔ ⓕ ⓖ ⓗ ⓘ ⓙ ⓚ ⓛ ⓜ ⓝ ⓞ ⓟ ⓠ ⓡ ⓢ ⓣ ⓤ ⓥ ⓦ ⓧ ⓨ ⓩ"
  keycaps          | true              | "1️⃣ 2️⃣ 3️⃣ 4️⃣ 5️⃣ 6️⃣ 7️⃣ 8️⃣ 9️⃣ 🔟"
}

const alphabets: List<List<Text>> =
  Numerals.all.map(numerals => { numerals.symbols.words().list().map(symbol => Text(symbol)) })

const meanings: Map<Text, (Numerals, Int)> = list_meanings()

// Where two alphabets share a symbol, as they do "I", the earlier one has it.
fn list_meanings() -> Map<Text, (Numerals, Int)> {
  var found = Map<Text, (Numerals, Int)>()
  for numerals in Numerals.all {
    for index, symbol in alphabets[Int(numerals)] {
      if not found.has(symbol) { found[symbol] = (numerals, index + 1) }
    }
  }

  found
}

// Counting starts at 1. It returns none once the alphabet has run out.
pub fn Numerals.symbol(self, value: Int) -> Text? {
  if value < 1 { return none }
  if self == :digits { "{value}" } else { try alphabets[Int(self)].get(value - 1) }
}

// A year has four digits, and no list is that long.
pub fn read_numeral(symbol: Str) -> (Numerals, Int)? {
  if symbol.size <= 3 and symbol.parse_digits(10) is some(value) and value >= 1 {
    return (:digits, Int(value))
  }

  try meanings.get(symbol)
}

// "I", "V" and "X" are letters too. This returns the alphabet and the value of such a letter.
pub fn Numerals.as_letter(self, value: Int) -> (Numerals, Int)? {
  alphabet: Numerals = match self {
    :typed_roman => :capitals
    :small_roman => :letters
    else => return none
  }

  (alphabet, (try alphabets[Int(alphabet)].find(try @symbol(value))) + 1)
}

pub fn Numerals.is_latin(self) -> Bool {
  self is :typed_roman | :small_roman | :capitals | :letters | :circled_letters
}
