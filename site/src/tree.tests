test "the letter keys work while the keyboard is set to Korean" {
  (letter, code, keys) =
    each(("ㄷ", "KeyE", "e"), ("ㅔ", "KeyP", "p"), ("ㅏ", "KeyK", "k"), ("ㄱ", "KeyR", "r"))
  expect keys_of(KeyEvent { key: letter, code }) == some(keys)
}

test "a Latin layout goes by its own letters" {
  expect keys_of(KeyEvent { key: "e", code: "KeyD" }) == some("e")
  expect keys_of(KeyEvent { key: "ㄷ", code: "KeyE", ctrl: true }) == some("mod+e")
}
