test "a crew is named by its letter, its ship or its rig" {
  expect parse(each("hear a", " Hear  the MARIGOLD. ", "hear fishing boat")) == :hear(:fishers)
  expect parse(each("hear", "hear H", "hear A B")) fails Mistake { .. }
}

test "a mistake doesn't echo control characters" {
  expect parse("\u{1b}x\u{7}") fails Mistake { message: "I don't know how to \"x\". Try: help" }
}

test "words after a command that takes none are a mistake" {
  expect parse("quit smoking") fails Mistake { .. }
}
