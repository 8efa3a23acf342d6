test "a name has 1 to 30 characters as a reader counts them, in any script" {
  character = each("a", "ë", "e\u{308}", "車", "कि", "🚜", "🇳🇿")
  expect Design(character, Blueprint {}).name == character
  expect Design(character.repeat(30), Blueprint {}).name == character.repeat(30)
  expect Design(character.repeat(31), Blueprint {}) fails :name_length
}

test "spaces alone are no name" {
  expect Design(each("", " ", "\u{3000}\t"), Blueprint {}) fails :name_length
}

test "a name that no link could hold is refused" {
  expect Design("e" + "\u{308}".repeat(120), Blueprint {}) fails :name_bulk
}
