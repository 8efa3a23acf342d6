test "a name has 1 to 30 characters as a reader counts them, in any script" {
  character = each("a", "ë", "e\u{308}", "車", "कि", "🚜", "🇳🇿")
  expect Design(character, Blueprint {}).name == character
  expect Design(character.repeat(30), Blueprint {}).name == character.repeat(30)
  expect Design(character.repeat(31), Blueprint {}) fails :name_length
}

test "spaces alone are no name" {
  expect Design(each("", " ", "\u{3000}\t"), Blueprint {}) fails :name_length
}

test "a floor's name can't be emptied" {
  expect empty_design().with_text("", "") fails :name_length
}

test "a name that no link could hold is refused" {
  expect Design("e" + "\u{308}".repeat(120), Blueprint {}) fails :name_bulk
}

test "a note has up to 80 characters, counted as a name's are" {
  character = each("x", "ë", "e\u{308}", "車", "कि", "🚜", "🇳🇿")
  expect Design("x", Blueprint {}, note: character.repeat(80)).note == character.repeat(80)
  expect Design("x", Blueprint {}, note: character.repeat(81)) fails :note_length
}

test "spaces alone are no note, and any other note keeps its spaces" {
  expect Design("x", Blueprint {}, note: each("", "   ", "\u{3000}\t", " ".repeat(81))).note == ""
  expect Design("x", Blueprint {}, note: " a  b ").note == " a  b "
}

test "a note is one line" {
  ending = each("\n", "\r", "\u{b}", "\u{c}", "\u{85}", "\u{2028}", "\u{2029}")
  expect Design("x", Blueprint {}, note: "a{ending}b") fails :note_lines
}

test "a note that no link could hold is refused" {
  expect Design("x", Blueprint {}, note: "e" + "\u{308}".repeat(100_000)) fails :note_bulk
}
