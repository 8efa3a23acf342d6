test "any text reads back from shorthand" (text: Text) {
  expect read_shorthand(shorthand(text)) == text
}

test "text that goes back and forth between pages reads back from shorthand" (steps: List<u8>) {
  chars = "\u{0}\u{1f} \u{7f}\u{80}\u{ff}\u{100}яЖ車\u{ffff}\u{10000}🚜\u{10ffff}".char_list()
  text = Text.from_chars(steps.map(step => chars[Int(step) % chars.size]))
  expect from_narrow(to_narrow(text.char_list())) == text.char_list()
  expect from_wide(to_wide(text)) == text
}

// If this fails, links that people have sent no longer work.
test "the format of shorthand never changes" {
  expect shorthand("Да, да🚜!")
    == [0, 0, 0x04, 0x14, 0xb0, ',', ' ', 0xb4, 0xb0, 1, 0xf6, 0x9c, '!']
  expect shorthand("車と人") == [1, 0x8e, 0x30, 0x4e, 0xca, 0x68, 0xba]
}

test "bytes that are no text are refused" {
  forged: List<List<u8>> = [[], [2], [1, 0], [0, 0, 4], [0, 0, 0xd8, 0], [0, 0x11, 0, 0]]
  for bytes in forged { expect read_shorthand(bytes) is none }
}

test "no bytes make the reader panic" (bytes: List<u8>) {
  _ = read_shorthand([each(narrow_form, wide_form)] + bytes)
}
