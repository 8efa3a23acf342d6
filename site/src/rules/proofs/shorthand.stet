part of shorthand

pub proof fn shorthand_reads_back(text: Str) {
  claim read_shorthand(shorthand(text)) == text

  same_chars(text)
  wide_reads_back(text)
}

proof fn same_chars(text: Str) {
  claim Text.from_chars(text.char_list()) == text

  unicode.utf8_round_trips_text(text)
}

proof fn wide_reads_back(text: Str) {
  claim from_wide(to_wide(text)) == text

  utf16_round_trip(text)
}

// The narrow form of these characters, if `page` is that of the last one that was spelled out.
spec fn narrow_from(chars: [Char], page: Int) -> [u8] {
  if chars.is_empty() { return [] }
  code = Int(u32(chars[0]))
  if 32 <= code < 128 { return [u8(code)] + narrow_from(chars[1..], page) }
  if code / 128 == page {
    return [u8(128 + code % 128)] + narrow_from(chars[1..], page)
  }

  [u8(code / 65536), u8(code / 256 % 256), u8(code % 256)] + narrow_from(chars[1..], code / 128)
}
