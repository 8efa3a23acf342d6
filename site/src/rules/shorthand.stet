// Text in few bytes, whatever its script. In UTF-8, 80 characters of Chinese or Hindi would fill a
// link by themselves. This is part of the links' format, so it can't change.
import unicode

part proofs/shorthand

// The first byte says how the rest is written.
const narrow_form: u8 = 0
const wide_form: u8 = 1

// A page is a run of code points, which is room for most alphabets.
const page_size = 128

pub fn shorthand(text: Str) -> List<u8> {
  (narrow, wide) = (to_narrow(text.char_list()), to_wide(text))
  if narrow.size <= wide.size { [narrow_form] + narrow } else { [wide_form] + wide }
}

pub fn read_shorthand(bytes: [u8]) -> Text? {
  form = try bytes.first()
  if form == narrow_form { return Text.from_chars(try from_narrow(bytes[1..])) }
  if form == wide_form { from_wide(bytes[1..]) } else { none }
}

// For an alphabet. ASCII takes one byte, from 32 to 127. Any other character is spelled out in
// three, of which the first is under 32. Its page's characters then take one each, from 128 up.
fn to_narrow(chars: [Char]) -> List<u8> {
  claim result == narrow_from(chars, 0)

  var bytes = List<u8>(), page: u32 = 0
  for i, char in chars {
    invariant bytes + narrow_from(chars[i..], page) == narrow_from(chars, 0)

    code = u32(char)
    if 32 <= code < 128 {
      bytes.push(u8(code))
    } else if code / page_size == page {
      bytes.push(u8(128 + code % page_size))
    } else {
      bytes.extend([u8(code / 65536), u8(code / 256 % 256), u8(code % 256)])
      page = code / page_size
    }
  }

  bytes
}

fn from_narrow(bytes: [u8]) -> List<Char>? {
  claim every written: List<Char> {
    if bytes == narrow_from(written, 0) { result == written }
  }

  var chars = List<Char>(), page: u32 = 0, at = 0
  while at < bytes.size {
    invariant every written: List<Char> {
      if bytes == narrow_from(written, 0) {
        chars.is_prefix_of(written) and bytes[at..] == narrow_from(written[chars.size..], page)
      }
    }

    var code = u32(bytes[at])
    if code < 32 {
      code = code * 65536 + u32(try bytes.get(at + 1)) * 256 + try bytes.get(at + 2)
      page = code / page_size
      at += 2
    } else if code >= 128 {
      code = page * page_size + code - 128
    }

    chars.push(try Char.of(code))
    at += 1
  }

  chars
}

// For a script with thousands of characters. It's UTF-16, with all of the high bytes first.
fn to_wide(text: Str) -> List<u8> {
  units = text.to_utf16()
  units.map(unit => u8(unit / 256)) + units.map(unit => u8(unit % 256))
}

fn from_wide(bytes: [u8]) -> Text? {
  if bytes.size % 2 != 0 { return none }
  count = bytes.size / 2
  Text.from_utf16(List.filled_by(count, i => u16(bytes[i]) * 256 + bytes[count + i]))
}
