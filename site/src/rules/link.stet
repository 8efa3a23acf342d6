// A floor as the code in a link, which is also how it's saved. Old links must always work, so this
// format can't change, and nor can the order of Body and Engine. A new one needs a mark of its own.
//
// The code is base64url of: a CRC-32 of the rest, the floor's words, and the blueprint. With no
// note, the words are the name's size and the name. With one, they're `note_mark`, the sizes of the
// name and the note in shorthand, and then those two.
import codec
import crc
import ./blueprint { Blueprint, Loop, Part, Square, body_kinds, square_count }
import ./design { Design, Fault }
import ./parts { Body, Engine, usual_engine }
import ./shorthand { read_shorthand, shorthand, shorthand_reads_back }

part proofs/link

// The code goes in the address's fragment, which no server sees.
pub const link_prefix = "floor="

const checksum_size = 4
const fixed_size = square_count + body_kinds

// No name has this size.
const note_mark: u8 = 255

pub data Damaged {}

pub fn code_of(design: Design) -> Text {
  // That leaves 94 of a link's 500 characters for the site's own address.
  claim result.size <= 398

  contents = contents_of(design)
  codec.base64_url(checksum_of(contents) + contents)
}

pub fn read_code(code: Str) -> Design fails Damaged | Fault {
  bytes = codec.from_base64_exact(code, codec.base64_url_safe) else fail Damaged {}
  if bytes.size < checksum_size or bytes[..checksum_size] != checksum_of(bytes[checksum_size..]) {
    fail Damaged {}
  }

  (name, note, blueprint) = read_contents(bytes[checksum_size..]) else fail Damaged {}
  Design(name, blueprint, note: note)
}

// What a puzzle's moves and best score are saved under. An order for a kind of body that isn't on
// the floor makes no difference to the puzzle.
pub fn puzzle_code(blueprint: Blueprint) -> Text { codec.base64_url(pack(puzzle_of(blueprint))) }

fn puzzle_of(blueprint: Blueprint) -> Blueprint {
  claim result == Blueprint { ..blueprint, wanted: result.wanted }
  claim every i, body in Body.all {
    result.wanted[i]
      == if blueprint.parts.has(:body(body)) { blueprint.wanted[i] } else { usual_engine(body) }
  }

  var puzzle = copy blueprint
  for i, body in Body.all {
    if not blueprint.parts.has(:body(body)) { puzzle.wanted[i] = usual_engine(body) }
  }

  puzzle
}

fn checksum_of(contents: [u8]) -> List<u8> {
  var bytes = List<u8>()
  bytes.put_be32(crc.crc32(0, contents))
  bytes
}

fn contents_of(design: Design) -> List<u8> {
  if design.note.is_empty() {
    return [u8(design.name.size)] + design.name.bytes + pack(design.blueprint)
  }

  noted_contents(design.name, design.note, design.blueprint)
}

fn noted_contents(name: Str, note: Str, blueprint: Blueprint) -> List<u8> {
  (short_name, short_note) = (shorthand(name), shorthand(note))
  [note_mark, u8(short_name.size), u8(short_note.size)] + short_name + short_note + pack(blueprint)
}

// The name, the note and the blueprint.
fn read_contents(bytes: [u8]) -> (Text, Text, Blueprint)? {
  if bytes.first() == note_mark { return read_noted_contents(bytes) }
  name_end = 1 + Int(try bytes.first())
  if name_end > bytes.size { return none }
  (try bytes[1..name_end].utf8(), "", try unpack(bytes[name_end..]))
}

fn read_noted_contents(bytes: [u8]) -> (Text, Text, Blueprint)? {
  name_end = 3 + Int(try bytes.get(1))
  note_end = name_end + Int(try bytes.get(2))
  if note_end > bytes.size { return none }
  name = try read_shorthand(bytes[3..name_end])
  note = try read_shorthand(bytes[name_end..note_end])
  (name, note, try unpack(bytes[note_end..]))
}

// A byte for each square and each order, and then the loops' kinds, top lefts and bottom rights.
fn pack(blueprint: Blueprint) -> List<u8> {
  claim reads_as(result, blueprint)

  List.filled_by(square_count, i => square_byte(blueprint.parts[i], blueprint.exits[i]))
    + blueprint.wanted.map(engine => u8(Int(engine)))
    + blueprint.loops.map(kind_byte)
    + blueprint.loops.map(it => u8(it.top_left))
    + blueprint.loops.map(it => u8(it.bottom_right))
}

fn unpack(bytes: [u8]) -> Blueprint? {
  claim match result {
    some(found) => reads_as(bytes, found)
    none => every other: Blueprint { not reads_as(bytes, other) }
  }

  if bytes.size < fixed_size or (bytes.size - fixed_size) % 3 != 0 { return none }
  var blueprint = Blueprint {}
  for square in 0..square_count {
    (part, is_exit) = try read_square(bytes[square])
    blueprint.parts[square] = part
    blueprint.exits[square] = is_exit
  }

  for i in 0..body_kinds {
    blueprint.wanted[i] = try Engine.all.get(bytes[square_count + i])
  }

  count = (bytes.size - fixed_size) / 3
  for at in fixed_size..fixed_size + count {
    blueprint.loops.push(try read_loop(bytes[at], bytes[at + count], bytes[at + 2 * count]))
  }

  blueprint
}

fn square_byte(part: Part?, is_exit: Bool) -> u8 {
  number = match part {
    none => 0
    some(:body(body)) => 1 + Int(body)
    some(:engine(engine)) => 6 + Int(engine)
  }

  u8(2 * number + if is_exit { 1 } else { 0 })
}

fn read_square(byte: u8) -> (Part?, Bool)? {
  part: Part? = match byte / 2 {
    0 => none
    1..=5 => :body(Body.all[byte / 2 - 1])
    6..=10 => :engine(Engine.all[byte / 2 - 6])
    else => return none
  }

  (part, byte % 2 == 1)
}

fn kind_byte(it: Loop) -> u8 {
  (if it.deck == :floor { 2 } else { 0 }) + if it.is_clockwise { 0 } else { 1 }
}

fn read_loop(kind: u8, top_left: u8, bottom_right: u8) -> Loop? {
  if kind > 3 { return none }
  Loop {
    deck: if kind >= 2 { :floor } else { :overhead },
    top_left: try Square.of(top_left),
    bottom_right: try Square.of(bottom_right),
    is_clockwise: kind % 2 == 0,
  }
}
