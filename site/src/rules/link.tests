import unicode
import ./design_helpers { at, body, copied, engine, random_design }
import ./edits { Edit, edited }
import ./parts { Model }

fn fair() -> Design {
  copied("County Fair", name: "Zoë's <b>fair</b> & 100% 🚜 #1?")
}

const fair_note = "Zoë says: <i>no</i> hints & 100% 🚜 #1?"

fn noted_fair() -> Design { fair().with_text(fair().name, fair_note) }

fn sealed(contents: [u8]) -> Text { codec.base64_url(checksum_of(contents) + contents) }

test "a code gives back just the floor that was shared" (seed: u32, name: Text) {
  design = random_design(seed).with_text(name, "") catch _ { random_design(seed) }
  expect read_code(code_of(design)) == design
}

test "a code gives back just the note that was written" (seed: u32, note: Text) {
  design = random_design(seed).with_text("My Floor", note) catch _ { return }
  expect read_code(code_of(design)) == design
}

test "a name and a note of full length fit in a link, in any of these scripts" {
  sample = each(
    "Bring the V12 round first. ",
    "Hãy đưa động cơ về trước. ",
    "Сначала подгони мотор, потом кузов. ",
    "Φέρε πρώτα τον κινητήρα. ",
    "أحضر المحرك أولاً، ثم الهيكل. ",
    "पहले इंजन को घुमाकर लाओ, फिर गाड़ी। ",
    "முதலில் இயந்திரத்தைக் கொண்டு வா. ",
    "นำเครื่องยนต์มาก่อนแล้วจึงนำตัวถัง ",
    "先把发动机转过来，再送车身。",
    "まずエンジンを回して、車体を運ぶ。",
    "먼저 엔진을 돌려 오세요. ",
    "e\u{308}",
    "🚜",
    "🇳🇿",
  )
  text = sample.repeat(80)
  (name, note) = (unicode.first_graphemes(text, 30), unicode.first_graphemes(text, 80))
  code = code_of(fair().with_text(name, note))
  expect code.size <= 398 and read_code(code).name == name and read_code(code).note == note
}

test "a note is refused for its bulk only when the fullest floor's code has no more room" {
  note = "🚜🍦".repeat(39)
  full = fair().with_text("Mew", note)
  expect code_of(full).size == 398
  expect full.with_text("Mine", note) fails :note_bulk
  expect full.with_text("Mew", "{note}!") fails :note_bulk
}

test "the longest name on the fullest floor leaves room for the site's address" {
  expect code_of(fair().with_text("🇳🇿".repeat(30), "")).size == 396
}

// If this fails, links that people have sent no longer work, or their moves and scores are lost.
test "a link's format never changes" {
  expect code_of(fair())
    == "Uq2ezSJab8OrJ3MgPGI-ZmFpcjwvYj4gJiAxMDAlIPCfmpwgIzE_AAAAAAAABgEIAgAAAAAUAAoBAAASAAwFAAAAAAAAAAAOABAAAwECBAADAAIDEAcAFCIXFg"
  expect code_of(noted_fair())
    == "T67KEP8jKwBabwAA6ydzIDxiPmZhaXI8L2I-ICYgMTAwJSAB9pwgIzE_AFpvAADrIHNheXM6IDxpPm5vPC9pPiBoaW50cyAmIDEwMCUgAfacICMxPwAAAAAAAAYBCAIAAAAAFAAKAQAAEgAMBQAAAAAAAAAADgAQAAMBAgQAAwACAxAHABQiFxY"
  expect puzzle_code(fair().blueprint)
    == "AAAAAAAABgEIAgAAAAAUAAoBAAASAAwFAAAAAAAAAAAOABAAAwECBAADAAIDEAcAFCIXFg"
}

test "a code that's cut short or mistyped is damaged" {
  code = code_of(each(fair(), noted_fair()))
  for i in 0..code.size {
    expect read_code(code[..i]) fails Damaged {}
    expect read_code(
      "{code[..i]}{if code[i] == 'A' { "B" } else { "A" }}{code[i + 1..]}"
    ) fails Damaged {}
  }
}

test "a forged code is refused, or else is the very code of a floor that keeps the rules" (
  seed: u32,
  place: u8,
  byte: u8,
) {
  var contents = contents_of(random_design(seed))
  contents[Int(place) % contents.size] = byte
  design = read_code(sealed(contents)) catch _ { return }
  expect code_of(design) == sealed(contents) and design.blueprint.plan().is_tidy()
}

test "a forged code with a note is refused, or else is a floor that can be shared again" (
  place: u8,
  byte: u8,
) {
  var contents = contents_of(noted_fair())
  contents[Int(place) % contents.size] = byte
  design = read_code(sealed(contents)) catch _ { return }
  expect read_code(code_of(design)) == design
}

test "a well-formed code's note gets a draft's checks" {
  blueprint = fair().blueprint
  expect read_code(sealed(noted_contents("x", "x".repeat(81), blueprint))) fails Fault.note_length
  expect read_code(sealed(noted_contents("x", "a\nb", blueprint))) fails Fault.note_lines
  expect read_code(sealed(noted_contents("", "x", blueprint))) fails Fault.name_length
  expect read_code(sealed(noted_contents("x", "   ", blueprint))).note == ""
}

test "a well-formed code gets a draft's checks" {
  var blueprint = copy fair().blueprint
  expect read_code(sealed([u8(0)] + pack(blueprint))) fails Fault.name_length
  blueprint.exits[at(1, 5)] = true
  expect read_code(sealed([u8(1), 'x'] + pack(blueprint))) fails Fault.misplaced_exit
  blueprint.loops.push(blueprint.loops[0])
  expect read_code(sealed([u8(1), 'x'] + pack(blueprint))) fails Fault.too_many_loops
}

test "a puzzle's code changes with the puzzle, and not with an order that nobody could fill" {
  first_date = copied("First Date")
  (change, is_same) = each(
    (Edit.order(Model { body: :van, engine: :v12 }), true),
    (Edit.order(Model { body: :limousine, engine: :rocket }), false),
    (Edit.reverse_loop(0), false),
    (engine(:v12, 5, 1), false),
    (body(:van, 1, 1), false),
  )
  changed = edited(first_date, change)
  expect (puzzle_code(changed.blueprint) == puzzle_code(first_date.blueprint)) == is_same
}

test "a puzzle's code doesn't change with its note" {
  noted = copied("First Date", note: "Mind the V12.")
  expect puzzle_code(noted.blueprint) == puzzle_code(copied("First Date").blueprint)
}
