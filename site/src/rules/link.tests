import ./campaign { levels }
import ./design { copy_of }
import ./designs { at, body, engine, made, random_design }
import ./edits { Edit, edited }
import ./parts { Model }

fn fair() -> Design {
  made([:rename("Zoë's <b>fair</b> & 100% 🚜 #1?")], from: copy_of(levels[16]))
}

fn sealed(contents: [u8]) -> Text { codec.base64_url(checksum_of(contents) + contents) }

test "a code gives back just the floor that was shared" (seed: u32, name: Text) {
  design = made([:rename(name)], from: random_design(seed)) catch _ { random_design(seed) }
  expect read_code(code_of(design)) == design
}

test "the longest name on the fullest floor leaves room for the site's address" {
  expect code_of(made([:rename("🇳🇿".repeat(30))], from: fair())).size == 396
}

// If this fails, links that people have sent no longer work, or their moves and scores are lost.
test "the format never changes" {
  expect code_of(fair())
    == "Uq2ezSJab8OrJ3MgPGI-ZmFpcjwvYj4gJiAxMDAlIPCfmpwgIzE_AAAAAAAABgEIAgAAAAAUAAoBAAASAAwFAAAAAAAAAAAOABAAAwECBAADAAIDEAcAFCIXFg"
  expect puzzle_code(fair().blueprint)
    == "AAAAAAAABgEIAgAAAAAUAAoBAAASAAwFAAAAAAAAAAAOABAAAwECBAADAAIDEAcAFCIXFg"
}

test "a code that's cut short or mistyped is damaged" {
  code = code_of(fair())
  for i in 0..code.size {
    expect read_code(code[..i]) fails Damaged {}
    expect read_code(
      "{code[..i]}{if code[i] == 'A' { "B" } else { "A" }}{code[i + 1..]}"
    ) fails Damaged {}
  }
}

test "a forged code is refused, or else is the very code of a floor that keeps the rules" (
  seed: u32,
  place: u8,
  byte: u8,
) {
  var contents = contents_of(random_design(seed))
  contents[Int(place) % contents.size] = byte
  design = read_code(sealed(contents)) catch _ { return }
  expect code_of(design) == sealed(contents) and design.blueprint.plan().is_tidy()
}

test "a well-formed code gets a draft's checks" {
  var blueprint = copy fair().blueprint
  expect read_code(sealed([u8(0)] + pack(blueprint))) fails Fault.name_length
  blueprint.exits[at(1, 5)] = true
  expect read_code(sealed([u8(1), 'x'] + pack(blueprint))) fails Fault.misplaced_exit
  blueprint.loops.push(blueprint.loops[0])
  expect read_code(sealed([u8(1), 'x'] + pack(blueprint))) fails Fault.too_many_loops
}

test "a puzzle's code changes with the puzzle, and not with an order that nobody could fill" {
  first_date = copy_of(levels[0])
  (change, is_same) = each(
    (Edit.order(Model { body: :van, engine: :v12 }), true),
    (Edit.order(Model { body: :limousine, engine: :rocket }), false),
    (Edit.reverse_loop(0), false),
    (engine(:v12, 5, 1), false),
    (body(:van, 1, 1), false),
  )
  changed = edited(first_date, change)
  expect (puzzle_code(changed.blueprint) == puzzle_code(first_date.blueprint)) == is_same
}
