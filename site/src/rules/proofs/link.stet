part of link

// A link gives back exactly the floor that was shared.
pub proof fn links_read_back(design: Design) {
  claim read_code(code_of(design)) returns read
    and read.name == design.name
    and read.note == design.note
    and read.blueprint == design.blueprint

  unpacks(design.blueprint)
  shorthand_reads_back(design.name)
  shorthand_reads_back(design.note)
}

// Two floors have the same code exactly when they're the same puzzle.
pub proof fn puzzles_have_their_own_codes(a: Blueprint, b: Blueprint) {
  claim (puzzle_code(a) == puzzle_code(b)) == are_one_puzzle(a, b)

  // Each can be read back from its bytes, so the same bytes can't be two puzzles.
  unpacks(puzzle_of(a))
  unpacks(puzzle_of(b))
}

pub spec fn are_one_puzzle(a: Blueprint, b: Blueprint) -> Bool {
  a.loops == b.loops and a.parts == b.parts and a.exits == b.exits and every body: Body {
    not a.parts.has(:body(body)) or a.wanted[Int(body)] == b.wanted[Int(body)]
  }
}

proof fn unpacks(blueprint: Blueprint) { claim unpack(pack(blueprint)) == blueprint }

// Each piece of the blueprint is what its own bytes say.
spec fn reads_as(bytes: [u8], blueprint: Blueprint) -> Bool {
  count = blueprint.loops.size
  bytes.size == fixed_size + 3 * count
    and every i in 0..square_count {
      read_square(bytes[i]) == some((blueprint.parts[i], blueprint.exits[i]))
    }
    and every i in 0..body_kinds {
      Engine.all.get(bytes[square_count + i]) == blueprint.wanted[i]
    }
    and every i, it in blueprint.loops {
      at = fixed_size + i
      read_loop(bytes[at], bytes[at + count], bytes[at + 2 * count]) == it
    }
}
