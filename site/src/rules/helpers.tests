import codec
import sha256
import ./campaign
import ./factory { Factory }
import ./level { Level }
import ./plan { Plan, floor, overhead }

pub fn level_called(name: Str) -> Level {
  campaign.levels.first_where(level => level.name == name) else panic("there is no such level")
}

// Two square loops that run south together down column 2, to an exit at its foot. The shared
// stretch is stops 2 to 4 of the rail, and stops 0 to 2 of the belt.
pub fn side_by_side(bodies: Str, engines: Str, exits: [(Int, Int)] = [(2, 2)]) -> Factory {
  Factory(Plan([overhead(0, 0, "EESSWWNN", bodies), floor(2, 0, "SSEENNWW", engines)], exits))
}

// The factory after some moves, where A is its first loop. None of them may be refused.
pub fn after(take factory: Factory, moves: Str) -> Factory {
  for letter in moves.bytes {
    if not factory.advance(Int(letter - 'A')) { panic("a move was refused") }
  }

  factory
}

// What each loop carries before the first move, as a level's author would write it.
pub fn cargo_of(plan: Plan) -> Text {
  var loops = plan.lines.map(line => List<Text>.filled(line.stops.size, "."))
  for it in plan.bodies { loops[it.seat.line][it.seat.carrier] = "{it.kind.letter}" }
  for it in plan.engines { loops[it.seat.line][it.seat.carrier] = "{it.kind.letter}" }
  loops.map(letters => letters.join("")).join(" ")
}

// A short digest of all that saved moves and best scores depend on: the levels' names, floors,
// parts and orders.
pub fn digest_of(levels: [Level]) -> Text {
  var words = List<Text>()
  for level in levels {
    words.append([level.name, cargo_of(level.plan)])
    for line in level.plan.lines {
      words.append([line.deck.name] + line.stops.map(cell => "{cell.x},{cell.y}"))
    }

    words.append(level.plan.exits.map(cell => "exit {cell.x},{cell.y}"))
    words.append(level.plan.bodies.map(it => "{level.orders.model_for(it.kind).engine.letter}"))
  }

  codec.hex(sha256.sha256(words.join(" "))[..6])
}

// A shortest way through each level, found by a separate program when the levels were designed.
pub const solutions: List<Text> = [
  "AABAA",
  "BBBBAAA",
  "BBBBAAAAAA",
  "ABABAAAAABAAAA",
  "BABABABBBAAAAAAAAA",
  "ABABABABBAABBBBABAA",
  "BACCCCCBBBAA",
  "BCBBACCCCBCBACCACAB",
  "BCBCBCBACBCBCACCABCAA",
  "BACBCBACCCBCBCBBABC",
  "ABCBCBABAABCBABCCBABA",
  "BACBCBACCCBAAAAAABAABABBBAA",
  "ABBBBBBBBBABBAAA",
  "AAAABBABBBAACAB",
  "BBABABABABABAACABCBBA",
  "DDDDCDBDCCBCCCDADABAB",
  "ABBBADCDCDCBDCDCCCACCADACCDC",
  "ABCCBCBAAABBBBBBBBBCBBCBBB",
]
