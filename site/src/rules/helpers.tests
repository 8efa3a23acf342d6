import ./factory { Factory }
import ./plan { Plan, floor, overhead }

// Two square loops that run south together down column 2, to an exit at its foot. The shared
// stretch is stops 2 to 4 of the rail, and stops 0 to 2 of the belt.
pub fn side_by_side(bodies: Str, engines: Str, exits: [(Int, Int)] = [(2, 2)]) -> Factory {
  Factory(Plan([overhead(0, 0, "EESSWWNN", bodies), floor(2, 0, "SSEENNWW", engines)], exits))
}

// The factory after some moves, where A is its first loop. None of them may be refused.
pub fn after(take factory: Factory, moves: Str) -> Factory {
  for letter in moves.bytes {
    if not factory.advance(Int(letter - 'A')) { panic("a move was refused") }
  }

  factory
}

// A shortest way through each level, found by a separate program when the levels were designed.
pub const solutions: List<Text> = [
  "AABAA",
  "BBBBAAA",
  "BBBBAAAAAA",
  "ABABAAAAABAAAA",
  "BABABABBBAAAAAAAAA",
  "ABABABABBAABBBBABAA",
  "BACCCCCBBBAA",
  "BCBBACCCCBCBACCACAB",
  "BCBCBCBACBCBCACCABCAA",
  "BACBCBACCCBCBCBBABC",
  "ABCBCBABAABCBABCCBABA",
  "BACBCBACCCBAAAAAABAABABBBAA",
  "ABBBBBBBBBABBAAA",
  "AAAABBABBBAACAB",
  "BBABABABABABAACABCBBA",
  "DDDDCDBDCCBCCCDADABAB",
  "ABBBADCDCDCBDCDCCCACCADACCDC",
  "ABCCBCBAAABBBBBBBBBCBBCBBB",
]
