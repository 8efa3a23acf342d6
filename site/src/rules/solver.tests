import ./factory { Car }
import ./helpers { after, side_by_side }
import ./plan { Plan, floor, overhead }

const usual = Orders {}

type Cargo = empty | gap | limousine | tractor

fn letters(cargo: [Cargo]) -> Text {
  cargo
    .map(part => match part {
      :limousine => "L"
      :tractor => "T"
      else => "."
    })
    .join("")
}

// Tries every move from every position, a depth at a time, with no pruning and no fingerprints.
fn fewest_moves(start: Factory) -> Int? {
  var seen = Set<(List<Size>, List<Car>)>(), frontier: List<Factory> = [start], depth = 0
  while not frontier.is_empty() {
    if frontier.any(factory => usual.are_filled(factory)) { return depth }
    var next = List<Factory>()
    for factory in frontier {
      for line in 0..2 {
        var moved = copy factory
        if moved.advance(line) and seen.add((moved.turns, moved.cars)) { next.push(moved) }
      }
    }

    frontier = next
    depth += 1
  }

  none
}

test "the solver takes as few moves as a plain search does" (
  bodies: [Cargo; 4],
  engines: [Cargo; 5],
  exit_early: Bool,
) {
  start = side_by_side(
    "{letters(bodies[..2])}....{letters(bodies[2..])}",
    "...{letters(engines)}",
    exits: [(2, if exit_early { 1 } else { 2 })],
  )
  solution = solve(start, usual)
  expect solution.map(moves => Int(moves.size)) == fewest_moves(start)

  moves = solution else return
  var factory = copy start
  for line in moves { expect factory.advance(line) }
  expect usual.are_filled(factory)
}

test "the solver moves the wrong engine out of the way first" {
  expect solve(side_by_side(".L......", "T......L"), usual) == some([1, 0, 0, 0])
}

test "there's nothing to do once the orders are filled, and no way on from a misfit" {
  expect solve(after(side_by_side(".L......", "L......."), "AAA"), usual) == some([])
  expect solve(after(side_by_side(".L......", "T...L..."), "A"), usual) is none
}

// On these floors one move can send two misfits out, each with the other's engine. That leaves the
// same parts gone as two sound cars would.
test "a lost position doesn't hide a sound one that looks the same" {
  (rail, belt, exits, fewest) = each(
    (
      overhead(0, 0, "SSEENNWW", "....R.RT"),
      floor(0, 1, "SEEENWWW", "..R..T.R"),
      [(0, 2), (1, 2), (2, 2), (2, 1)],
      9,
    ),
    (
      overhead(0, 0, "SEEENWWW", "LR..RT.."),
      floor(1, 0, "ESWN", "RRLT"),
      [(1, 1), (2, 1), (2, 0), (1, 0)],
      7,
    ),
  )
  start = Factory(Plan([rail, belt], exits))
  expect fewest_moves(start) == fewest and solve(start, usual)?.size == fewest
}
