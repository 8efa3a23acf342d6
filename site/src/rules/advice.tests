import random
import ./campaign { levels }
import ./design_helpers { random_design }
import ./helpers { level_called, solutions }
import ./plain { opening }
import ./verdict { check }

test "following the advice finishes a level at par" {
  level = levels[each(0..7)]
  var moves = List<Size>()
  while advise(level, moves) is some(:advance(line, moves_left)) {
    expect moves.size + moves_left == level.par
    moves.push(line)
  }

  expect moves.size == level.par and advise(level, moves) is none
}

test "after a misfit, a hint counts the moves back to just before it" {
  // Here A B B bolts the V12 to the tractor.
  level = level_called("Mind the Tractor")
  expect advise(level, [0, 1, 1]) == some(:back_up(1))
  expect advise(level, [0, 1, 1, 0, 0, 1]) == some(:back_up(4))
  expect advise(level, [0, 1]) is some(:advance(0, _))
}

test "a hint to undo goes back just as far as it has to" (choices: List<Bool>) {
  level = level_called("Spare Part")
  var factory = Factory(level.plan), moves = List<Size>()
  for is_rail in choices {
    line: Size = if is_rail { 0 } else { 1 }
    if factory.advance(line) { moves.push(line) }
  }

  some(:back_up(count)) = advise(level, moves) else return
  kept = moves.size - count
  expect advise(level, moves[..kept]) is some(:advance(_, _))
  expect advise(level, moves[..kept + 1]) == some(:back_up(1))
}

// How many more moves the plain version of the game needs, after these.
fn moves_needed(level: Level, moves: [Size]) -> Int? {
  var floor = opening(level)
  for line in moves {
    floor = floor.moved(level, line) else panic("a move was refused")
  }

  floor.fewest_moves(level)
}

test "a hint partway through any level agrees with the plain version of the game" (seed: u32) {
  set_time_limit(120s)
  var rng = random.new(seed)
  index = rng.below(levels.size)
  level = levels[index]
  solution = solutions[index].bytes.map(letter => Int(letter - 'A'))
  slips = List.filled_by(rng.below(6), _ => rng.below(level.plan.lines.size))
  check_hint(level, solution[..rng.below(solution.size + 1)] + slips)
}

test "a hint on a floor from the Workshop agrees with the plain version of the game" (
  seed: u32,
  choices: List<u8>,
) {
  set_time_limit(120s)
  level = check(random_design(seed, width: 4, height: 4, kinds: 2)).level_named("", "") else return
  check_hint(level, choices.map(choice => Int(choice) % level.plan.lines.size))
}

fn check_hint(level: Level, tried: [Int]) {
  var factory = Factory(level.plan), moves = List<Size>()
  for line in tried {
    if factory.advance(line) { moves.push(line) }
  }

  match advise(level, moves) {
    none => expect moves_needed(level, moves) == 0
    some(:advance(line, moves_left)) => {
      expect moves_needed(level, moves) == moves_left
      expect moves_needed(level, moves + [line]) == moves_left - 1
    }
    some(:back_up(count)) => {
      expect moves_needed(level, moves[..moves.size - count]) is not none
      expect moves_needed(level, moves[..moves.size - count + 1]) is none
    }
  }
}
