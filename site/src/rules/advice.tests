import ./campaign { levels }

test "following the advice finishes a level at par" {
  level = levels[each(0..7)]
  var moves = List<Size>()
  while advise(level, moves) is some(:advance(line, moves_left)) {
    expect moves.size + moves_left == level.par
    moves.push(line)
  }

  expect moves.size == level.par and advise(level, moves) is none
}

test "after a misfit, it counts the moves back to just before it" {
  // In the second level, A B B bolts the V12 to the tractor.
  expect advise(levels[1], [0, 1, 1]) == some(:back_up(1))
  expect advise(levels[1], [0, 1, 1, 0, 0, 1]) == some(:back_up(4))
  expect advise(levels[1], [0, 1]) is some(:advance(0, _))
}

test "it goes back just as far as it has to" (choices: List<Bool>) {
  level = levels[4]
  var factory = Factory(level.plan), moves = List<Size>()
  for is_rail in choices {
    line: Size = if is_rail { 0 } else { 1 }
    if factory.advance(line) { moves.push(line) }
  }

  some(:back_up(count)) = advise(level, moves) else return
  kept = moves.size - count
  expect advise(level, moves[..kept]) is some(:advance(_, _))
  expect advise(level, moves[..kept + 1]) == some(:back_up(1))
}
