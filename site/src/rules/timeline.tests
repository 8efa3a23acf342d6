import ./campaign { levels }

type Lever = Int where 0 <= it <= 2
type Press = advance(Lever) | restart | undo | redo

// The model keeps a whole copy of the play for every step. The Knot can jam within four moves.
test "undo and redo go back and forth through every move and restart" (presses: List<Press>) {
  level = levels.first_where(level => level.name == "The Knot") else panic("it's in the campaign")
  var timeline = Timeline(level), plays: List<Play> = [Play(level)], now = 0
  for press in presses {
    var next = copy plays[now]
    match press {
      :advance(line) => expect timeline.advance(line) == next.advance(line)
      :restart => {
        expect timeline.restart() == not next.moves.is_empty()
        next = Play(level)
      }
      :undo => expect timeline.undo() == (now > 0)
      :redo => expect timeline.redo() == (now < plays.size - 1)
    }

    if next != plays[now] {
      plays.truncate(now + 1)
      plays.push(next)
      now += 1
    }

    if press == :undo { now = max(now - 1, 0) }
    if press == :redo { now = min(now + 1, plays.size - 1) }
    expect timeline.play == plays[now]
    expect timeline.can_undo() == (now > 0) and timeline.can_redo() == (now < plays.size - 1)
  }
}
