import ./helpers { after }
import ./plan { Plan, floor, overhead }

// None of the eighteen levels can jam two cars at once. Here a belt runs between two rails, with no
// exits, and has brought a car to the fork at the end of each stretch. A third rail meets nothing.
fn jammed_twice() -> Factory {
  loops = [
    overhead(0, 0, "EESSWWNN", "..L...V."),
    floor(2, 0, "SSEENNWW", "L...T..."),
    overhead(4, 2, "NNEESSWW", "T......."),
    overhead(0, 4, "ESWN", "R..."),
  ]
  after(Factory(Plan(loops, [])), "AA")
}

fn highlighted(factory: Factory, refused: Size?) -> List<Text> {
  bodies = factory.plan.bodies.filter(body => is_highlighted(factory, refused, body.seat))
  bodies.map(body => body.kind.name)
}

test "both cars of a jam are highlighted and marked, and no other part is" {
  line: Size = each(0..3)
  expect highlighted(jammed_twice(), line) == ["limousine", "tractor"]
  expect marks(jammed_twice(), Orders {}, line, line)
    == [(Cell { x: 2, y: 2 }, Mark.torn), (Cell { x: 4, y: 0 }, Mark.torn)]
}

test "nothing is highlighted until a move that would carry those cars is refused" {
  refused: Size? = each(none, 3)
  expect highlighted(jammed_twice(), refused).is_empty()
  expect marks(jammed_twice(), Orders {}, refused, none).is_empty()
}
