// The changes that the Workshop can make to a floor's plan and orders.
import ./blueprint { Blueprint, Loop, Part, Square, deck_for, square_count }
import ./design { Design, Fault }
import ./parts { Model }

pub type Edit =
  | add_loop(Loop)
  | remove_loop(Size)
  | reverse_loop(Size)
  | put(Square, Part)
  | toggle_exit(Square)
  | erase(Square)
  | order(Model)

// The floor is only read, so an edit that's refused changes nothing.
pub fn edited(design: Design, change: Edit) -> Design fails Fault {
  claim if succeeds { result.name == design.name and result.note == design.note }

  var blueprint = copy design.blueprint
  match change {
    :add_loop(it) => blueprint.loops.push(it)
    :remove_loop(line) => blueprint = without_loop(blueprint, line)
    :reverse_loop(line) =>
      blueprint.loops[line].is_clockwise = not blueprint.loops[line].is_clockwise
    :put(square, part) => {
      // It takes the place of a part on its own deck, but not of one above or below it.
      if blueprint.has_deck(deck_for(part), square)
          and blueprint.parts[square] is some(other)
          and deck_for(other) != deck_for(part) {
        fail Fault.body_over_engine
      }

      blueprint.parts[square] = part
    }
    :toggle_exit(square) => blueprint.exits[square] = not blueprint.exits[square]
    :erase(square) => if blueprint.parts[square] is none {
      blueprint.exits[square] = false
    } else {
      blueprint.parts[square] = none
    }
    :order(model) => blueprint.wanted[Int(model.body)] = model.engine
  }

  Design(design.name, blueprint, note: design.note)
}

fn without_loop(blueprint: Blueprint, line: Size) -> Blueprint {
  require line < blueprint.loops.size
  spec gone = blueprint.loops[line]
  claim result.loops == blueprint.loops.without(line) and result.wanted == blueprint.wanted

  // Its own parts go, and the exits that needed it, and nothing else.
  claim every square in 0..square_count {
    is_its_own =
      gone.visits(square) and blueprint.parts[square] is some(part) and deck_for(part) == gone.deck
    result.parts[square] == (if is_its_own { none } else { blueprint.parts[square] })
      and result.exits[square] == (blueprint.exits[square] and not gone.visits(square))
  }

  var rest = copy blueprint
  removed = rest.loops.remove(line)
  for square in 0..square_count {
    if not removed.visits(square) { continue }
    rest.exits[square] = false
    if rest.parts[square] is some(part) and deck_for(part) == removed.deck {
      rest.parts[square] = none
    }
  }

  rest
}
