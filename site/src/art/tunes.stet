// The notes that go with each thing that can happen, timed to match the animation.
import ../rules/factory { Factory }
import ../rules/orders { Orders }
import ./scene { bolting_ends, travel_ends }

pub type Cue = travel | bolt | blunder | delivery | victory | jam

// Times are in milliseconds from the start of the move, and pitches in hertz.
pub data Note { at: F64, pitch: F64, length: F64, is_harsh: Bool = false }

pub fn cues_for(from: Factory, to: Factory, orders: Orders) -> List<Cue> {
  var cues: List<Cue> = [:travel]
  if to.cars.size > from.cars.size { cues.push(:bolt) }
  if orders.mishap(from) is none and orders.mishap(to) is not none {
    cues.push(:blunder)
  } else if orders.are_filled(to) {
    cues.push(:victory)
  } else if to.cars.count(car => car.has_left) > from.cars.count(car => car.has_left) {
    cues.push(:delivery)
  }

  cues
}

pub fn notes_of(cue: Cue) -> List<Note> {
  match cue {
    :travel => phrase(0.0, [150.0, 110.0], 110.0)
    :bolt => phrase(travel_ends, [620.0, 700.0, 780.0, 880.0], 40.0, is_harsh: true)
    :blunder => phrase(bolting_ends, [233.0, 220.0, 196.0], 190.0, is_harsh: true)
    :delivery => phrase(bolting_ends, [659.0, 880.0], 140.0)
    :victory => phrase(bolting_ends, [523.0, 659.0, 784.0, 1047.0, 784.0, 1047.0], 120.0)
    :jam => phrase(0.0, [98.0, 98.0], 150.0, is_harsh: true)
  }
}

fn phrase(start: F64, pitches: [F64], beat: F64, is_harsh: Bool = false) -> List<Note> {
  List.filled_by(pitches.size, i => Note {
    at: start + F64(i) * beat,
    pitch: pitches[i],
    length: beat * 1.6,
    is_harsh,
  })
}
