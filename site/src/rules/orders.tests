import ./helpers { after, side_by_side }

const usual = Orders {}

test "an order goes from waiting, to the line, to delivered" {
  start = side_by_side(".L......", "L.......")
  expect usual.stage(start, 0) == :waiting
  expect usual.stage(after(start, "A"), 0) == :on_the_line
  expect usual.stage(after(start, "AAA"), 0) == :delivered
  expect not usual.are_filled(after(start, "AA")) and usual.are_filled(after(start, "AAA"))
  expect usual.mishap(after(start, "A")) is none
}

test "the wrong engine spoils an order, even after the car has left" {
  factory = after(side_by_side(".L......", "T......."), each("A", "AAA"))
  expect usual.stage(factory, 0) == :spoiled(:diesel) and not usual.are_filled(factory)
  expect usual.mishap(factory) is some(:misfit(_))
}

test "a special order replaces the usual one" {
  orders = Orders { specials: [Model { body: :limousine, engine: :rocket }] }
  expect orders.are_filled(after(side_by_side(".L......", "R......."), "AAA"))
  expect orders.stage(after(side_by_side(".L......", "L......."), "A"), 0) == :spoiled(:v12)
  expect orders.model_for(:van) == Model { body: :van, engine: :battery }
}

test "a car is stranded if its loops part before an exit" {
  early = after(side_by_side(".L......", "L.......", exits: [(2, 1)]), "A")
  late = after(side_by_side("...L....", "..L.....", exits: [(2, 1)]), "A")
  expect usual.mishap(early) is none
  expect usual.mishap(late) is some(:stranded(_)) and usual.stage(late, 0) == :stuck
}
