import test_tabs { css, open_tab, wait }
import ../art/camera { Point, standing_at }
import ../helpers { is_drawn_at, open_draft, open_level, play, press_all, save_as, text_of }
import ../rules/design_helpers { belt, body, engine, exit, made, rail }

with test_tabs

test "the tracks, their arrows and the plates are drawn where the plan has them" {
  tab = open_level("Level Crossing")
  expect tab.attribute(css(".rail"), "d")
    == "M0 100L0 200L0 300L100 300L200 300L300 300L300 200L300 100L200 100L100 100Z"
  expect tab.attribute(css(".belt"), "d")
    == "M100 0L100 100L100 200L100 300L200 300L300 300L400 300L400 200L400 100L400 0L300 0L200 0Z"
  for (mark, transform) in [
    (".pointer", "translate(0.0 250.0) rotate(90)"),
    (".pointer", "translate(250.0 100.0) rotate(180)"),
    (".chevron", "translate(350.0 300.0) rotate(0)"),
    (".chevron", "translate(400.0 50.0) rotate(-90)"),
    (".zone.trap", "translate(100 100)"),
    (".zone.stretch", "translate(100 300)"),
    (".zone.stretch", "translate(200 300)"),
    (".zone.exit", "translate(300 300)"),
  ] {
    expect tab.count(css("{mark}[transform='{transform}']")) == 1
  }

  expect tab.count(css(".zone")) == 4
}

test "each part is drawn as what it is, on its own square" {
  tab = open_level("Level Crossing")
  for (name, x, y) in [
    ("ice-cream van body", 0, 2),
    ("tractor body", 2, 3),
    ("racer body", 3, 2),
    ("rocket", 1, 0),
    ("battery", 1, 3),
    ("tractor engine", 3, 0),
  ] {
    expect is_drawn_at(tab, name, x, y)
  }

  expect tab.count(css(".part")) == 6
}

test "clicking a loop's sign or one of its parts advances it" {
  tab = open_tab("/")
  tab.click(css(".line-0 .sign"))
  wait(1s)
  tab.click(css(".part[data-name='V12']"))
  wait(1s)
  expect is_drawn_at(tab, "limousine body", 1, 0) and is_drawn_at(tab, "V12", 2, 0)
  expect text_of(tab, ".moves") == "2"
}

test "pointing at a lever lights every loop that it would drive" {
  tab = open_level("The Middleman")
  tab.hover("Advance A")
  expect tab.count(css(".lit")) == 1 and tab.count(css(".line-0 .lit")) == 1
  play(tab, "BACBBCCCCCB")
  expect tab.count(css(".lit")) == 3 and text_of(tab, ".lever small") == "B C | A C | A B"
  tab.hover(css("h1"))
  expect tab.count(css(".lit")) == 0
}

test "a misfit is foreseen, bolted all the same, and spoils its order" {
  tab = open_level("Mind the Tractor")
  play(tab, "AAAAABBB")
  wait(1s)
  expect tab.count(css(".pin")) == 0
  tab.hover("Advance A")
  expect tab.count(css(".pin.unsound")) == 1
  play(tab, "A")
  wait(1s)
  expect is_drawn_at(tab, "tractor-engined limousine", 2, 0)
  expect text_of(tab, ".remark") == "Nobody ordered a tractor-engined limousine!"
  expect text_of(tab, ".order small") == "Waiting | Got the tractor engine"
}

test "a sound car is foreseen once the loops have stopped" {
  tab = open_tab("/")
  play(tab, "BA")
  expect tab.count(css(".pin")) == 0
  wait(1s)
  expect tab.count(css(".pin.sound")) == 1 and tab.count(css(".pin.unsound")) == 0
}

test "a move that would pull a car apart moves nothing, costs nothing, and highlights that car" {
  tab = open_level("Level Crossing")
  play(tab, "AAA")
  expect text_of(tab, ".remark")
    == "The rocket-powered racer is stuck: its loops part before an exit."
  play(tab, each("A", "B", "AB"))
  wait(1s)
  expect text_of(tab, ".remark") == "Nothing moved: that would pull the rocket-powered racer apart."
  expect text_of(tab, ".moves") == "3" and tab.count(css(".pin.torn")) == 1
  expect is_drawn_at(tab, "rocket-powered racer", 1, 1)
    and is_drawn_at(tab, "electric ice-cream van", 2, 3)
  expect tab.attribute(css(".part.torn"), "data-name") == "rocket-powered racer"
  expect tab.attribute(css(".pin.torn"), "transform")
    == standing_at(Point { x: 100.0, y: 100.0, z: 135.0 })

  tab.click("Undo")
  expect tab.count(css(".torn")) == 0 and text_of(tab, ".moves") == "2"
}

test "a special order's car is foreseen as sound" {
  tab = open_level("The Customer Is Right")
  play(tab, "ABBBBBBBBBAB")
  wait(1s)
  expect tab.count(css(".pin.sound")) == 2 and tab.count(css(".pin.unsound")) == 0
}

test "two cars that one move would bolt are both foreseen" {
  tab = open_level("Spare Part")
  play(tab, "BA")
  wait(1s)
  expect tab.count(css(".pin")) == 2 and tab.count(css(".ring")) == 2
}

fn pin_over(x: Int, y: Int) -> Text {
  standing_at(Point { x: F64(x * 100), y: F64(y * 100), z: 135.0 })
}

test "a misfit is foreseen on two other loops that the move would drive" {
  tab = open_level("Full Steam")
  play(tab, "ABBBC")
  wait(1s)
  tab.hover("Advance D")
  expect tab.count(css(".pin")) == 1
  expect tab.attribute(css(".pin.unsound"), "transform") == pin_over(3, 1)
  play(tab, "D")
  expect text_of(tab, ".remark") == "Nobody ordered a rocket-powered tractor!"
}

test "a good car is foreseen as good, though the same move would bolt a misfit" {
  tab = open_level("Three Doors")
  play(tab, "C")
  wait(1s)
  tab.hover("Advance B")
  expect tab.count(css(".pin")) == 2
  expect tab.attribute(css(".pin.sound"), "transform") == pin_over(4, 2)
  expect tab.attribute(css(".pin.unsound"), "transform") == pin_over(3, 4)
  play(tab, "B")
  wait(1s)
  expect is_drawn_at(tab, "rocket-powered racer", 4, 2)
  expect is_drawn_at(tab, "tractor-engined bubble car", 3, 4)
}

test "a jammed car stays highlighted while another loop's move is foreseen" {
  tab = open_level("The Knot")
  play(tab, "BCCA")
  wait(1s)
  tab.hover("Advance C")
  expect tab.count(css(".part.torn")) == 1 and text_of(tab, ".moves") == "3"
  expect tab.count(css(".pin.torn")) == 1 and tab.count(css(".pin")) == 2
  expect tab.count(css(".ring.torn")) == 1 and tab.count(css(".ring")) == 2

  // A move that goes through ends the highlight, though the car is still stuck.
  play(tab, "C")
  expect tab.count(css(".torn")) == 0 and text_of(tab, ".moves") == "4"
}

test "a loop that's clicked on the floor is still foreseen when a lever loses the focus to it" {
  tab = open_tab("/")
  play(tab, "B")
  tab.click(css(".line-0 .sign"))
  wait(1s)
  expect tab.count(css(".line-0 .lit")) == 1 and tab.count(css(".pin.sound")) == 1
}

test "the lever that the keyboard is on is still foreseen once the pointer has passed by" {
  tab = open_tab("/")
  press_all(tab, "b a")
  wait(1s)
  tab.focus("Advance A")
  tab.hover("Advance B")
  tab.hover(css("h1"))
  expect tab.count(css(".line-0 .lit")) == 1 and tab.count(css(".pin.sound")) == 1
}

test "a win from the keyboard leaves no preview behind, though its lever is disabled" {
  tab = open_tab("/")
  tab.set_reduced_motion(each(false, true))
  for letter in "AABAA".chars { tab.press_in("Advance {letter}", "enter") }
  wait(2s)
  tab.press_in("Play again", "enter")
  expect text_of(tab, ".moves") == "0" and tab.count(css(".lit")) == 0
}

test "a preview is left behind with its level, since the next may lack that loop" {
  tab = open_level("Grand Opening")
  tab.hover("Advance D")
  expect tab.count(css(".line-3 .lit")) == 1
  tab.press_in("Daily", "enter")
  expect tab.count(css(".rail, .belt")) == 3 and tab.count(css(".lit")) == 0
}

test "the V12 goes all the way round without touching a letter's disc" {
  set_time_limit(120s)
  tab = open_tab("/")
  tab.set_reduced_motion(true)
  for _ in 0..8 {
    play(tab, "B")
    for disc in tab.bounding_boxes(css(".sign circle")) {
      expect tab.bounding_boxes(css(".part")).all(part => not part.overlaps(disc))
    }
  }

  expect is_drawn_at(tab, "V12", 3, 0)
}

test "in County Fair each letter has an arm in its loop's color, and C's and D's are far apart" {
  set_time_limit(120s)
  tab = open_level("County Fair")
  for i, letter in ["A", "B", "C", "D"] {
    expect text_of(tab, ".line-{i} .sign") == letter
    expect tab.bounding_box(css(".line-{i} .arm"))
      .overlaps(tab.bounding_box(css(".line-{i} .sign")))
  }

  (c, d) = (tab.bounding_box(css(".line-2 .sign")), tab.bounding_box(css(".line-3 .sign")))
  expect (c.x - d.x).hypot(c.y - d.y) > 5.0 * c.width
  expect not d.overlaps(tab.bounding_box(css(".line-2 .rail")))
}

test "a belt that's inside another is painted after it, so that its letter's arm isn't hidden" {
  loops = [belt((2, 2), (3, 3)), belt((1, 1), (4, 4)), rail((1, 1), (4, 4))]
  tab = open_draft(made(loops + [body(:van, 1, 1), engine(:battery, 4, 4), exit(1, 3)]))
  save_as(tab, "Nested")
  expect tab.count(css(".handle.line-1:has(.belt) ~ .handle.line-0 .belt")) == 1
}
