// Which floor a draft is saved as, through Undo and Redo.
import json
import random
import test_tabs { BrowserTab, css }
import ./helpers {
  bad_name, bad_note, make_crossroads, open_workshop, playing_mine, refusals_in, save_as, square,
  summary_of, tiles_in, use_tool, verdict_in,
}
import ./rules/shelf { Shelf }

with test_tabs

test "after Save beside and an Undo, Replace leaves the first floor alone" {
  set_time_limit(120s)
  tab = playing_mine()
  tab.click("Workshop")
  use_tool(tab, "Exit", [(3, 2), (3, 1)])
  expect verdict_in(tab) == "Par 3"
  for button in ["Save beside", "Workshop", "Undo edit", "Replace “Mine”"] { tab.click(button) }
  tab.reload()
  expect tiles_in(tab) == "Mine | Par 5 | Mine | Par 4"
  tab.click("Levels")
  tab.click(css(".floor:first-child [title='Edit']"))
  expect verdict_in(tab) == "Par 5" and tab.count(css(".plates .exit")) == 1
  expect tab.name_of(square(3, 3)).ends_with("exit")
}

test "a draft that's saved beside stays with its new floor, and comes back with it" {
  set_time_limit(120s)
  tab = playing_mine()
  tab.click("Workshop")
  use_tool(tab, "Exit", [(3, 2)])
  save_as(tab, "Ours", by: "Save beside")
  tab.click("Workshop")
  for (button, summary) in [
    ("Undo edit", "Mine | Par 4 | Replace “Ours”"),
    ("Undo edit", "Mine | Par 5 | Replace “Ours”"),
    ("Redo edit", "Mine | Par 4 | Replace “Ours”"),
    ("Redo edit", "Ours | Par 4 | Replace “Ours”"),
    ("Empty floor", "My Floor | This floor has no body. | Save and play"),
    ("Undo edit", "Ours | Par 4 | Replace “Ours”"),
  ] {
    tab.click(button)
    expect summary_of(tab) == summary
  }
}

test "the very first draft keeps its floor too, when all of its edits are undone" {
  set_time_limit(120s)
  tab = open_workshop()
  make_crossroads(tab)
  save_as(tab, "Mine")
  tab.click("Workshop")
  for _ in 0..8 { tab.click("Undo edit") }
  expect tab.attribute("Undo edit", "aria-disabled") == "true"
  expect summary_of(tab) == "My Floor | This floor has no body. | Replace “Mine”"
}

// The plain model below has only copies of First Date, whose belt may have been reversed.
data PlainFloor { name: Text, note: Text = "", is_reversed: Bool = false }

fn PlainFloor.refusals(self) -> Text {
  (if 1 <= @name.size <= 30 { "" } else { bad_name })
    + (if @note.size <= 80 { "" } else { bad_note })
}

// `steps` has every state that Undo and Redo can reach, each with the number of its draft. For each
// draft, `replaces` has a place in `floors`.
data PlainWorkshop {
  steps: List<(Int, PlainFloor)>,
  now: Int,
  replaces: List<Int?>,
  floors: List<PlainFloor>,
}

fn PlainWorkshop.draft(self) -> Int { @steps[@now].0 }

fn PlainWorkshop.shown(self) -> PlainFloor { @steps[@now].1 }

fn PlainWorkshop.step_to(edit self, draft: Int, floor: PlainFloor) {
  @steps.truncate(@now + 1)
  @steps.push((draft, floor))
  @now += 1
}

fn PlainWorkshop.change_to(edit self, floor: PlainFloor) {
  if floor != @shown() { @step_to(@draft(), floor) }
}

fn PlainWorkshop.start(edit self, floor: PlainFloor, replaces: Int?) {
  @replaces.push(replaces)
  @step_to(@replaces.size - 1, floor)
}

fn PlainWorkshop.save_as_new(edit self) {
  @replaces[@draft()] = @floors.size
  @floors.push(@shown())
}

fn stored_floors(tab: BrowserTab) -> List<PlainFloor> {
  stored = tab.stored(:local, "body-meets-engine.floors") else panic("nothing was saved")
  json.decode<Shelf>(stored).floors().map(it => PlainFloor {
    name: it.design.name,
    note: it.design.note,
    is_reversed: it.design.blueprint.loops[1].is_clockwise,
  })
}

type Deed =
  | rename
  | write_note
  | reverse
  | undo
  | redo
  | reopen
  | save
  | save_beside
  | copy_level
  | edit_floor

test "whatever is done, no typing is lost, and a save changes just its own draft's floor" {
  set_time_limit(120s)
  tab = playing_mine()
  tab.click("Workshop")
  mine = PlainFloor { name: "Mine" }
  var plain = PlainWorkshop { steps: [(0, mine)], now: 0, replaces: [0], floors: [mine] }
  var rng = random.new(each(0..4))
  deeds = Deed.all[..] + [Deed.undo, Deed.undo, Deed.redo, Deed.save_beside]
  for turn in 0..80 {
    (shown, replaced) = (plain.shown(), copy plain.replaces[plain.draft()])
    match deeds[rng.below(deeds.size)] {
      :rename => {
        name = "N{turn}".pad_end([4, 30, 31][rng.below(3)], fill: 'x')
        tab.type("Name", name)
        tab.press("enter")
        plain.change_to(PlainFloor { ..shown, name })
      }
      :write_note => {
        note = "Note {turn}".pad_end([8, 80, 81][rng.below(3)], fill: 'x')
        tab.type("Note", note)
        tab.press("enter")
        plain.change_to(PlainFloor { ..shown, note })
      }
      :reverse => {
        tab.click("Reverse B")
        plain.change_to(PlainFloor { ..shown, is_reversed: not shown.is_reversed })
      }
      :undo => if plain.now > 0 {
        tab.click("Undo edit")
        plain.now -= 1
      }
      :redo => {
        tab.click("Redo edit")
        plain.now = min(plain.now + 1, plain.steps.size - 1)
      }
      :reopen => for button in ["Close", "Workshop"] { tab.click(button) }
      :save => if shown.refusals() == "" {
        for button in [css(".outcome .primary"), "Workshop"] { tab.click(button) }
        if replaced is some(place) { plain.floors[place] = shown } else { plain.save_as_new() }
      }
      :save_beside => if shown.refusals() == "" and replaced is not none {
        for button in ["Save beside", "Workshop"] { tab.click(button) }
        plain.save_as_new()
      }
      :copy_level => {
        tab.click("Copy a level")
        tab.click(css(".tiles [aria-label='First Date']"))
        plain.start(PlainFloor { name: "First Date" }, none)
      }
      :edit_floor => {
        place = rng.below(plain.floors.size)
        for button in ["Close", "Levels", css(".floor:nth-child({place + 1}) [title='Edit']")] {
          tab.click(button)
        }

        floor = copy plain.floors[place]
        if replaced != place or shown != floor { plain.start(floor, place) }
      }
    }

    par = if plain.shown().is_reversed { 9 } else { 5 }
    button = match plain.replaces[plain.draft()] {
      some(place) => "Replace “{plain.floors[place].name}”"
      none => "Save and play"
    }

    expect summary_of(tab) == "{plain.shown().name} | Par {par} | {button}"
    expect tab.value("Note") == plain.shown().note and refusals_in(tab) == plain.shown().refusals()
    expect stored_floors(tab) == plain.floors
  }
}
