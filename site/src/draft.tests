import json
import random
import test_tabs { BrowserTab, css }
import ./helpers {
  copy_level, make_crossroads, open_workshop, playing_mine, save_as, shown_level, shown_line,
  square, text_of, tiles_in, use_tool, verdict_in,
}
import ./rules/shelf { Shelf }

with test_tabs

// The draft's name and verdict, and what its main button would do.
fn summary_of(tab: BrowserTab) -> Text {
  "{tab.value("Name")} | {verdict_in(tab)} | {text_of(tab, ".outcome .primary")}"
}

const bad_name = "A name has 1 to 30 characters."
const bad_note = "A note has at most 80 characters."

// The reasons under the two fields. The draft can be saved and shared just when there are none.
fn refusals_in(tab: BrowserTab) -> Text {
  expect verdict_in(tab).starts_with("Par ")
  reasons = tab.texts(css("#name-fault, #note-fault")).join("")
  expect tab.count(css(".outcome button{if reasons == "" { ":disabled" } else { ":enabled" }}"))
    == 0
  reasons
}

test "after Save beside and an Undo, Replace leaves the first floor alone" {
  set_time_limit(120s)
  tab = playing_mine()
  tab.click("Workshop")
  use_tool(tab, "Exit", [(3, 2), (3, 1)])
  expect verdict_in(tab) == "Par 3"
  for button in ["Save beside", "Workshop", "Undo edit", "Replace “Mine”"] { tab.click(button) }
  tab.reload()
  expect tiles_in(tab) == "Mine | Par 5 | Mine | Par 4"
  tab.click("Levels")
  tab.click(css(".floor:first-child [title='Edit']"))
  expect verdict_in(tab) == "Par 5" and tab.count(css(".plates .exit")) == 1
  expect tab.name_of(square(3, 3)).ends_with("exit")
}

test "a draft that's saved beside stays with its new floor, and comes back with it" {
  set_time_limit(120s)
  tab = playing_mine()
  tab.click("Workshop")
  use_tool(tab, "Exit", [(3, 2)])
  save_as(tab, "Ours", by: "Save beside")
  tab.click("Workshop")
  for (button, summary) in [
    ("Undo edit", "Mine | Par 4 | Replace “Ours”"),
    ("Undo edit", "Mine | Par 5 | Replace “Ours”"),
    ("Redo edit", "Mine | Par 4 | Replace “Ours”"),
    ("Redo edit", "Ours | Par 4 | Replace “Ours”"),
    ("Empty floor", "My Floor | This floor has no body. | Save and play"),
    ("Undo edit", "Ours | Par 4 | Replace “Ours”"),
  ] {
    tab.click(button)
    expect summary_of(tab) == summary
  }
}

test "the very first draft keeps its floor too, when all of its edits are undone" {
  set_time_limit(120s)
  tab = open_workshop()
  make_crossroads(tab)
  save_as(tab, "Mine")
  tab.click("Workshop")
  for _ in 0..8 { tab.click("Undo edit") }
  expect tab.attribute("Undo edit", "aria-disabled") == "true"
  expect summary_of(tab) == "My Floor | This floor has no body. | Replace “Mine”"
}

test "a refused note stays through other edits and through closing, until it's mended" {
  set_time_limit(120s)
  note = "Bring the V12 round first, and then wait for the racer to come back past the old exit"
  tab = open_workshop()
  copy_level(tab, "Spare Part")
  tab.type("Note", note)
  for par in ["Par 19", "Par 18"] {
    tab.click("Reverse A")
    expect verdict_in(tab) == par and tab.value("Note") == note and refusals_in(tab) == bad_note
  }

  tab.type("Name", "Yard")
  expect tab.value("Note") == note and refusals_in(tab) == bad_note
  for button in ["Close", "Workshop"] { tab.click(button) }
  expect tab.value("Note") == note and refusals_in(tab) == bad_note
  mended = note.replace("and then ", "")
  tab.type("Note", mended)
  tab.click("Save and play")
  expect shown_level(tab) == "Yard | 0 | 18" and shown_line(tab) == mended
}

test "typing a refused name is one step for Undo and Redo" {
  set_time_limit(120s)
  name = "x".repeat(31)
  tab = open_workshop()
  copy_level(tab, "First Date")
  tab.type("Name", name)
  use_tool(tab, "Exit", [(3, 2)])
  expect summary_of(tab) == "{name} | Par 4 | Save and play" and refusals_in(tab) == bad_name
  for (button, shown, refusal) in [
    ("Undo edit", name[..], bad_name),
    ("Undo edit", "First Date", ""),
    ("Redo edit", name[..], bad_name),
  ] {
    tab.click(button)
    expect summary_of(tab) == "{shown} | Par 5 | Save and play" and refusals_in(tab) == refusal
  }
}

test "a refused note outlasts another tab's edits, but not its draft" {
  set_time_limit(120s)
  note = "x".repeat(81)
  (first, second) = (playing_mine(), open_workshop())
  first.click("Workshop")
  first.type("Note", note)
  second.click("Reverse B")
  save_as(second, "Ours", by: "Save beside")
  expect summary_of(first) == "Ours | Par 9 | Replace “Ours”"
  expect first.value("Note") == note and refusals_in(first) == bad_note
  for button in ["Workshop", "Empty floor"] { second.click(button) }
  expect first.value("Note") == "" and text_of(first, "#note-fault") == ""
}

test "a name that's refused for want of room is taken once the note is shorter, in either tab" {
  set_time_limit(120s)
  name = "🚜🍦".repeat(15)
  (first, second) = (playing_mine(), open_workshop())
  first.click("Workshop")
  first.type("Note", "🚜🍦".repeat(30))
  first.type("Name", name)
  expect refusals_in(first) == "The name and note won't both fit in a link."
  [first, second][each(0, 1)].type("Note", "Go on")
  for tab in [first, second] {
    expect tab.value("Name") == name and tab.value("Note") == "Go on" and refusals_in(tab) == ""
  }

  first.click("Replace “Mine”")
  expect shown_level(first) == "{name} | 0 | 5" and shown_line(first) == "Go on"
}

// The plain model below has only copies of First Date, whose belt may have been reversed.
data PlainFloor { name: Text, note: Text = "", is_reversed: Bool = false }

fn PlainFloor.refusals(self) -> Text {
  (if 1 <= @name.size <= 30 { "" } else { bad_name })
    + (if @note.size <= 80 { "" } else { bad_note })
}

// `steps` has every state that Undo and Redo can reach, each with the number of its draft. For each
// draft, `replaces` has a place in `floors`.
data PlainWorkshop {
  steps: List<(Int, PlainFloor)>,
  now: Int,
  replaces: List<Int?>,
  floors: List<PlainFloor>,
}

fn PlainWorkshop.draft(self) -> Int { @steps[@now].0 }

fn PlainWorkshop.shown(self) -> PlainFloor { @steps[@now].1 }

fn PlainWorkshop.step_to(edit self, draft: Int, floor: PlainFloor) {
  @steps.truncate(@now + 1)
  @steps.push((draft, floor))
  @now += 1
}

fn PlainWorkshop.change_to(edit self, floor: PlainFloor) {
  if floor != @shown() { @step_to(@draft(), floor) }
}

fn PlainWorkshop.start(edit self, floor: PlainFloor, replaces: Int?) {
  @replaces.push(replaces)
  @step_to(@replaces.size - 1, floor)
}

fn PlainWorkshop.save_as_new(edit self) {
  @replaces[@draft()] = @floors.size
  @floors.push(@shown())
}

fn stored_floors(tab: BrowserTab) -> List<PlainFloor> {
  stored = tab.stored(:local, "body-meets-engine.floors") else panic("nothing was saved")
  json.decode<Shelf>(stored).floors().map(it => PlainFloor {
    name: it.design.name,
    note: it.design.note,
    is_reversed: it.design.blueprint.loops[1].is_clockwise,
  })
}

type Deed =
  | rename
  | write_note
  | reverse
  | undo
  | redo
  | reopen
  | save
  | save_beside
  | copy_level
  | edit_floor

test "whatever is done, no typing is lost, and a save changes just its own draft's floor" {
  set_time_limit(120s)
  tab = playing_mine()
  tab.click("Workshop")
  mine = PlainFloor { name: "Mine" }
  var plain = PlainWorkshop { steps: [(0, mine)], now: 0, replaces: [0], floors: [mine] }
  var rng = random.new(each(0..4))
  deeds = Deed.all[..] + [Deed.undo, Deed.undo, Deed.redo, Deed.save_beside]
  for turn in 0..80 {
    (shown, replaced) = (plain.shown(), copy plain.replaces[plain.draft()])
    match deeds[rng.below(deeds.size)] {
      :rename => {
        name = "N{turn}".pad_end([4, 30, 31][rng.below(3)], fill: 'x')
        tab.type("Name", name)
        tab.press("enter")
        plain.change_to(PlainFloor { ..shown, name })
      }
      :write_note => {
        note = "Note {turn}".pad_end([8, 80, 81][rng.below(3)], fill: 'x')
        tab.type("Note", note)
        tab.press("enter")
        plain.change_to(PlainFloor { ..shown, note })
      }
      :reverse => {
        tab.click("Reverse B")
        plain.change_to(PlainFloor { ..shown, is_reversed: not shown.is_reversed })
      }
      :undo => if plain.now > 0 {
        tab.click("Undo edit")
        plain.now -= 1
      }
      :redo => {
        tab.click("Redo edit")
        plain.now = min(plain.now + 1, plain.steps.size - 1)
      }
      :reopen => for button in ["Close", "Workshop"] { tab.click(button) }
      :save => if shown.refusals() == "" {
        for button in [css(".outcome .primary"), "Workshop"] { tab.click(button) }
        if replaced is some(place) { plain.floors[place] = shown } else { plain.save_as_new() }
      }
      :save_beside => if shown.refusals() == "" and replaced is not none {
        for button in ["Save beside", "Workshop"] { tab.click(button) }
        plain.save_as_new()
      }
      :copy_level => {
        tab.click("Copy a level")
        tab.click(css(".tiles [aria-label='First Date']"))
        plain.start(PlainFloor { name: "First Date" }, none)
      }
      :edit_floor => {
        place = rng.below(plain.floors.size)
        for button in ["Close", "Levels", css(".floor:nth-child({place + 1}) [title='Edit']")] {
          tab.click(button)
        }

        floor = copy plain.floors[place]
        if replaced != place or shown != floor { plain.start(floor, place) }
      }
    }

    par = if plain.shown().is_reversed { 9 } else { 5 }
    button = match plain.replaces[plain.draft()] {
      some(place) => "Replace “{plain.floors[place].name}”"
      none => "Save and play"
    }

    expect summary_of(tab) == "{plain.shown().name} | Par {par} | {button}"
    expect tab.value("Note") == plain.shown().note and refusals_in(tab) == plain.shown().refusals()
    expect stored_floors(tab) == plain.floors
  }
}
