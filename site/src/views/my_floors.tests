import json
import random
import test_tabs { BrowserTab, css, open_blank_tab, open_tab, role, wait }
import ../helpers {
  choose_floor, choose_level, copy_level, edit_floor, make_crossroads, open_draft, open_workshop,
  play, playing_mine, save_as, shown_level, shown_line, text_of, tiles_in, use_tool, verdict_in,
}
import ../rules/design_helpers { belt, body, copied, engine, exit, made, rail }
import ../rules/link { code_of }
import ../rules/parts { Model }
import ../rules/shelf { Entry, Shelf }

with test_tabs

fn move_v12(tab: BrowserTab, from: Int, to: Int) {
  use_tool(tab, "Erase", [(from, 1)])
  use_tool(tab, "V12", [(to, 1)])
}

test "a floor earns stars, but none of the 54, and sends no car to the showroom" {
  order = Model { body: :limousine, engine: :diesel }
  tab = open_draft(made([engine(:diesel, 4, 1), :order(order)], from: copied("First Date")))
  save_as(tab, "First Date")
  play(tab, "AABAA")
  wait(2s)
  expect tab.count(css(".result .earned")) == 3 and tab.count(role(:button, "Next level")) == 0
  tab.click("Choose a level")
  expect text_of(tab, ".detail") == "0 of 54 stars" and tab.count(css(".tile[aria-current]")) == 1
  tab.click("Close")
  tab.click("Showroom")
  expect text_of(tab, ".detail") == "0 of 25 built"
}

test "only a floor with a par and a name can be saved or shared" {
  tab = open_draft(copied("First Date"))
  expect verdict_in(tab) == "Par 5" and tab.is_enabled("Save and play")
  if each(false, true) { tab.type("Name", "") } else { use_tool(tab, "Exit", [(3, 3)]) }
  expect tab.is_disabled("Save and play") and tab.is_disabled("Share")
  _ = verdict_in(tab)
  expect tab.is_disabled("Save and play") and tab.is_disabled("Share")
}

test "a floor shares nothing with the level whose name it has" {
  set_time_limit(120s)
  tab = open_workshop()
  copy_level(tab, "Spare Part")
  expect verdict_in(tab) == "Par 18"
  use_tool(tab, "Erase", [(4, 1)])
  expect verdict_in(tab) == "Par 11"
  save_as(tab, "Spare Part")
  play(tab, "AABBBBAAAAA")
  expect tiles_in(tab) == "Spare Part | Best 11, par 11"
  tab.click("Levels")
  expect tab.count(css(".floors .earned")) == 3 and tab.count(css(".tile .earned")) == 3
  tab.click(css(".tiles [aria-label='Spare Part']"))
  expect shown_level(tab) == "Spare Part | 0 | 18"
}

test "a floor shares nothing with the level whose name and layout it has" {
  set_time_limit(120s)
  tab = open_tab("/")
  play(tab, "A")
  tab.click("Workshop")
  copy_level(tab, "First Date")
  save_as(tab, "First Date")
  expect shown_level(tab) == "First Date | 0 | 5"
  play(tab, "AA")
  tab.reload()
  expect shown_level(tab) == "First Date | 2 | 5"
  choose_level(tab, "First Date")
  expect shown_level(tab) == "First Date | 1 | 5"
}

test "moves and the best score follow the puzzle, and not the name" {
  set_time_limit(120s)
  tab = playing_mine()
  play(tab, "AABAA")
  wait(2s)
  tab.click("Play again")
  play(tab, "AA")
  edit_floor(tab, "Mine")
  save_as(tab, "Ours", by: "Replace “Mine”")
  expect shown_level(tab) == "Ours | 2 | 5 | 5"
  edit_floor(tab, "Ours")
  move_v12(tab, 4, 5)
  save_as(tab, "Ours", by: "Replace “Ours”")
  expect shown_level(tab) == "Ours | 0 | 6" and tiles_in(tab) == "Ours | Par 6"
  tab.click("Workshop")
  if each(false, true) {
    move_v12(tab, 5, 4)
  } else {
    for _ in 0..2 { tab.click("Undo edit") }
  }

  save_as(tab, "Ours", by: "Replace “Ours”")
  expect shown_level(tab) == "Ours | 2 | 5 | 5" and tiles_in(tab) == "Ours | Best 5, par 5"
}

test "an edit can be saved beside its floor, and a reload knows which of two names was open" {
  set_time_limit(120s)
  tab = playing_mine()
  play(tab, "A")
  edit_floor(tab, "Mine")
  save_as(tab, "Twin", by: "Save beside")
  tab.reload()
  expect shown_level(tab) == "Twin | 1 | 5"
  tab.click("Workshop")
  move_v12(tab, 4, 5)
  save_as(tab, "Other", by: "Save beside")
  expect tiles_in(tab) == "Mine | Par 5 | Twin | Par 5 | Other | Par 6"

  // A copy is a new floor, which has nothing to replace.
  tab.click("Workshop")
  copy_level(tab, "Mine")
  expect verdict_in(tab) == "Par 5" and tab.is_enabled("Save and play")
}

test "a floor with no note, or with just spaces, was made in the Workshop" {
  set_time_limit(120s)
  tab = open_workshop()
  copy_level(tab, "First Date")
  expect tab.value("Note") == ""
  save_as(tab, "Mine")
  expect shown_line(tab) == "Made in the Workshop."
  edit_floor(tab, "Mine")
  tab.type("Note", "   ")
  tab.click("Replace “Mine”")
  expect shown_line(tab) == "Made in the Workshop." and tab.count(css("dialog")) == 0
}

test "a new note shows at once, and changes no par, moves or best score" {
  set_time_limit(120s)
  tab = playing_mine()
  play(tab, "AABAA")
  wait(2s)
  tab.click("Play again")
  play(tab, "AA")
  edit_floor(tab, "Mine")
  tab.type("Note", "Bring the V12 round first.")
  tab.click("Replace “Mine”")
  for _ in 0..2 {
    expect shown_level(tab) == "Mine | 2 | 5 | 5"
    expect shown_line(tab) == "Bring the V12 round first."
    tab.reload()
  }

  expect shown_level(tab) == "Mine | 2 | 5 | 5"
  choose_level(tab, "First Date")
  expect shown_line(tab).starts_with("Advance A and B until the limousine")
}

test "a reload knows which was open of two floors that differ only in their notes" {
  set_time_limit(120s)
  tab = open_draft(copied("First Date", note: "The first"))
  save_as(tab, "Mine")
  edit_floor(tab, "Mine")
  (note, line) = each(("The second", "The second"), ("", "Made in the Workshop."))
  tab.type("Note", note)
  tab.click("Save beside")
  tab.reload()
  expect shown_line(tab) == line
  tab.click("Levels")
  expect tab.count(css(".floor:last-child [aria-current]")) == 1
  tab.click(css(".floor:first-child .tile"))
  tab.reload()
  expect shown_line(tab) == "The first"
}

test "of two floors that show the same line under one name, a reload opens the older" {
  set_time_limit(120s)
  (older, newer) = each(("", "Made in the Workshop."), ("Made in the Workshop.", ""))
  tab = open_draft(copied("First Date", note: older))
  save_as(tab, "Mine")
  tab.click("Workshop")
  tab.type("Note", newer)
  tab.click("Save beside")
  tab.reload()
  expect shown_line(tab) == "Made in the Workshop."
  tab.click("Levels")
  expect tab.count(css(".floor:first-child [aria-current]")) == 1
}

// Browsers hold this very text. The floors are both "Mine", and the first has the note "First".
test "a stored bookmark of a floor with no note opens that floor, and not its twin that has one" {
  set_time_limit(120s)
  floors = `{"entries":[{"id":"6a3bb0b6-8104-4b93-a81b-70cc762ab8d1","code":"DdWb6v8FBgBNaW5lAEZpcnN0AgAADAAAAAAAAAAAAAAAAAEAAAAAAAAAAAAAAAAAAAAAAAAAAQIDBAADAAIQEg"},{"id":"8074a2e2-2cb5-4ed6-bd34-e9f9c8d61e20","code":"DNYzTARNaW5lAgAADAAAAAAAAAAAAAAAAAEAAAAAAAAAAAAAAAAAAAAAAAAAAQIDBAADAAIQEg"}]}`
  bookmark = `{"level":"floor:AgAADAAAAAAAAAAAAAAAAAEAAAAAAAAAAAAAAAAAAAAAAAAAAQIDBAADAAIQEg","moves":[0,0],"name":"Mine","note":"Made in the Workshop.","left":{}}`
  tab = open_blank_tab()
  tab.store(:local, "body-meets-engine.floors", floors)
  tab.store(:local, "body-meets-engine.bookmark", bookmark)
  tab.visit("/")
  expect shown_level(tab) == "Mine | 2 | 5" and shown_line(tab) == "Made in the Workshop."
  tab.click("Levels")
  expect tab.count(css(".floor:last-child [aria-current]")) == 1
}

test "a floor and a bookmark from before there were notes still open" {
  set_time_limit(120s)
  tab = playing_mine()
  edit_floor(tab, "Mine")
  save_as(tab, "Twin", by: "Save beside")
  id = "floor:AgAADAAAAAAAAAAAAAAAAAEAAAAAAAAAAAAAAAAAAAAAAAAAAQIDBAADAAIQEg"
  bookmark = `{"level":"` + id + `","moves":[0,0],"name":"Twin","left":{}}`
  tab.store(:local, "body-meets-engine.bookmark", bookmark)
  tab.reload()
  expect shown_level(tab) == "Twin | 2 | 5" and shown_line(tab) == "Made in the Workshop."
}

test "a floor is deleted only after a question, and that costs no level its moves" {
  set_time_limit(120s)
  tab = open_tab("/")
  play(tab, "AAA")
  tab.click("Workshop")
  copy_level(tab, "Convoy")
  save_as(tab, "Mine")
  play(tab, "B")
  tab.click("Levels")
  tab.click("Delete Mine")
  tab.click("Cancel")
  expect tab.count(css(".floors .tile")) == 1
  tab.click("Delete Mine")
  tab.click(css(".confirm-buttons .danger"))
  tab.click("Close")
  if each(false, true) { tab.reload() }
  expect shown_level(tab) == "First Date | 3 | 5" and tiles_in(tab) == ""
  tab.click("Workshop")
  save_as(tab, "Mine again")
  expect shown_level(tab) == "Mine again | 1 | 10"
}

// Levels has to be open.
fn delete_floor(tab: BrowserTab, button: Str) {
  tab.click(button)
  tab.click(css(".confirm-buttons .danger"))
}

fn playing_ours_beside_mine() -> BrowserTab {
  tab = playing_mine()
  play(tab, "AA")
  tab.click("Workshop")
  save_as(tab, "Ours", by: "Save beside")
  tab
}

test "deleting the open floor opens the first level, though its puzzle has another name too" {
  set_time_limit(120s)
  tab = playing_ours_beside_mine()
  tab.click("Levels")
  delete_floor(tab, "Delete Ours")
  tab.click("Close")
  if each(false, true) { tab.reload() }
  expect shown_level(tab) == "First Date | 0 | 5"
  choose_floor(tab, "Mine")
  expect shown_level(tab) == "Mine | 2 | 5"
}

test "deleting the open floor's twin leaves the play alone" {
  set_time_limit(120s)
  tab = playing_ours_beside_mine()
  play(tab, "B")
  for button in ["Undo", "Levels"] { tab.click(button) }
  delete_floor(tab, "Delete Mine")
  tab.click("Close")
  expect shown_level(tab) == "Ours | 2 | 5" and tab.is_enabled("Redo")
}

// The floors have two puzzles and two names between them, so some are alike in every way.
test "whichever floor is deleted, in whichever tab, the play ends just if that one was open" {
  set_time_limit(120s)
  var rng = random.new(each(0..4))
  (names, puzzles) = (["Mine", "Ours"], [("First Date", 5), ("Convoy", 10)])
  var shelf = List.filled_by(7, i => (i, names[rng.below(2)], puzzles[rng.below(2)]))
  entries = shelf.map(((id, name, (level, _))) => Entry {
    id: "{id}",
    code: code_of(copied(level, name: name)),
  })

  (tab, other) = (open_tab("/"), open_tab("/"))
  tab.store(:local, "body-meets-engine.floors", json.encode(Shelf { entries }))
  other.reload()
  other.click("Levels")
  while not shelf.is_empty() {
    opened = rng.below(shelf.size)
    for button in ["Levels", css(".floor:nth-child({opened + 1}) .tile")] { tab.click(button) }
    (id, name, (_, par)) = copy shelf[opened]
    expect shown_level(tab) == "{name} | 0 | {par}"
    tab.click("Levels")
    deleted = if rng.below(3) == 0 { opened } else { rng.below(shelf.size) }
    delete_floor(
      [tab, other][rng.below(2)],
      css(".floor:nth-child({deleted + 1}) [title='Delete']"),
    )
    shelf.remove(deleted)
    if shelf.find_where(it => it.0 == id) is some(place) {
      expect shown_level(tab) == "{name} | 0 | {par}"
      expect tab.count(css(".floor:nth-child({place + 1}) [aria-current]")) == 1
    } else {
      expect shown_level(tab) == "First Date | 0 | 5"
      expect tab.count(css(".floor [aria-current]")) == 0
    }

    tab.click("Close")
  }
}

test "a floor has previews, jams, hints and dead ends in words, as any level has" {
  set_time_limit(120s)
  tab = open_workshop()
  make_crossroads(tab)
  save_as(tab, "Crossroads")
  expect shown_level(tab) == "Crossroads | 0 | 14"
  tab.click("Floor in words")
  for list in ["Rail A", "Belt B"] {
    stops = tab.texts(css("ol[aria-label='{list}'] li"))
    expect stops.count(it => it.ends_with("dead end")) == 3
    expect stops.count(it => it.ends_with("exit")) == 1
  }

  play(tab, "A")
  wait(1s)
  tab.hover("Advance B")
  expect tab.count(css(".pin.unsound")) == 2 and tab.count(css(".pin")) == 2
  play(tab, "BA")
  wait(1s)
  expect tab.count(css(".part.torn")) == 2 and text_of(tab, ".moves") == "2"
  tab.click("Hint")
  wait(1s)
  expect text_of(tab, ".remark") == "The orders can't be filled from here. Undo 1 move."
  tab.click("Restart")
  play(tab, "AAAAABBBAABBBB")
  wait(2s)
  expect text_of(tab, ".result p") == "14 moves. It can't be done in fewer."
}

test "the game goes on while a hint is sought, and a hint that's been overtaken never shows" {
  tab = playing_mine()
  play(tab, "A")
  tab.press("h")
  expect text_of(tab, ".remark") == "Looking for the best finish…"
  tab.press(each("a", "z", "r"))
  wait(1s)
  expect tab.count(css(".advised")) == 0
  expect text_of(tab, ".remark") == "Advance a loop to move everything on it by one stop."
  tab.press("h")
  wait(1s)
  expect text_of(tab, ".remark").ends_with("The best finish from here is 5 moves in all.")
}

test "a floor can take a single move" {
  loops = [rail((1, 1), (2, 2)), belt((2, 1), (3, 2))]
  tab = open_draft(made(loops + [body(:van, 1, 1), engine(:battery, 2, 1), exit(2, 1)]))
  save_as(tab, "Quick")
  tab.click("Hint")
  wait(1s)
  expect text_of(tab, ".remark") == "Advance A. The best finish from here is 1 move in all."
  play(tab, "A")
  wait(2s)
  expect text_of(tab, ".result p") == "1 move. It can't be done in fewer."
}

test "a saved floor that's been tampered with isn't played, and doesn't take the others with it" {
  tab = playing_mine()
  lost = code_of(made([exit(3, 3)], from: copied("First Date", name: "Lost")))
  stored = tab.stored(:local, "body-meets-engine.floors") else panic("nothing was saved")
  added = `[{"id":"1","code":"?"},{"id":"2","code":"` + lost + `"},`
  tab.store(:local, "body-meets-engine.floors", stored.replace("[", added))
  expect tiles_in(tab) == "Lost | This floor can't be finished. | Mine | Par 5"
  tab.click("Levels")
  expect tab.is_disabled("Share Lost") and tab.is_enabled("Share Mine")
  tab.click(role(:button, "Lost"))
  expect text_of(tab, ".problem") == "This floor can't be finished."
  for button in ["OK", "Close"] { tab.click(button) }
  expect shown_level(tab) == "Mine | 0 | 5"
}
