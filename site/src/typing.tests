// Typing a draft's name and note. The plain model in draft.tests types them too.
import test_tabs
import ./helpers {
  bad_name, bad_note, copy_level, open_draft, open_workshop, playing_mine, refusals_in, save_as,
  shown_level, shown_line, summary_of, text_of, use_tool, verdict_in,
}
import ./rules/design { Fault }
import ./rules/design_helpers { copied }

with test_tabs

test "typing a name is a single step, whether or not it's refused" {
  tab = open_workshop()
  tab.type("Name", "Zany")
  tab.press("enter")
  refused = each("", "x".repeat(31))
  tab.type("Name", refused)
  expect text_of(tab, "#name-fault") == "A name has 1 to 30 characters."
  tab.click("Close")
  tab.click("Workshop")
  expect tab.value("Name") == refused
  expect text_of(tab, "#name-fault") == "A name has 1 to 30 characters."
  tab.click("Undo edit")
  expect tab.value("Name") == "Zany" and text_of(tab, "#name-fault") == ""
  tab.click("Undo edit")
  expect tab.value("Name") == "My Floor" and tab.attribute("Undo edit", "aria-disabled") == "true"
  tab.click("Redo edit")
  expect tab.value("Name") == "Zany"
  tab.type("Name", "Half typed")
  tab.reload()
  tab.click("Workshop")
  expect tab.value("Name") == "Half typed"
}

test "typing a note is one step, which survives a reload, and an empty floor has none" {
  set_time_limit(120s)
  note = "Lazy days, crazy yard"
  tab = open_workshop()
  copy_level(tab, "Spare Part")

  // In a field, Z and Y are just letters.
  tab.focus("Note")
  for key in note.chars {
    tab.press(if key == ' ' { "space" } else { "{key}" })
  }

  expect tab.value("Note") == note
  tab.click("Undo edit")
  expect tab.value("Note") == "" and tab.value("Name") == "Spare Part"
  tab.click("Redo edit")
  expect tab.value("Note") == note
  tab.reload()
  tab.click("Workshop")
  expect tab.value("Note") == note and verdict_in(tab) == "Par 18"
  tab.click("Empty floor")
  expect tab.value("Note") == ""
  tab.click("Undo edit")
  expect tab.value("Note") == note
  copy_level(tab, each("Convoy", "Rush Order 2027-02-25"))
  expect tab.value("Note") == ""
}

test "typing a refused name is one step for Undo and Redo" {
  set_time_limit(120s)
  name = "x".repeat(31)
  tab = open_workshop()
  copy_level(tab, "First Date")
  tab.type("Name", name)
  use_tool(tab, "Exit", [(3, 2)])
  expect summary_of(tab) == "{name} | Par 4 | Save and play" and refusals_in(tab) == bad_name
  for (button, shown, refusal) in [
    ("Undo edit", name[..], bad_name),
    ("Undo edit", "First Date", ""),
    ("Redo edit", name[..], bad_name),
  ] {
    tab.click(button)
    expect summary_of(tab) == "{shown} | Par 5 | Save and play" and refusals_in(tab) == refusal
  }
}

test "a name and a note are a step each, and a refused one doesn't take the other with it" {
  tab = open_workshop()
  tab.type("Note", "Mind the gap")
  tab.press("enter")
  tab.type("Note", "x".repeat(81))
  tab.type("Name", "Zany")
  tab.type("Name", "")
  expect tab.value("Note") == "x".repeat(81)
  tab.type("Name", "Zany")
  tab.type("Note", "Go")
  for (name, note) in [
    ("Zany", "x".repeat(81)),
    ("My Floor", "x".repeat(81)),
    ("My Floor", "Mind the gap"),
    ("My Floor", ""),
  ] {
    tab.click("Undo edit")
    expect tab.value("Name") == name and tab.value("Note") == note
  }

  expect tab.attribute("Undo edit", "aria-disabled") == "true"
}

test "a note that's refused says why, and the draft keeps the one that it had" {
  set_time_limit(120s)
  (refused, reason) = each(
    ("x".repeat(81), "A note has at most 80 characters."),
    ("y".repeat(81), "A note has at most 80 characters."),
    ("🚜🍦".repeat(40), Fault.note_bulk.reason),
  )
  tab = open_draft(copied("First Date"))
  tab.type("Note", "x".repeat(80))
  tab.press("enter")
  expect verdict_in(tab) == "Par 5"
    and text_of(tab, "#note-fault") == ""
    and tab.is_enabled("Share")
  tab.type("Note", refused)
  expect text_of(tab, "#note-fault") == reason and text_of(tab, "#name-fault") == ""
  expect tab.is_disabled("Save and play") and tab.is_disabled("Share")
  tab.reload()
  tab.click("Workshop")
  expect tab.value("Note") == "x".repeat(80) and text_of(tab, "#note-fault") == ""
}

test "a note of only spaces stays in its field until a reload, and is saved as none" {
  set_time_limit(120s)
  tab = open_workshop()
  copy_level(tab, "First Date")
  tab.type("Note", "   ")
  for button in ["Reverse B", "Close", "Workshop"] { tab.click(button) }
  expect tab.value("Note") == "   " and refusals_in(tab) == ""
  tab.click("Save and play")
  expect shown_level(tab) == "First Date | 0 | 9" and shown_line(tab) == "Made in the Workshop."
  tab.reload()
  _ = shown_level(tab)
  tab.click("Workshop")
  expect tab.value("Note") == ""
}

test "each field has its own refusal, and a name that's mended is kept beside a refused note" {
  set_time_limit(120s)
  tab = open_workshop()
  copy_level(tab, "First Date")
  tab.type("Name", "")
  tab.type("Note", "x".repeat(81))
  tab.click("Reverse B")
  expect verdict_in(tab) == "Par 9" and refusals_in(tab) == bad_name + bad_note
  expect text_of(tab, "#name-fault") == bad_name and text_of(tab, "#note-fault") == bad_note
  tab.type("Name", "Yard")
  expect refusals_in(tab) == bad_note
  tab.reload()
  tab.click("Workshop")
  expect summary_of(tab) == "Yard | Par 9 | Save and play"
  expect tab.value("Note") == "" and refusals_in(tab) == ""
}

test "a refused note stays through other edits and through closing, until it's mended" {
  set_time_limit(120s)
  note = "Bring the V12 round first, and then wait for the racer to come back past the old exit"
  tab = open_workshop()
  copy_level(tab, "Spare Part")
  tab.type("Note", note)
  for par in ["Par 19", "Par 18"] {
    tab.click("Reverse A")
    expect verdict_in(tab) == par and tab.value("Note") == note and refusals_in(tab) == bad_note
  }

  tab.type("Name", "Yard")
  expect tab.value("Note") == note and refusals_in(tab) == bad_note
  for button in ["Close", "Workshop"] { tab.click(button) }
  expect tab.value("Note") == note and refusals_in(tab) == bad_note
  mended = note.replace("and then ", "")
  tab.type("Note", mended)
  tab.click("Save and play")
  expect shown_level(tab) == "Yard | 0 | 18" and shown_line(tab) == mended
}

test "a refused note outlasts another tab's edits, but not its draft" {
  set_time_limit(120s)
  note = "x".repeat(81)
  (first, second) = (playing_mine(), open_workshop())
  first.click("Workshop")
  first.type("Note", note)
  second.click("Reverse B")
  save_as(second, "Ours", by: "Save beside")
  expect summary_of(first) == "Ours | Par 9 | Replace “Ours”"
  expect first.value("Note") == note and refusals_in(first) == bad_note
  for button in ["Workshop", "Empty floor"] { second.click(button) }
  expect first.value("Note") == "" and text_of(first, "#note-fault") == ""
}

test "a name that's refused for want of room is taken once the note is shorter, in either tab" {
  set_time_limit(120s)
  name = "🚜🍦".repeat(15)
  (first, second) = (playing_mine(), open_workshop())
  first.click("Workshop")
  first.type("Note", "🚜🍦".repeat(30))
  first.type("Name", name)
  expect refusals_in(first) == "The name and note won't both fit in a link."
  [first, second][each(0, 1)].type("Note", "Go on")
  for tab in [first, second] {
    expect tab.value("Name") == name and tab.value("Note") == "Go on" and refusals_in(tab) == ""
  }

  first.click("Replace “Mine”")
  expect shown_level(first) == "{name} | 0 | 5" and shown_line(first) == "Go on"
}
