import test_tabs { BrowserTab, css, open_tab, wait }
import ./helpers {
  choose_level, copy_level, link_to, open_draft, open_level, open_workshop, play, save_as,
  shown_level, shown_line, text_of, tiles_in, verdict_in,
}
import ./rules/design_helpers { copied, exit, made, tangle }
import ./rules/edits { Edit }

with test_tabs

const fair = "Zoë's <b>fair</b> & 100% 🚜 #1?"

// This was shared on the day that the Workshop opened, and must always work.
const fair_link = "/#floor=Uq2ezSJab8OrJ3MgPGI-ZmFpcjwvYj4gJiAxMDAlIPCfmpwgIzE_AAAAAAAABgEIAgAAAAAUAAoBAAASAAwFAAAAAAAAAAAOABAAAwECBAADAAIDEAcAFCIXFg"

const fair_note = "Zoë says: <i>no</i> hints & 100% 🚜 #1?"

// So must this, which has that note.
const noted_link = "/#floor=T67KEP8jKwBabwAA6ydzIDxiPmZhaXI8L2I-ICYgMTAwJSAB9pwgIzE_AFpvAADrIHNheXM6IDxpPm5vPC9pPiBoaW50cyAmIDEwMCUgAfacICMxPwAAAAAAAAYBCAIAAAAAFAAKAQAAEgAMBQAAAAAAAAAADgAQAAMBAgQAAwACAxAHABQiFxY"

test "Share copies a link and shows it, from the Workshop or from a tile" {
  set_time_limit(120s)
  tab = open_workshop()
  copy_level(tab, "County Fair")
  if each(false, true) {
    save_as(tab, fair)
    for button in ["Levels", "Share {fair}"] { tab.click(button) }
  } else {
    tab.type("Name", fair)
    expect verdict_in(tab) == "Par 28"
    tab.click("Share")
  }

  link = tab.value("Link")
  expect link.starts_with("http") and link.ends_with(fair_link) and tab.copied() == link
  expect text_of(tab, ".copied") == "The link has been copied."
}

test "a link plays its floor and adds it once, and doesn't come back at a reload" {
  set_time_limit(120s)
  tab = open_tab(fair_link)
  expect shown_level(tab) == "{fair} | 0 | 28" and tab.address() == "/"
  expect shown_line(tab) == "Made in the Workshop."
  expect text_of(tab, ".order.special strong")
    == "tractor-engined racer | rocket-powered ice-cream van | electric tractor"
  play(tab, "A")
  tab.visit(fair_link)
  expect shown_level(tab) == "{fair} | 1 | 28" and tiles_in(tab) == "{fair} | Par 28"
  choose_level(tab, "Convoy")
  tab.reload()
  expect shown_level(tab) == "Convoy | 0 | 10"
}

test "a link that fails says why, adds nothing, and leaves the player where they were" {
  set_time_limit(120s)
  (link, reason) = each(
    (fair_link[..fair_link.size - 10], "The link is damaged, or has been cut short."),
    ("/#floor=%ff<", "The link is damaged, or has been cut short."),
    (link_to(made([exit(3, 3)], from: copied("First Date"))), "This floor can't be finished."),
    (link_to(made([])), "This floor has no body."),
    (link_to(made(tangle())), "This floor is too tangled to check."),
    (
      "/#floor=vUjVbAF4AwAADAAAAAAAAAAAAAAAAAEAAAAAAAAAAAAAAAAAAAAAAAAAAQIDBAADAAIQEg",
      "An exit goes only where a rail is above a belt.",
    ),
    (
      "/#floor=jBS3CP8CUgB4AHh4eHh4eHh4eHh4eHh4eHh4eHh4eHh4eHh4eHh4eHh4eHh4eHh4eHh4eHh4eHh4eHh4eHh4eHh4eHh4eHh4eHh4eHh4eHh4eHh4eHh4eHh4eAIAAAwAAAAAAAAAAAAAAAABAAAAAAAAAAAAAAAAAAAAAAAAAAECAwQAAwACEBI",
      "A note has at most 80 characters.",
    ),
  )
  first = open_level("Convoy")
  play(first, "BBB")
  tab = open_tab(link)
  expect shown_level(tab) == "Convoy | 3 | 10" and text_of(tab, ".problem") == reason
  tab.click("OK")
  expect tiles_in(tab) == "" and tab.stored(:local, "body-meets-engine.floors") is none
}

test "so it does when they were on a floor of their own" {
  tab = open_draft(copied("Convoy"))
  save_as(tab, "Mine")
  play(tab, "BB")
  second = open_tab(each(fair_link[..20], link_to(made([]))))
  expect shown_level(second) == "Mine | 2 | 10" and second.count(css(".problem")) == 1
}

test "a good link takes the place of the floor that was open, and of any dialog" {
  set_time_limit(120s)
  first = open_draft(copied("Convoy"))
  save_as(first, "Mine")
  first.click("Workshop")
  if each(false, true) {
    first.visit(fair_link)
  } else {
    first.visit("/?from=chat{fair_link[1..]}")
  }

  expect shown_level(first) == "{fair} | 0 | 28" and first.count(css("dialog")) == 0
}

test "a link to a known puzzle has its own name and the puzzle's moves, and renames nothing" {
  tab = open_draft(copied("First Date"))
  save_as(tab, "Mine")
  play(tab, "AA")
  tab.visit(link_to(made([:rename("Convoy")], from: copied("First Date"))))
  expect shown_level(tab) == "Convoy | 2 | 5"
  expect tab.is_visible("This puzzle is already in My Floors, as “Mine”.")
  expect tiles_in(tab) == "Mine | Par 5"
  choose_level(tab, "Convoy")
  expect shown_level(tab) == "Convoy | 0 | 10"
}

test "a friend sees just the note that was written, and so does a copy of that floor" {
  set_time_limit(120s)
  maker = open_workshop()
  copy_level(maker, "County Fair")
  maker.type("Note", fair_note)
  expect verdict_in(maker) == "Par 28"
  maker.click("Share")
  link = maker.value("Link")
  friend = open_tab("/{link[link.find('#') else panic("it has no fragment")..]}", browser: "friend")
  expect shown_level(friend) == "County Fair | 0 | 28" and shown_line(friend) == fair_note
  expect friend.count(css(".briefing i")) == 0
  friend.click("Workshop")
  friend.click("Copy a level")
  friend.click(css(".floors .tile"))
  expect friend.value("Note") == fair_note
}

test "a link to a known puzzle has its own note, or none, and leaves the saved floor's alone" {
  set_time_limit(120s)
  (note, line) = each(("Second try", "Second try"), ("", "Made in the Workshop."))
  tab = open_tab(noted_link)
  expect shown_level(tab) == "{fair} | 0 | 28" and shown_line(tab) == fair_note
  play(tab, "A")
  tab.visit(link_to(made([:rename(fair), :write_note(note)], from: copied("County Fair"))))
  expect shown_level(tab) == "{fair} | 1 | 28" and shown_line(tab) == line
  expect tiles_in(tab) == "{fair} | Par 28"
  tab.click("Levels")
  expect not tab.has_text(css(".floors"), "hints") and tab.count(css(".floors .tile")) == 1
  if each(false, true) { tab.reload() } else { tab.click(css(".floors .tile")) }
  expect shown_level(tab) == "{fair} | 1 | 28" and shown_line(tab) == fair_note
}

test "a check that's canceled opens nothing and adds nothing" {
  tab = open_tab(link_to(copied("Convoy")))
  tab.press("a")
  tab.press("escape")
  wait(1s)
  expect shown_level(tab) == "First Date | 0 | 5" and tiles_in(tab) == ""
}

test "canceling the check of the last visit's floor drops a link that's waiting" {
  first = open_draft(copied("Convoy"))
  save_as(first, "Old")
  tab = open_tab(fair_link)
  expect text_of(tab, ".checking p") == "Checking Old"
  tab.click("Cancel")
  wait(1s)
  expect shown_level(tab) == "First Date | 0 | 5" and tiles_in(tab) == "Old | Par 10"
}

test "the longest name makes a link of under 500 characters, which opens on a small phone" {
  set_time_limit(120s)
  name = each("🇳🇿", "W").repeat(30)
  tab = open_tab(link_to(made([:rename(name)], from: copied("Grand Opening"))))
  tab.resize(360, 740)
  expect shown_level(tab) == "{name} | 0 | 26" and not tab.overflows_horizontally(css("html"))
  expect tiles_in(tab) == "{name} | Par 26"
  tab.click("Levels")
  expect tab.bounding_box(css(".floor strong")).width
    <= tab.bounding_box(css(".floors > .floor")).width
  tab.click("Close")
  for button in ["Levels", "Edit {name}", "Share"] {
    tab.click(button)
    expect not tab.overflows_horizontally(css("dialog"))
  }

  expect tab.value("Link").size <= 500
}

test "on a small phone the whole of the longest note shows, and the loops' buttons are in reach" {
  set_time_limit(120s)
  (name, character) = each(("County Fair", "W"), ("W".repeat(30), "🚜"))
  note = character.repeat(80)
  tab = open_tab(link_to(made([:rename(name), :write_note(note)], from: copied("County Fair"))))
  tab.resize(360, 740)
  expect shown_line(tab) == note and not tab.overflows_horizontally(css("html, .briefing p"))
  words = tab.bounding_box(css(".briefing p bdi"))
  expect words.x >= 0.0 and words.x + words.width <= 360.0
  expect words.y >= 0.0 and words.y + words.height <= tab.bounding_box(css(".sheet")).y
  expect not words.overlaps(tab.bounding_box(css(".desk")))
  expect tab.count(css(".lever")) == 4
  expect tab.bounding_boxes(css(".desk button")).all(it => it.y + it.height <= 740.0)
}

test "the desk doesn't then cover the result's buttons" {
  set_time_limit(120s)
  changes = [Edit.rename("W".repeat(30)), Edit.write_note("🚜".repeat(80))]
  tab = open_tab(link_to(made(changes, from: copied("First Date"))))
  tab.resize(360, 740)
  _ = shown_level(tab)
  play(tab, "AABAA")
  wait(4s)
  expect not tab.bounding_box("Play again").overlaps(tab.bounding_box(css(".desk")))
}

const floor_parts = ".board .handle, .board .zone"

// Scrolls the highest of a floor's parts to near the top of the window, if the page goes that far.
// They then have to be in the window, and clear of all the covers.
fn expect_whole_in_view(tab: BrowserTab, window: (Int, Int), parts: Str, covers: Str) {
  top = tab.bounding_boxes(css(parts)).map(it => it.y).min() else panic("there's no floor")
  tab.scroll_by(css(if tab.count(css("dialog")) > 0 { "dialog" } else { "main" }), 0.0, top - 10.0)
  wait(1s)
  panels = tab.bounding_boxes(css(covers))
  for box in tab.bounding_boxes(css(parts)) {
    expect box.x >= 0.0 and box.x + box.width <= F64(window.0)
    expect box.y >= 0.0 and box.y + box.height <= F64(window.1)
    expect not panels.any(it => it.overlaps(box))
  }
}

test "on a phone that's turned sideways, a floor can be scrolled into clear view, and played" {
  set_time_limit(120s)
  (level, note) = each(("First Date", ""), ("County Fair", "W".repeat(80)))
  window = each((740, 360), (667, 375))
  tab = open_tab(link_to(made([:write_note(note)], from: copied(level))))
  tab.resize(window.0, window.1)
  _ = shown_level(tab)
  expect_whole_in_view(tab, window, floor_parts, "button, .desk, .sheet, .briefing")
  for line in 0..copied(level).blueprint.loops.size {
    tab.tap(css(".lever.line-{line}"))
    expect text_of(tab, ".moves") == "1"
    tab.tap("Undo")
  }
}

type Sight = floor | floor_with_lists | campaign_with_lists | workshop_plan

test "in a small window of any shape, nothing keeps a floor from being seen whole" {
  set_time_limit(120s)
  sight = each(Sight.all)
  tab = open_tab(link_to(made([:write_note("W".repeat(80))], from: copied("County Fair"))))
  _ = shown_level(tab)
  if sight == :campaign_with_lists { choose_level(tab, "Convoy") }
  if sight is :floor_with_lists | :campaign_with_lists { tab.click("Floor in words") }
  if sight == :workshop_plan { tab.click("Workshop") }
  for width in [360, 568, 799, 932] {
    for height in [320, 375, 430, 480, 543, 544, 740] {
      tab.resize(width, height)
      if sight == :workshop_plan {
        expect_whole_in_view(tab, (width, height), ".squares", ".outcome, .toolbar, .toolbox")
      } else {
        expect_whole_in_view(tab, (width, height), floor_parts, ".desk, .sheet, .briefing, .lists")
      }
    }
  }
}

test "a note's spaces are drawn as they were written" {
  set_time_limit(120s)
  tab = open_tab("/")
  widths = ["a b", "a    b"].map(note => {
    tab.visit(link_to(made([:write_note(note)], from: copied("First Date"))))
    _ = shown_level(tab)
    tab.bounding_box(css(".briefing p bdi")).width
  })

  expect widths[1] > widths[0] + 6.0
}
