// Sharing a floor, and opening its link.
import test_tabs { css, open_tab, wait }
import ./helpers {
  choose_level, copy_level, link_to, open_draft, open_level, open_workshop, play, save_as,
  shown_level, shown_line, text_of, tiles_in, verdict_in,
}
import ./rules/design_helpers { copied, exit, made, tangle }

with test_tabs

const fair = "Zoë's <b>fair</b> & 100% 🚜 #1?"

// This was shared on the day that the Workshop opened, and must always work.
const fair_link = "/#floor=Uq2ezSJab8OrJ3MgPGI-ZmFpcjwvYj4gJiAxMDAlIPCfmpwgIzE_AAAAAAAABgEIAgAAAAAUAAoBAAASAAwFAAAAAAAAAAAOABAAAwECBAADAAIDEAcAFCIXFg"

const fair_note = "Zoë says: <i>no</i> hints & 100% 🚜 #1?"

// So must this, which has that note.
const noted_link = "/#floor=T67KEP8jKwBabwAA6ydzIDxiPmZhaXI8L2I-ICYgMTAwJSAB9pwgIzE_AFpvAADrIHNheXM6IDxpPm5vPC9pPiBoaW50cyAmIDEwMCUgAfacICMxPwAAAAAAAAYBCAIAAAAAFAAKAQAAEgAMBQAAAAAAAAAADgAQAAMBAgQAAwACAxAHABQiFxY"

test "Share copies a link and shows it, from the Workshop or from a tile" {
  set_time_limit(120s)
  tab = open_workshop()
  copy_level(tab, "County Fair")
  if each(false, true) {
    save_as(tab, fair)
    for button in ["Levels", "Share {fair}"] { tab.click(button) }
  } else {
    tab.type("Name", fair)
    expect verdict_in(tab) == "Par 28"
    tab.click("Share")
  }

  link = tab.value("Link")
  expect link.starts_with("http") and link.ends_with(fair_link) and tab.copied() == link
  expect text_of(tab, ".copied") == "The link has been copied."
}

test "a link plays its floor and adds it once, and doesn't come back at a reload" {
  set_time_limit(120s)
  tab = open_tab(fair_link)
  expect shown_level(tab) == "{fair} | 0 | 28" and tab.address() == "/"
  expect shown_line(tab) == "Made in the Workshop."
  expect text_of(tab, ".order.special strong")
    == "tractor-engined racer | rocket-powered ice-cream van | electric tractor"
  play(tab, "A")
  tab.visit(fair_link)
  expect shown_level(tab) == "{fair} | 1 | 28" and tiles_in(tab) == "{fair} | Par 28"
  choose_level(tab, "Convoy")
  tab.reload()
  expect shown_level(tab) == "Convoy | 0 | 10"
}

test "a link that fails says why, adds nothing, and leaves the player where they were" {
  set_time_limit(120s)
  (link, reason) = each(
    (fair_link[..fair_link.size - 10], "The link is damaged, or has been cut short."),
    ("/#floor=%ff<", "The link is damaged, or has been cut short."),
    (link_to(made([exit(3, 3)], from: copied("First Date"))), "This floor can't be finished."),
    (link_to(made([])), "This floor has no body."),
    (link_to(made(tangle())), "This floor is too tangled to check."),
    (
      "/#floor=vUjVbAF4AwAADAAAAAAAAAAAAAAAAAEAAAAAAAAAAAAAAAAAAAAAAAAAAQIDBAADAAIQEg",
      "An exit goes only where a rail is above a belt.",
    ),
    (
      "/#floor=jBS3CP8CUgB4AHh4eHh4eHh4eHh4eHh4eHh4eHh4eHh4eHh4eHh4eHh4eHh4eHh4eHh4eHh4eHh4eHh4eHh4eHh4eHh4eHh4eHh4eHh4eHh4eHh4eHh4eHh4eAIAAAwAAAAAAAAAAAAAAAABAAAAAAAAAAAAAAAAAAAAAAAAAAECAwQAAwACEBI",
      "A note has at most 80 characters.",
    ),
  )
  first = open_level("Convoy")
  play(first, "BBB")
  tab = open_tab(link)
  expect shown_level(tab) == "Convoy | 3 | 10" and text_of(tab, ".problem") == reason
  tab.click("OK")
  expect tiles_in(tab) == "" and tab.stored(:local, "body-meets-engine.floors") is none
}

test "a link that fails leaves the player on the floor of their own that was open" {
  tab = open_draft(copied("Convoy"))
  save_as(tab, "Mine")
  play(tab, "BB")
  second = open_tab(each(fair_link[..20], link_to(made([]))))
  expect shown_level(second) == "Mine | 2 | 10" and second.count(css(".problem")) == 1
}

test "a good link takes the place of the floor that was open, and of any dialog" {
  set_time_limit(120s)
  first = open_draft(copied("Convoy"))
  save_as(first, "Mine")
  first.click("Workshop")
  if each(false, true) {
    first.visit(fair_link)
  } else {
    first.visit("/?from=chat{fair_link[1..]}")
  }

  expect shown_level(first) == "{fair} | 0 | 28" and first.count(css("dialog")) == 0
}

test "a link to a known puzzle has its own name and the puzzle's moves, and renames nothing" {
  tab = open_draft(copied("First Date"))
  save_as(tab, "Mine")
  play(tab, "AA")
  tab.visit(link_to(copied("First Date", name: "Convoy")))
  expect shown_level(tab) == "Convoy | 2 | 5"
  expect tab.is_visible("This puzzle is already in My Floors, as “Mine”.")
  expect tiles_in(tab) == "Mine | Par 5"
  choose_level(tab, "Convoy")
  expect shown_level(tab) == "Convoy | 0 | 10"
}

test "a friend sees just the note that was written, and so does a copy of that floor" {
  set_time_limit(120s)
  maker = open_workshop()
  copy_level(maker, "County Fair")
  maker.type("Note", fair_note)
  expect verdict_in(maker) == "Par 28"
  maker.click("Share")
  link = maker.value("Link")
  friend = open_tab("/{link[link.find('#') else panic("it has no fragment")..]}", browser: "friend")
  expect shown_level(friend) == "County Fair | 0 | 28" and shown_line(friend) == fair_note
  expect friend.count(css(".briefing i")) == 0
  friend.click("Workshop")
  friend.click("Copy a level")
  friend.click(css(".floors .tile"))
  expect friend.value("Note") == fair_note
}

test "a link to a known puzzle has its own note, or none, and leaves the saved floor's alone" {
  set_time_limit(120s)
  (note, line) = each(("Second try", "Second try"), ("", "Made in the Workshop."))
  tab = open_tab(noted_link)
  expect shown_level(tab) == "{fair} | 0 | 28" and shown_line(tab) == fair_note
  play(tab, "A")
  tab.visit(link_to(copied("County Fair", name: fair, note: note)))
  expect shown_level(tab) == "{fair} | 1 | 28" and shown_line(tab) == line
  expect tiles_in(tab) == "{fair} | Par 28"
  tab.click("Levels")
  expect not tab.has_text(css(".floors"), "hints") and tab.count(css(".floors .tile")) == 1
  if each(false, true) { tab.reload() } else { tab.click(css(".floors .tile")) }
  expect shown_level(tab) == "{fair} | 1 | 28" and shown_line(tab) == fair_note
}

test "a check that's canceled opens nothing and adds nothing" {
  tab = open_tab(link_to(copied("Convoy")))
  tab.press("a")
  tab.press("escape")
  wait(1s)
  expect shown_level(tab) == "First Date | 0 | 5" and tiles_in(tab) == ""
}

test "canceling the check of the last visit's floor drops a link that's waiting" {
  first = open_draft(copied("Convoy"))
  save_as(first, "Old")
  tab = open_tab(fair_link)
  expect text_of(tab, ".checking p") == "Checking Old"
  tab.click("Cancel")
  wait(1s)
  expect shown_level(tab) == "First Date | 0 | 5" and tiles_in(tab) == "Old | Par 10"
}

test "a note's spaces are drawn as they were written" {
  set_time_limit(120s)
  tab = open_tab("/")
  widths = ["a b", "a    b"].map(note => {
    tab.visit(link_to(copied("First Date", note: note)))
    _ = shown_level(tab)
    tab.bounding_box(css(".briefing p bdi")).width
  })

  expect widths[1] > widths[0] + 6.0
}
