// A floor that a player has made, and the rules that it has to keep, whether it comes from an edit
// or from a link.
import unicode
import ./blueprint { Blueprint, Loop, Square, blueprint_of, cell_of, deck_for, square_count }
import ./level { Level }
import ./shorthand { shorthand }

pub const most_loops = 4
const most_bodies = 6
const most_engines = 8
const most_name_characters = 30
const most_note_characters = 80

// One character can have any number of accents, and the name has to fit in a link.
pub const most_name_bytes = 240

// The room that a link has for a name and a note together, beside the fullest floor.
const most_shorthand_bytes = 239

pub table Fault    | reason: Str {
  too_many_loops   | "A floor has at most four loops."
  small_loop       | "A loop goes round at least 2 by 2 squares."
  rails_meet       | "Two rails can't share a square."
  belts_meet       | "Two belts can't share a square."
  body_off_rail    | "A body has to go on a rail."
  engine_off_belt  | "An engine has to go on a belt."
  too_many_bodies  | "A floor has at most six bodies."
  too_many_engines | "A floor has at most eight engines."
  body_over_engine | "No body can start above an engine."
  misplaced_exit   | "An exit goes only where a rail is above a belt."
  name_length      | "A name has 1 to 30 characters."
  name_bulk        | "That name has too many accents or joined emoji to fit in a link."
  note_length      | "A note has at most 80 characters."
  note_lines       | "A note is just one line."
  note_bulk        | "The name and note won't both fit in a link."
}

// `note` is empty if the floor has none.
pub type Design {
  pub readonly name: Text,
  pub readonly note: Text,
  pub readonly blueprint: Blueprint,
}
  claim is_name(@name) and is_legal(@blueprint)
  claim @note.is_empty() or (is_note(@note) and fit_in_a_link(@name, @note))

pub fn Design.new(take name: Text, take blueprint: Blueprint, take note: Text = "") -> Design
    fails Fault {
  claim succeeds == (is_legal(blueprint) and is_legal_text(name, note))
  claim if succeeds { result.name == name and keeps_note(result, note) }
  claim if succeeds { result.blueprint == blueprint }

  check_loops(blueprint.loops)
  check_squares(blueprint)
  if blueprint.count_on(:overhead) > most_bodies { fail Fault.too_many_bodies }
  if blueprint.count_on(:floor) > most_engines { fail Fault.too_many_engines }
  check_text(name, note)
  Design { name, note: kept_note(note), blueprint }
}

// The same floor with another name and note. Only those need to be checked.
pub fn Design.with_text(self, name: Str, note: Str) -> Design fails Fault {
  claim succeeds == is_legal_text(name, note)
  claim if succeeds { result.name == name and keeps_note(result, note) }
  claim if succeeds { result.blueprint == @blueprint }

  check_text(name, note)
  Design { name, note: kept_note(note), blueprint: @blueprint }
}

pub fn empty_design() -> Design {
  Design("My Floor", Blueprint {}) catch _ { panic("an empty floor breaks no rule") }
}

pub fn copy_of(level: Level) -> Design {
  Design(level.name, blueprint_of(level)) catch _ {
    panic("every level keeps the Workshop's rules")
  }
}

fn check_loops(loops: [Loop]) fails Fault {
  claim succeeds == are_legal_loops(loops)

  if loops.size > most_loops { fail Fault.too_many_loops }
  for later, it in loops {
    (low, high) = (cell_of(it.top_left), cell_of(it.bottom_right))
    if high.x <= low.x or high.y <= low.y { fail Fault.small_loop }
    if loops[..later].any(other => other.deck == it.deck and cross(it, other)) {
      fail if it.deck == :overhead { Fault.rails_meet } else { Fault.belts_meet }
    }
  }
}

fn cross(one: Loop, other: Loop) -> Bool {
  any square in 0..square_count { one.visits(square) and other.visits(square) }
}

fn check_squares(blueprint: Blueprint) fails Fault {
  claim succeeds == every square in 0..square_count { is_legal_square(blueprint, square) }

  for square in 0..square_count {
    (has_rail, has_belt) =
      (blueprint.has_deck(:overhead, square), blueprint.has_deck(:floor, square))
    if blueprint.parts[square] is some(:body(_)) and not has_rail { fail Fault.body_off_rail }
    if blueprint.parts[square] is some(:engine(_)) and not has_belt { fail Fault.engine_off_belt }
    if blueprint.exits[square] and not (has_rail and has_belt) { fail Fault.misplaced_exit }
  }
}

fn check_text(name: Str, note: Str) fails Fault {
  claim succeeds == is_legal_text(name, note)

  if unicode.trim(name).is_empty() or unicode.grapheme_count(name) > most_name_characters {
    fail Fault.name_length
  }

  if name.size > most_name_bytes { fail Fault.name_bulk }
  if unicode.trim(note).is_empty() { return }
  if unicode.grapheme_count(note) > most_note_characters { fail Fault.note_length }
  if note.char_list().any(is_line_break) { fail Fault.note_lines }
  if shorthand(name).size + shorthand(note).size > most_shorthand_bytes { fail Fault.note_bulk }
}

// Spaces alone are no note.
fn kept_note(note: Str) -> Text {
  if unicode.trim(note).is_empty() { "" } else { note }
}

fn is_line_break(char: Char) -> Bool { char is '\n'..='\r' | '\u{85}' | '\u{2028}' | '\u{2029}' }

pub spec fn keeps_note(design: Design, note: Str) -> Bool {
  design.note == if unicode.trim(note).is_empty() { "" } else { note }
}

pub spec fn is_legal_text(name: Str, note: Str) -> Bool {
  is_name(name) and (unicode.trim(note).is_empty() or (is_note(note) and fit_in_a_link(name, note)))
}

pub spec fn is_name(name: Str) -> Bool {
  not unicode.trim(name).is_empty() and unicode.grapheme_count(name) <= 30 and name.size <= 240
}

pub spec fn is_note(note: Str) -> Bool {
  not unicode.trim(note).is_empty()
    and unicode.grapheme_count(note) <= 80
    and every char in note.char_list() { not is_line_break(char) }
}

pub spec fn fit_in_a_link(name: Str, note: Str) -> Bool {
  shorthand(name).size + shorthand(note).size <= 239
}

pub spec fn is_legal(blueprint: Blueprint) -> Bool {
  are_legal_loops(blueprint.loops)
    and blueprint.count_on(:overhead) <= 6
    and blueprint.count_on(:floor) <= 8
    and every square in 0..square_count { is_legal_square(blueprint, square) }
}

pub spec fn are_legal_loops(loops: [Loop]) -> Bool {
  loops.size <= 4 and every later, it in loops {
    cell_of(it.top_left).x < cell_of(it.bottom_right).x
      and cell_of(it.top_left).y < cell_of(it.bottom_right).y
      and every earlier in 0..later {
        loops[earlier].deck != it.deck or every square in 0..square_count {
          not (it.visits(square) and loops[earlier].visits(square))
        }
      }
  }
}

pub spec fn is_legal_square(blueprint: Blueprint, square: Square) -> Bool {
  (blueprint.parts[square] is not some(part) or blueprint.has_deck(deck_for(part), square))
    and if blueprint.exits[square] {
      blueprint.has_deck(:overhead, square) and blueprint.has_deck(:floor, square)
    }
}
