// The player's floors, as the browser keeps them.
import json { Json }
import ./briefing { Briefing, briefing_for }
import ./design { Design }
import ./level { homemade_level_id }
import ./link { code_of, puzzle_code, read_code }

// A floor is kept as its link's code, so it's checked again whenever it's read. Its id lasts
// through edits, and ties a draft to the saved floor that it could replace.
pub data Entry is Json { key id: Text = "", code: Text = "" }

pub fn Entry.design(self) -> Design? {
  read_code(@code) catch _ { none }
}

// `id` is its entry's, and is what "floor id" always means. `level_id` is what its moves and best
// score are saved under, which all floors of one puzzle share.
pub data SavedFloor { key id: Text, design: Design, level_id: Text }

pub fn SavedFloor.new(id: Str, design: Design) -> SavedFloor {
  SavedFloor { id, design, level_id: level_id_of(design) }
}

fn SavedFloor.briefing(self) -> Briefing { briefing_for(@level_id, @design.name, @design.note) }

fn level_id_of(design: Design) -> Text { homemade_level_id(puzzle_code(design.blueprint)) }

// Oldest first. An entry that can't be read isn't listed, but it isn't thrown away.
pub data Shelf is Json { entries: List<Entry> = [] }

pub fn Shelf.floors(self) -> List<SavedFloor> {
  @entries.filter_map(entry => entry.design().map(design => SavedFloor(entry.id, design)))
}

// It takes the place of the floor that has its id, if there is one.
pub fn Shelf.put(edit self, entry: Entry) {
  claim @entries.has(entry)
  claim every other in old @entries { other.id == entry.id or @entries.has(other) }
  claim @entries.size
    == old @entries.size + if old @entries.any(other => other.id == entry.id) { 0 } else { 1 }

  match @entries.find_where(other => other.id == entry.id) {
    some(place) => @entries[place] = entry
    none => @entries.push(entry)
  }
}

// Adds a floor from a link, unless its puzzle is here already. No floor is replaced or renamed.
pub fn Shelf.receive(edit self, id: Str, design: Design) {
  spec is_known = (old self).floors().any(it => it.level_id == level_id_of(design))
  claim @entries == old @entries + if is_known { [] } else { [Entry { id, code: code_of(design) }] }

  level_id = level_id_of(design)
  if @floors().any(it => it.level_id == level_id) { return }
  @entries.push(Entry { id, code: code_of(design) })
}

pub fn Shelf.remove(edit self, id: Str) {
  claim @entries == (old @entries).filter(entry => entry.id != id)

  @entries.retain(entry => entry.id != id)
}

// The saved floor of that puzzle that's most like the briefing: the oldest that has all of it, or
// else the oldest that has its name, or else the oldest.
pub fn floor_for(floors: [SavedFloor], wanted: Briefing) -> SavedFloor? {
  claim match result {
    some(found) => floors.has(found) and found.level_id == wanted.level_id
    none => floors.all(it => it.level_id != wanted.level_id)
  }

  if floors.first_where(it => it.briefing() == wanted) is some(same) { return same }
  of_puzzle = floors.filter(it => it.level_id == wanted.level_id)
  if of_puzzle.first_where(it => it.design.name == wanted.name) is some(named) { return named }
  of_puzzle.first()
}
