// The player's floors, as the browser keeps them.
import json { Json }
import ./design { Design, shown_note }
import ./level { floor_id }
import ./link { code_of, puzzle_code, read_code }

// A floor is kept as its link's code, so it's checked again whenever it's read. Its id lasts
// through edits, and ties a draft to the saved floor that it could replace.
pub data Entry is Json { key id: Text = "", code: Text = "" }

pub fn Entry.design(self) -> Design? {
  read_code(@code) catch _ { none }
}

// `level_id` is what its moves and best score are saved under.
pub data SavedFloor { key id: Text, design: Design, level_id: Text }

fn level_id_of(design: Design) -> Text { floor_id(puzzle_code(design.blueprint)) }

// Oldest first. An entry that can't be read isn't listed, but it isn't thrown away.
pub data Shelf is Json { entries: List<Entry> = [] }

pub fn Shelf.floors(self) -> List<SavedFloor> {
  @entries.filter_map(entry => entry.design()
    .map(design => SavedFloor { id: entry.id, design, level_id: level_id_of(design) }))
}

// It takes the place of the floor that has its id, if there is one.
pub fn Shelf.put(edit self, entry: Entry) {
  claim @entries.has(entry)
  claim every other in old @entries { other.id == entry.id or @entries.has(other) }
  claim @entries.size
    == old @entries.size + if old @entries.any(other => other.id == entry.id) { 0 } else { 1 }

  match @entries.find_where(other => other.id == entry.id) {
    some(place) => @entries[place] = entry
    none => @entries.push(entry)
  }
}

// Adds a floor from a link, unless its puzzle is here already. No floor is replaced or renamed.
pub fn Shelf.receive(edit self, id: Str, design: Design) {
  spec is_known = (old self).floors().any(it => it.level_id == level_id_of(design))
  claim @entries == old @entries + if is_known { [] } else { [Entry { id, code: code_of(design) }] }

  level_id = level_id_of(design)
  if @floors().any(it => it.level_id == level_id) { return }
  @entries.push(Entry { id, code: code_of(design) })
}

pub fn Shelf.remove(edit self, id: Str) {
  claim @entries == (old @entries).filter(entry => entry.id != id)

  @entries.retain(entry => entry.id != id)
}

// One puzzle may be saved with several names and notes. This prefers the name that's given, and
// then the note that was shown with it.
pub fn floor_for(floors: [SavedFloor], level_id: Str, name: Str, note: Str) -> SavedFloor? {
  claim match result {
    some(found) => floors.has(found) and found.level_id == level_id
    none => floors.all(it => it.level_id != level_id)
  }

  named = floors.filter(it => it.level_id == level_id and it.design.name == name)
  if named.first_where(it => shown_note(it.design.note) == note) is some(noted) { return noted }
  if named.first() is some(first) { return first }
  floors.first_where(it => it.level_id == level_id)
}
