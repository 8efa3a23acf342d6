// The floor that's on the Workshop's table, and the steps that can be undone.
import page
import storage
import extra/undo
import ./rules/design { Design, Fault }
import ./rules/edits { Edit }
import ./rules/shelf { Entry, SavedFloor }
import ./rules/worksheet { Field, Worksheet }
import ./saved

// A field that's being typed in, which makes one step however many keys it takes.
data Typing { field: Field, before: Worksheet }

live slot = storage.slot("body-meets-engine.draft", Entry {}, on.outside_change: follow_other_tab())

var sheet = Worksheet(@slot.value)
var history = undo.History<Worksheet>.new()
var typing: Typing? = none

live is_retyped = @typing is some(typing) and typing.before != @sheet

pub live design = @sheet.design
pub live original = saved.floors.first_where(floor => floor.id == @sheet.floor_id)
pub live has_refused_text = @sheet.has_refused_text()
pub live can_undo = @history.can_undo() or @is_retyped
pub live can_redo = @history.can_redo() and not @is_retyped

pub fn apply(change: Edit) fails Fault { step_to(@sheet.after(change)) }

// It's a step like any other, so that Undo brings the last draft back.
pub fn start_from(design: Design) { step_to(@sheet.next_draft(page.uuid(), design)) }

// The draft is then tied to that floor, and can replace it.
pub fn start_editing(floor: SavedFloor) {
  if @sheet.floor_id == floor.id and @design == floor.design and not @has_refused_text { return }
  step_to(@sheet.next_draft(floor.id, floor.design))
}

// This replaces the floor that the draft is tied to, if there is one.
pub fn save() -> SavedFloor {
  floor_id = @sheet.floor_id else return save_beside()
  finish_typing()
  keep_as(floor_id)
}

pub fn save_beside() -> SavedFloor {
  floor_id = page.uuid()
  finish_typing()
  set_and_store(@sheet.tied_to(floor_id))
  keep_as(floor_id)
}

pub fn text_in(field: Field) -> Text { @sheet.text_in(field) }

pub fn fault_in(field: Field) -> Fault? { @sheet.fault_in(field) }

// While the text is refused, the floor is as it was before the typing began.
pub fn type_in(field: Field, text: Str) {
  if @typing?.field != field { finish_typing() }
  before = @typing?.before else @sheet
  @typing = Typing { field, before }
  set_and_store(before.typed(field, text))
}

pub fn finish_typing() {
  if @is_retyped and @typing is some(typing) { @history.record(typing.before) }
  @typing = none
}

pub fn step_back() {
  finish_typing()
  var earlier = copy @sheet
  if @history.undo(edit earlier) { set_and_store(@sheet.moved_to(earlier)) }
}

pub fn step_forward() {
  finish_typing()
  var later = copy @sheet
  if @history.redo(edit later) { set_and_store(@sheet.moved_to(later)) }
}

fn step_to(next: Worksheet) {
  finish_typing()
  if next == @sheet { return }
  @history.record(@sheet)
  set_and_store(next)
}

fn keep_as(floor_id: Str) -> SavedFloor {
  saved.keep_floor(floor_id, @design)
  SavedFloor(floor_id, @design)
}

// Every change is stored at once, for a reload and for other tabs.
fn set_and_store(next: Worksheet) {
  @sheet = next
  @slot.set(next.entry())
}

fn follow_other_tab() {
  theirs = Worksheet(@slot.value)
  merged = @sheet.carried_over_to(theirs)

  // If their edit has made room for text that was refused, they need to have it too.
  if merged.design == theirs.design { @sheet = merged } else { set_and_store(merged) }

  // Undo mustn't erase their work.
  @history.clear()
  @typing = none
}
