// The floor that's on the Workshop's table, and the steps that can be undone.
import page
import storage
import extra/undo
import ./rules/design { Design, Fault, empty_design }
import ./rules/edits { Edit, edited }
import ./rules/link { code_of }
import ./rules/shelf { Entry, SavedFloor }
import ./saved

pub type Field = name | note

// A field that's being typed in, which makes one step however many keys it takes.
data Typing { field: Field, text: Text, before: Entry, fault: Fault? }

// Undo mustn't erase another tab's work.
live slot = storage.slot("body-meets-engine.draft", Entry {}, on.outside_change: forget_steps())

var history = undo.History<Entry>.new()
var typing: Typing? = none

live entry = @slot.value
live is_retyped = @typing is some(typing) and typing.before != @entry

pub live design = @entry.design() else empty_design()
pub live original = saved.floors.first_where(floor => floor.id == @entry.id)
pub live typing_fault = @typing?.fault
pub live can_undo = @history.can_undo() or @is_retyped
pub live can_redo = @history.can_redo() and not @is_retyped

pub fn apply(change: Edit) fails Fault { step_to(holding(edited(@design, change))) }

// It's a step like any other, so that Undo brings the last draft back.
pub fn start_from(design: Design) { step_to(Entry { id: page.uuid(), code: code_of(design) }) }

// The draft is then tied to that floor, and can replace it.
pub fn start_editing(floor: SavedFloor) {
  step_to(Entry { id: floor.id, code: code_of(floor.design) })
}

// This replaces the floor that the draft is tied to, if there is one.
pub fn save() {
  finish_typing()
  saved.keep_floor(@entry)
}

pub fn save_beside() {
  finish_typing()
  @slot.set(Entry { ..@entry, id: page.uuid() })
  saved.keep_floor(@entry)
}

pub fn text_in(field: Field) -> Text {
  if @typing is some(typing) and typing.field == field { return typing.text }
  if field == :name { @design.name } else { @design.note }
}

pub fn fault_in(field: Field) -> Fault? {
  if @typing?.field == field { @typing_fault } else { none }
}

// While the text is refused, the floor is as it was before the typing began.
pub fn type_in(field: Field, text: Str) {
  if @typing?.field != field { finish_typing() }
  before = @typing?.before else @entry
  change = if field == :name { Edit.rename(text) } else { Edit.write_note(text) }
  retyped = edited(@design, change) catch fault {
    @typing = Typing { field, text, before, fault }
    @slot.set(before)
    return
  }

  @typing = Typing { field, text, before, fault: none }
  @slot.set(holding(retyped))
}

pub fn finish_typing() {
  if @is_retyped and @typing is some(typing) { @history.record(typing.before) }
  @typing = none
}

pub fn step_back() {
  finish_typing()
  var earlier = copy @entry
  if @history.undo(edit earlier) { @slot.set(earlier) }
}

pub fn step_forward() {
  finish_typing()
  var later = copy @entry
  if @history.redo(edit later) { @slot.set(later) }
}

fn holding(design: Design) -> Entry {
  Entry { id: if @entry.id.is_empty() { page.uuid() } else { @entry.id }, code: code_of(design) }
}

fn step_to(next: Entry) {
  finish_typing()
  if next == @entry { return }
  @history.record(@entry)
  @slot.set(next)
}

fn forget_steps() {
  @history.clear()
  @typing = none
}
