// A draft as it stands after some step in the Workshop, which is what Undo and Redo keep.
import ./design { Design, Fault, empty_design, is_legal_text, keeps_note }
import ./edits { Edit, edited }
import ./link { code_of }
import ./shelf { Entry }

pub type Field = name | note

pub type Worksheet {
  // Which of this visit's drafts it's a step of. Two drafts may be tied to the same floor.
  draft_number: Int,
  // The saved floor that the draft is tied to, and would replace. It may not exist. A draft gets
  // one as it's started, but nobody starts a browser's first, so that has none until it's saved.
  pub readonly floor_id: Text?,
  // In place of text that's refused, this keeps what the field had before.
  pub readonly design: Design,
  // What's in the fields, whether or not it's refused.
  name: Text,
  note: Text,
}
  // Text that shows no refusal is the floor's own, so a save can't leave it behind.
  claim refusal_of(@design, :name, @name) is not none or @design.name == @name
  claim refusal_of(@design, :note, @note) is not none or keeps_note(@design, @note)
  // Nothing stays refused once both fields keep the rules.
  claim if is_legal_text(@name, @note) { @design.name == @name and keeps_note(@design, @note) }

// In storage, a draft with no floor has an empty id.
pub fn Worksheet.new(entry: Entry) -> Worksheet {
  floor_id: Text? = if entry.id.is_empty() { none } else { entry.id }
  first_step(0, floor_id, entry.design() else empty_design())
}

pub fn Worksheet.entry(self) -> Entry { Entry { id: @floor_id else "", code: code_of(@design) } }

pub fn Worksheet.text_in(self, field: Field) -> Text {
  if field == :name { @name } else { @note }
}

pub fn Worksheet.fault_in(self, field: Field) -> Fault? {
  refusal_of(@design, field, @text_in(field))
}

pub fn Worksheet.has_refused_text(self) -> Bool {
  claim result == not is_legal_text(@name, @note)

  @fault_in(:name) is not none or @fault_in(:note) is not none
}

pub fn Worksheet.next_draft(self, floor_id: Str, design: Design) -> Worksheet {
  claim not result.is_same_draft(self) and result.floor_id == floor_id and result.design == design

  first_step(@draft_number + 1, floor_id, design)
}

pub fn Worksheet.tied_to(self, floor_id: Text?) -> Worksheet { Worksheet { ..self, floor_id } }

pub fn Worksheet.after(self, change: Edit) -> Worksheet fails Fault {
  claim if succeeds { result.is_same_draft(self) and result.floor_id == @floor_id }
  claim if succeeds { result.name == @name and result.note == @note }

  Worksheet { ..self, design: edited(@design, change) }
}

pub fn Worksheet.typed(self, field: Field, text: Str) -> Worksheet {
  claim result.is_same_draft(self) and result.floor_id == @floor_id
  claim result.design.blueprint == @design.blueprint
  claim every it: Field {
    result.text_in(it) == if it == field { text } else { @text_in(it) }
  }

  name: Text = if field == :name { text } else { @name }
  note: Text = if field == :note { text } else { @note }

  // Shortening one field can make room in the link for the other, so they're tried together first.
  design = @design.with_text(name, note) catch _ {
    with_field(@design, field, text) catch _ { @design }
  }

  Worksheet { ..self, design, name, note }
}

// Where Undo or Redo leads. The draft may have been saved beside its floor since that step.
pub fn Worksheet.moved_to(self, step: Worksheet) -> Worksheet {
  claim identical(result, Worksheet { ..step, floor_id: result.floor_id })
  claim result.floor_id == if step.is_same_draft(self) { @floor_id } else { step.floor_id }

  if step.is_same_draft(self) { step.tied_to(@floor_id) } else { step }
}

// Puts this one's refused text back over another tab's work, unless that's another draft. An edit
// keeps a draft's floor and saving it beside keeps its design, so only a new one changes both.
pub fn Worksheet.carried_over_to(self, theirs: Worksheet) -> Worksheet {
  spec is_continued = theirs.floor_id == @floor_id or theirs.design == @design
  claim result.floor_id == theirs.floor_id and result.design.blueprint == theirs.design.blueprint
  claim every field: Field {
    result.text_in(field)
      == if is_continued and @fault_in(field) is not none {
        @text_in(field)
      } else {
        theirs.text_in(field)
      }
  }

  if theirs.floor_id != @floor_id and theirs.design != @design { return theirs }
  named = if @fault_in(:name) is none { theirs } else { theirs.typed(:name, @name) }
  if @fault_in(:note) is none { named } else { named.typed(:note, @note) }
}

fn Worksheet.is_same_draft(self, other: Worksheet) -> Bool { @draft_number == other.draft_number }

fn first_step(draft_number: Int, floor_id: Text?, design: Design) -> Worksheet {
  Worksheet { draft_number, floor_id, design, name: design.name, note: design.note }
}

fn with_field(design: Design, field: Field, text: Str) -> Design fails Fault {
  // A note is kept as it was written, and neither field touches anything else.
  claim if succeeds {
    result.blueprint == design.blueprint and match field {
      :name => result.name == text and result.note == design.note
      :note => keeps_note(result, text) and result.name == design.name
    }
  }

  match field {
    :name => design.with_text(text, design.note)
    :note => design.with_text(design.name, text)
  }
}

fn refusal_of(design: Design, field: Field, text: Str) -> Fault? {
  _ = with_field(design, field, text) catch fault { return fault }
  none
}
