// A draft as it stands after some step in the Workshop, which is what Undo and Redo keep.
import ./design { Design, Fault, empty_design }
import ./edits { Edit, edited }
import ./link { code_of }
import ./shelf { Entry }

pub type Worksheet {
  // Which of this visit's drafts it's a step of. Two drafts may be tied to the same floor.
  draft_number: Int = 0,
  // The saved floor that the draft is tied to, and would replace. It may not exist.
  pub readonly floor_id: Text,
  pub readonly design: Design,
}

pub fn Worksheet.new(entry: Entry) -> Worksheet {
  Worksheet { floor_id: entry.id, design: entry.design() else empty_design() }
}

pub fn Worksheet.entry(self) -> Entry { Entry { id: @floor_id, code: code_of(@design) } }

// The first step of another draft.
pub fn Worksheet.next_draft(self, floor_id: Str, design: Design) -> Worksheet {
  claim not result.is_same_draft(self) and result.floor_id == floor_id and result.design == design

  Worksheet { draft_number: @draft_number + 1, floor_id, design }
}

fn Worksheet.is_same_draft(self, other: Worksheet) -> Bool { @draft_number == other.draft_number }

pub fn Worksheet.tied_to(self, floor_id: Str) -> Worksheet { Worksheet { ..self, floor_id } }

pub fn Worksheet.after(self, change: Edit) -> Worksheet fails Fault {
  claim if succeeds { result.is_same_draft(self) and result.floor_id == @floor_id }

  Worksheet { ..self, design: edited(@design, change) }
}

// Where Undo or Redo leads. The draft may have been saved beside its floor since that step.
pub fn Worksheet.moved_to(self, step: Worksheet) -> Worksheet {
  claim result.is_same_draft(step) and result.design == step.design
  claim result.floor_id == if step.is_same_draft(self) { @floor_id } else { step.floor_id }

  if step.is_same_draft(self) { step.tied_to(@floor_id) } else { step }
}
