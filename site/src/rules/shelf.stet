// The player's floors, as the browser keeps them.
import json { Json }
import ./design { Design }
import ./link { read_code }

// A floor is kept as its link's code, so it's checked again whenever it's read. Its id lasts
// through edits, and ties a draft to the saved floor that it could replace.
pub data Entry is Json { key id: Text = "", code: Text = "" }

pub fn Entry.design(self) -> Design? {
  read_code(@code) catch _ { none }
}
