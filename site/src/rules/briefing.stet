// A level as the player sees it: which puzzle it is, its name, and the line under its name. One
// puzzle can be saved with several names and notes, so its id alone doesn't say which is showing.

pub data Briefing { level_id: Text, name: Text, subtitle: Text }

// `note` is empty if there's none, which only happens on a floor from the Workshop.
pub fn briefing_for(level_id: Str, name: Str, note: Str) -> Briefing {
  Briefing {
    level_id,
    name,
    subtitle: if note.is_empty() { "Made in the Workshop." } else { note },
  }
}
