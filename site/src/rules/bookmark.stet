// Where the player has got to in each level.
import json { Json }
import ./briefing { Briefing }
import ./play { Play }

pub type Bookmark {
  // The id of the level that was last open, and the moves that had been made in it.
  pub readonly level: Text = "",
  moves: List<Size> = [],
  // The rest of that level's briefing, by which a reload finds its saved floor.
  name: Text = "",
  subtitle: Text = "",
  // The moves in each level as they were when it was left, by its id.
  left: Map<Text, List<Size>> = Map(),
}

pub Bookmark is Json { subtitle as "note" }

pub fn Bookmark.new() -> Bookmark { Bookmark {} }

pub fn Bookmark.briefing(self) -> Briefing {
  Briefing { level_id: @level, name: @name, subtitle: @subtitle }
}

// It's empty for a level that hasn't been played.
pub fn Bookmark.moves_in(self, level: Str) -> List<Size> {
  if level == @level { @moves } else { @left.get(level) else [] }
}

// Makes the play's level the open one. Its moves are saved only in place of those that the tab has
// `seen`, so this returns false if another tab has changed them since.
pub fn Bookmark.record(edit self, play: Play, seen: [Size]) -> Bool {
  spec earlier = old @moves_in(play.level.id())
  claim @level == play.level.id() and result == (earlier == seen)
  claim @moves_in(play.level.id()) == if result { play.moves } else { earlier }

  // Playing one level never costs the moves that were made in another.
  claim every other: Text {
    other == play.level.id() or @moves_in(other) == old @moves_in(other)
  }

  briefing = play.level.briefing()
  found = @moves_in(briefing.level_id)
  is_seen = found == seen

  // A level that was only looked at takes no room.
  if @level != briefing.level_id and @moves != (@left.get(@level) else []) {
    @left[@level] = @moves
  }

  @level = briefing.level_id
  @name = briefing.name
  @subtitle = briefing.subtitle
  @moves = if is_seen { play.moves } else { found }
  is_seen
}
