// Where the player has got to in each level.
import json { Json }
import ./play { Play }

pub type Bookmark {
  // The id of the level that was last open, and the moves that had been made in it.
  pub readonly level: Text = "",
  moves: List<Size> = [],
  // That level's name and note, since one puzzle may be among the player's floors with several.
  pub readonly name: Text = "",
  pub readonly note: Text = "",
  // The moves in each level as they were when it was left, by its id.
  left: Map<Text, List<Size>> = Map(),
}

pub Bookmark is Json

pub fn Bookmark.new() -> Bookmark { Bookmark {} }

// It's empty for a level that hasn't been played.
pub fn Bookmark.moves_in(self, level: Str) -> List<Size> {
  if level == @level { @moves } else { @left.get(level) else [] }
}

// Makes the play's level the open one. Its moves are saved only in place of those that the tab has
// `seen`, so this returns false if another tab has changed them since.
pub fn Bookmark.record(edit self, play: Play, seen: [Size]) -> Bool {
  spec earlier = old @moves_in(play.level.id())
  claim @level == play.level.id() and result == (earlier == seen)
  claim @moves_in(play.level.id()) == if result { play.moves } else { earlier }

  // Playing one level never costs the moves that were made in another.
  claim every other: Text {
    other == play.level.id() or @moves_in(other) == old @moves_in(other)
  }

  found = @moves_in(play.level.id())
  is_seen = found == seen

  // A level that was only looked at takes no room.
  if @level != play.level.id() and @moves != (@left.get(@level) else []) { @left[@level] = @moves }
  @level = play.level.id()
  @name = play.level.name
  @note = play.level.note
  @moves = if is_seen { play.moves } else { found }
  is_seen
}
