// Where the player has got to in each level.
import json { Json }
import ./play { Play }

pub type Bookmark {
  // The id of the level that was last open, and the moves that had been made in it.
  pub readonly level: Text = "",
  moves: List<Size> = [],
  // That level's name and note, since one puzzle may be among the player's floors with several.
  pub readonly name: Text = "",
  pub readonly note: Text = "",
  // The moves in each level as they were when it was left, by its id.
  left: Map<Text, List<Size>> = Map(),
}

pub Bookmark is Json

pub fn Bookmark.new() -> Bookmark { Bookmark {} }

// It's empty for a level that hasn't been played.
pub fn Bookmark.moves_in(self, level: Str) -> List<Size> {
  if level == @level { @moves } else { @left.get(level) else [] }
}

pub fn Bookmark.record(edit self, play: Play) {
  claim @level == play.level.id() and @moves_in(play.level.id()) == play.moves

  // Playing one level never costs the moves that were made in another.
  claim every other: Text {
    other == play.level.id() or @moves_in(other) == old @moves_in(other)
  }

  // A level that was only looked at takes no room.
  if @level != play.level.id() and @moves != (@left.get(@level) else []) { @left[@level] = @moves }
  @level = play.level.id()
  @name = play.level.name
  @note = play.level.note
  @moves = play.moves
}
