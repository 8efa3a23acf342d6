// Where the player has got to.
import json { Json }
import ./play { Play }

// The level that was last open, and the moves that had been made in it.
pub type Bookmark { pub readonly level: Text = "", moves: List<Size> = [] }

pub Bookmark is Json

pub fn Bookmark.new() -> Bookmark { Bookmark {} }

// It's empty for a level that hasn't been played.
pub fn Bookmark.moves_in(self, level: Str) -> List<Size> {
  if level == @level { @moves } else { [] }
}

pub fn Bookmark.record(edit self, play: Play) {
  claim @level == play.level.name and @moves_in(play.level.name) == play.moves

  // Playing one level never costs the moves that were made in another.
  claim every other: Text {
    other == play.level.name or @moves_in(other) == old @moves_in(other)
  }

  @level = play.level.name
  @moves = play.moves
}
