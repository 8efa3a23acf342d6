// What the browser remembers between visits.
import page
import storage
import ./rules/bookmark { Bookmark }
import ./rules/collection { Collection }
import ./rules/design { Design }
import ./rules/link { code_of }
import ./rules/parts { Model }
import ./rules/play { Play, Win }
import ./rules/scores { Scores }
import ./rules/shelf { Entry, Shelf }

live scores_slot = storage.slot("body-meets-engine.scores", Scores())
live bookmark_slot = storage.slot("body-meets-engine.bookmark", Bookmark())
live collection_slot = storage.slot("body-meets-engine.showroom", Collection {})
live shelf_slot = storage.slot("body-meets-engine.floors", Shelf {})

pub live collection = @collection_slot.value
pub live scores = @scores_slot.value
pub live bookmark = @bookmark_slot.value
pub live floors = @shelf_slot.value.floors()

// A tab that was out of sight may have missed the news of another's moves.
task read_moves_on_return {
  loop {
    await Window.wait_for(["visibilitychange"])
    @bookmark_slot.read_again()
  }
}

pub fn record_score(win: Win) { @scores_slot.change(it => it.record(win)) }

pub fn collect(model: Model) { @collection_slot.change(it => it.add(model)) }

pub fn record_moves(play: Play, seen: [Size]) -> Bool {
  @bookmark_slot.change(it => it.record(play, seen))
}

pub fn keep_floor(id: Str, design: Design) {
  entry = Entry { id, code: code_of(design) }
  @shelf_slot.change(it => it.put(entry))
}

pub fn receive_floor(design: Design) {
  id = page.uuid()
  @shelf_slot.change(it => it.receive(id, design))
}

pub fn delete_floor(id: Str) { @shelf_slot.change(it => it.remove(id)) }
