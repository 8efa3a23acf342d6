// What the browser remembers between visits.
import storage
import ./rules/bookmark { Bookmark }
import ./rules/collection { Collection }
import ./rules/parts { Model }
import ./rules/play { Play, Win }
import ./rules/scores { Scores }

live scores_slot = storage.slot("body-meets-engine.scores", Scores())
live bookmark_slot = storage.slot("body-meets-engine.bookmark", Bookmark())
live collection_slot = storage.slot("body-meets-engine.showroom", Collection {})

pub live collection = @collection_slot.value
pub live scores = @scores_slot.value
pub live bookmark = @bookmark_slot.value

pub fn record_score(win: Win) { @scores_slot.change(it => it.record(win)) }

pub fn collect(model: Model) { @collection_slot.change(it => it.add(model)) }

pub fn record_moves(play: Play) { @bookmark_slot.change(it => it.record(play)) }
