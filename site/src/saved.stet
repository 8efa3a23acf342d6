// What the browser remembers between visits.
import json { Json }
import storage
import ./rules/collection { Collection }
import ./rules/parts { Model }
import ./rules/play { Win }
import ./rules/scores { Scores }

// The level that was open, and the moves that had been made in it.
pub data Bookmark { level: Text = "", moves: List<Size> = [] }
Bookmark is Json

live scores_slot = storage.slot("body-meets-engine.scores", Scores())
live bookmark_slot = storage.slot("body-meets-engine.bookmark", Bookmark {})
live collection_slot = storage.slot("body-meets-engine.showroom", Collection {})

pub live collection = @collection_slot.value
pub live scores = @scores_slot.value
pub live bookmark = @bookmark_slot.value

pub fn record_score(win: Win) { @scores_slot.change(it => it.record(win)) }

pub fn collect(model: Model) { @collection_slot.change(it => it.add(model)) }

pub fn set_bookmark(place: Bookmark) { @bookmark_slot.set(place) }
