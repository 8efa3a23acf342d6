// What a play earns: a score if it's won, and a place in the showroom for each new kind of car.
import widgets/toasts
import ./rules/play { Play }
import ./saved

pub fn give_for(play: Play) {
  if play.win() is some(win) { saved.record_score(win) }

  // It would be too easy to fill the showroom from the Workshop.
  if play.level.is_homemade() { return }
  for model in saved.collection.missing_from(play.factory) {
    saved.collect(model)
    toasts.show("New in the showroom: {model.name()}", duration: 3s)
  }
}
