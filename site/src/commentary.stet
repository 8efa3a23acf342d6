// The sentence under the factory, which says what matters most just now.
import ./rules/advice { Advice }
import ./rules/factory { Factory, lines_of }
import ./rules/forecast { Joining }
import ./rules/level { Level }
import ./rules/plan { line_name }

pub type Tone = calm | helpful | good | bad

pub data Remark { tone: Tone, text: Text }

pub const seeking_remark = Remark { tone: :calm, text: "Looking for the best finish…" }

// `refused` is the loop whose move has just been refused.
pub fn remark(level: Level, factory: Factory, refused: Size?) -> Remark {
  if refused is some(line) and factory.torn_by(line).first() is some(car) {
    name = factory.model_of(car).name()
    return Remark { tone: :bad, text: "Nothing moved: that would pull the {name} apart." }
  }

  match level.orders.mishap(factory) {
    some(:misfit(car)) => Remark {
      tone: :bad,
      text: "Nobody ordered {with_article(factory.model_of(car).name())}!",
    }
    some(:stranded(car)) => {
      name = factory.model_of(car).name()
      Remark { tone: :bad, text: "The {name} is stuck: its loops part before an exit." }
    }
    none if level.orders.are_filled(factory) => Remark {
      tone: :good,
      text: "Every order is filled.",
    }
    none => progress_remark(factory)
  }
}

pub fn hint_remark(advice: Advice, moves_made: Size) -> Remark {
  match advice {
    :advance(line, moves_left) => Remark {
      tone: :helpful,
      text: "Advance {line_name(line)}. The best finish from here is {(moves_made + moves_left).with_noun("move", "moves")} in all.",
    }
    :back_up(moves) => Remark {
      tone: :bad,
      text: "The orders can't be filled from here. Undo {moves.with_noun("move", "moves")}.",
    }
  }
}

// A move's preview, for a screen reader.
pub fn preview_in_words(joinings: [Joining]) -> Text {
  if joinings.is_empty() { return "Would bolt no car." }
  joinings
    .map(
      it => "Would bolt {with_article(it.model.name())}: {if it.is_sound { "good" } else { "bad" }}."
    )
    .join(" ")
}

fn progress_remark(factory: Factory) -> Remark {
  on_the_line = factory.cars.filter(car => not car.has_left)
  match on_the_line[..] {
    [] => Remark { tone: :calm, text: "Advance a loop to move everything on it by one stop." }
    [car] => {
      (rail, belt) = lines_of(factory.plan, car)
      pair = "{line_name(min(rail, belt))} and {line_name(max(rail, belt))}"
      Remark {
        tone: :good,
        text: "The {factory.model_of(car).name()} couples {pair} until it leaves.",
      }
    }
    else => Remark {
      tone: :good,
      text: "{on_the_line.size} cars couple their loops until they leave.",
    }
  }
}

fn with_article(name: Str) -> Text {
  if name.starts_with("e") { "an {name}" } else { "a {name}" }
}

expect with_article("electric racer") == "an electric racer"
expect with_article("V12 racer") == "a V12 racer"
