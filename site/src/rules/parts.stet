// The kinds of body and engine, and the cars that can be made of them.

pub table Body | letter: Char | label: Str {
  limousine    | 'L'          | "limousine"
  tractor      | 'T'          | "tractor"
  racer        | 'R'          | "racer"
  van          | 'V'          | "ice-cream van"
  bubble       | 'B'          | "bubble car"
}

// An engine has the letter of the body that it was designed for.
pub table Engine | letter: Char | label: Str        | adjective: Str {
  v12            | 'L'          | "V12"             | "V12"
  diesel         | 'T'          | "tractor engine"  | "tractor-engined"
  rocket         | 'R'          | "rocket"          | "rocket-powered"
  battery        | 'V'          | "battery"         | "electric"
  clockwork      | 'B'          | "clockwork motor" | "clockwork"
}

pub table usual_engine(body: Body) -> Engine {
  :limousine => :v12
  :tractor   => :diesel
  :racer     => :rocket
  :van       => :battery
  :bubble    => :clockwork
}

// Any body can be bolted to any engine, whether or not they belong together.
pub data Model { body: Body, engine: Engine }

pub fn usual_model(body: Body) -> Model { Model { body, engine: usual_engine(body) } }

pub fn Model.name(self) -> Text {
  if self == usual_model(:tractor) { return "diesel tractor" }
  "{@engine.adjective} {@body.label}"
}

// What a carrier can hold.
pub type Load = body(Body) | engine(Engine) | car(Model)

pub fn Load.name(self) -> Text {
  match self {
    :body(body) => "{body.label} body"
    :engine(engine) => engine.label
    :car(model) => model.name()
  }
}

expect Model { body: :limousine, engine: :diesel }.name() == "tractor-engined limousine"
expect usual_model(:tractor).name() == "diesel tractor"
expect Body.all.all(body => usual_engine(body).letter == body.letter)
