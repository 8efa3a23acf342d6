// What the motoring press says about each car.
import ./rules/parts { Body, Engine }

pub table review(body: Body, engine: Engine) -> Str {
  :limousine | :v12       => "So quiet that you can hear the ice settle in the back."
  :limousine | :diesel    => "Arrived at the premiere two days late, and plowed the red carpet."
  :limousine | :rocket    => "The ambassador was early for once. We are still looking for him."
  :limousine | :battery   => "The battery can run either the wheels or the minibar."
  :limousine | :clockwork => "The chauffeur gets out to wind it at every traffic light."
  :tractor   | :v12       => "Harvests a field in nine seconds, and part of the next one."
  :tractor   | :diesel    => "Will outlive you, your children, and the farm."
  :tractor   | :rocket    => "Sows, reaps and toasts the wheat in one pass."
  :tractor   | :battery   => "The sheep never hear it coming."
  :tractor   | :clockwork => "One furrow per winding. Organic, in its way."
  :racer     | :v12       => "Came fourth, but by far the most comfortably."
  :racer     | :diesel    => "Still on its first lap. The crowd has gone home."
  :racer     | :rocket    => "Unbeatable on the straight. Corners are a matter of opinion."
  :racer     | :battery   => "Plays a little tune whenever it overtakes."
  :racer     | :clockwork => "The pit crew is one man with a very strong wrist."
  :van       | :v12       => "No child has ever caught it."
  :van       | :diesel    => "Every flavor tastes faintly of field."
  :van       | :rocket    => "Now serves baked Alaska, and nothing else."
  :van       | :battery   => "Silent, but for the same eight bars all summer."
  :van       | :clockwork => "The jingle slows down sadly on hills."
  :bubble    | :v12       => "More of an engine with a seat under it."
  :bubble    | :diesel    => "The engine stays still, and the car shakes."
  :bubble    | :rocket    => "Technically, a satellite."
  :bubble    | :battery   => "Parks anywhere. Often mistaken for a cake."
  :bubble    | :clockwork => "Forty miles to the twist, and it fits in a hatbox."
}
