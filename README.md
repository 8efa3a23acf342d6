# Body Meets Engine

A puzzle of crossing conveyors. Car bodies hang from rails, engines ride on belts, and any body that
stops above an engine is bolted to it. Build every ordered car in few moves, without making a
tractor-engined limousine.

There are eighteen levels, a daily puzzle, and a showroom for all 25 cars, misfits included.
Progress is saved in the browser.

To advance a loop, press its button, click it, or press its letter. Pointing at it first shows which
loops would move and what would be bolted. Z undoes, Y redoes, R restarts and H gives a hint.

    stet run --watch    # serves it at http://127.0.0.1:8080
    stet test           # runs the tests, some of them in Chromium
    stet prove          # proves the claims
    stet release        # writes the site to site/dist

It's written in Stet, whose pages are experimental.

## The rules

- Parts keep their order around each loop.
- A body that stops above an engine is bolted to it, and each body joins exactly one engine.
- A move advances every loop that's connected through joined cars, until those cars reach an exit.
- If a move would pull a car apart, nothing moves and the car is highlighted.

Where [the brief](SPEC.md) is silent, the game goes like this.

- Loops only go forward, so a misfit or a stuck car stays that way until it's undone.
- Every body is on order, but an engine may be spare. A level is won when every body has left with
  the engine that was ordered for it.
- Parts that meet on an exit are bolted, and leave at once.
- Par is the fewest moves possible, and earns three stars. Half as many again earns two.
- A refused move, an undone move and a hint all cost nothing, and no level is locked.
- The daily level goes by the player's own date. Sound is off until it's switched on.

## What's proved

These hold for any floor plan and any run of moves. They're about calls that return: it isn't proved
that the code never panics.

- Each part stays the same number of stops ahead of every other on its loop.
- No body gets two engines, no engine gets two bodies, and no move unbolts a car.
- Parts are bolted only where they meet, and a loose body is never left above a loose engine.
- A move advances the chosen loop, and just those that cars connect it to, by exactly one stop.
- No car is pulled apart. A move is refused exactly when it would carry a car whose loops go
  different ways, and then nothing changes. The cars that are blamed are exactly those.
- A car leaves when it reaches an exit, and nowhere else.
- The orders are filled exactly when every body has left in a car that's wanted. Looking up which
  engine an order wants is only tested.
- Recording a result never loses a best score or makes one worse. Saving it is only tested.

## What's only tested

- The solver, and so par, the hints and the daily level. It's compared with a plain search on small
  factories, and with a separately found solution to each of the eighteen levels.
- Turning a level's sketch into a floor plan, and telling ahead of time that a car is stuck.
- Everything on the page: the drawing and the highlight, animation, undo, stars, keys, the showroom
  and saved progress. One test plays the whole campaign through the buttons.
- Which sounds go with which move. No test listens to them.

## The code

In site/src, rules/ has the game with no vars or views, and rules/factory.stet is the place to start.
art/ works out the drawing and the tunes, views/ has the SVG and HTML, and shift.stet holds the level
that's being played.

It uses Stet's look, icons, dialog, toasts, shortcuts and extra/undo. Three parts that might have
fitted were left:

- extra/zoomable, since the whole floor always fits the window, and a tap on it is a move.
- tooltips, since a part needs only its name, which SVG's own `<title>` gives.
- tabs, since the three chapters are easier to browse as one list.
