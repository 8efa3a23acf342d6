# Body Meets Engine

Body Meets Engine is a puzzle game that runs in a web browser. Car bodies hang from rails, engines
ride on belts, and any body that stops above an engine is bolted to it. You advance the loops one
stop at a time, to build every ordered car in few moves without making a tractor-engined limousine.

It has eighteen levels, a daily puzzle, a Workshop for making your own floors, and a showroom for all
25 cars, misfits included. Your progress is saved in the browser.

## Start it and play

The game is written in Stet, whose pages are experimental. Run this in the project's folder, and open
http://127.0.0.1:8080.

    stet run --watch

The first level, First Date, orders one V12 limousine. Rail A carries the body, and belt B carries
the engine. You can win it with five keys.

| Press | What happens |
|-|-|
| A, A | The body moves two stops, and hangs over the yellow stretch that the loops share. |
| B | The V12 stops under it and is bolted on. The page says "The V12 limousine couples A and B until it leaves." |
| A, A | Both loops now move together, and the car leaves by the exit. The page says "Flawless shift!" |

Five moves is this level's *par*, the fewest possible, and earns three stars.

You can also advance a loop by clicking it or its button. Pointing at it first, or tabbing to its
button, shows what the move would do. Z undoes, Y redoes, R restarts and H gives a hint. "Floor in
words" lists every stop, for playing without the pictures.

## Make and share a floor

1. Press Workshop, then "Copy a level", and choose First Date. The Workshop says "Par 5".
2. Press "Reverse B". It checks the floor again, and says "Par 9".
3. Type a name, and press Share. That copies a link which holds the whole floor, for anyone who can
   reach the site.
4. Close that box, and press "Save and play". The floor is now in Levels, under My Floors.

To change the plan itself, pick a tool and then a square, or two opposite corners for a loop. On the
plan the arrow keys move, Enter uses the tool and Delete erases. Z undoes and Y redoes there too.

## What's proved and what's only tested

The proofs are about functions in site/src/rules. They don't show that the code never panics, or that
a search ends. **The page itself is only tested:** that it calls those functions, stores their answers
and draws them, and all of its keys, layout and animation.

| Subject | Proved | Only tested |
|-|-|-|
| Moves | Parts keep their order, and are bolted exactly where they meet, one engine to a body. A move advances just the connected loops by one stop, and is refused exactly when it would pull a car apart. A car leaves at an exit, and nowhere else. | Turning a level as it's written into a floor plan. |
| Winning | A level is won exactly when every body has left with its ordered engine. Stars follow par, and a best score never gets worse. The showroom is offered just the new cars that have left. | The par that's written in each of the eighteen levels. |
| Guidance | Previews, highlights, mistakes and the floor in words match the floor. On a level that can be finished, a hint begins a shortest finish, or says just how far to undo. | Their wording, and that a late hint is never shown. |
| Undo and saving | Undo takes back just the last move. Saving a level's moves changes no other's, and is refused if the saved ones aren't those that the tab says it has seen. | Redo, undoing a restart, and catching up with other tabs. |
| Daily levels | Each has a true par, and differs from the campaign's. The days on offer are the given one and the six before. | Finding the player's date, and that a date keeps its puzzle. |
| Making a floor | A floor is accepted exactly when it keeps the rules. Removing a loop removes only its own parts and exits. | The other edits, and the measuring: a loop's squares, counts of parts and characters, line ends, and room in a link. |
| Drafts | A field holds what was typed, with a refusal exactly when a rule is broken. An accepted note is kept as written, unless it's only spaces. No edit or Undo within a draft changes which floor it would replace. | That a refusal stops saving, which step Undo picks, and that Replace overwrites that floor. |
| Verdicts | A playable floor's par is the fewest moves, whatever its note. "Can't be finished" and "no body" are true whenever they're said. | That the solved puzzle is the one that was drawn, when a floor is too tangled, and that a late verdict is never shown. |
| Links and My Floors | A link's code has at most 398 characters, and reads back as exactly its floor. Floors share moves and scores exactly when they're one puzzle, and never with the game's own levels. No saved floor is lost but one that's replaced or deleted. | That old links still open, finding a link's puzzle in My Floors, and which floor is open. |

These are checked as the game runs, and not proved.

- No square has two rail stops or two belt stops, no stop has two parts, and each part is on the right
  kind of loop. Many of the proofs rely on that.
- A good deal turns up for the daily level within a thousand tries.
- A move that's made again for Undo, Redo or a hint isn't refused.

Tests compare the game with a plain version that shares no code with the rules, and compare drafts
and tabs with plain models. They pin links, the levels and every daily puzzle of 2027. No real phone,
screen reader or browser other than Chromium has been tried, and no test listens to the sounds.

## The rules

These fill in [the brief](SPEC.md), and say what the program has to do.

### Rules that must always hold

- Parts keep their order around each loop.
- A body that stops above an engine is bolted to it, and each body joins exactly one engine.
- A move advances every loop that's connected through joined cars, until those cars reach an exit.
- If a move would pull a car apart, nothing moves and the car is highlighted.
- The preview marks exactly the cars that the move would bolt, and calls one good exactly when it's
  wanted and can reach an exit.
- The floor in words always agrees with the floor that's being played.
- No puzzle changes, and no saved move or score is lost.
- A move never overwrites saved moves that its tab hasn't shown.
- No floor, name or link changes another puzzle's moves or score, and no note changes any par, moves
  or score.
- Every floor that can be played can be finished at its par and in no fewer moves, wherever it came
  from. "Can't be finished" is said only when it's true.
- A link gives back exactly the floor that was shared, with exactly its maker's note. Links made
  today must always work.
- Within one draft, Undo and Redo never change which floor Replace overwrites.
- Editing one part of a floor never wipes what's typed in another.

### Winning and scores

- Loops only go forward, so a misfit or a stuck car stays that way until it's undone. Parts that meet
  on an exit are bolted, and leave at once.
- A level is won when every body has left with the engine that was ordered for it. An engine may be
  spare.
- Par is the fewest moves possible, and earns three stars. Half as many again earns two. A refused
  move, an undone move and a hint all cost nothing, and no level is locked.
- The total of stars counts only the campaign's 54. A floor from the Workshop plays as any level
  does, but its cars don't go to the showroom.
- The daily level goes by the player's own date. Levels offers today and the six days before as Rush
  Orders, newest first. An older day that's open stays open.

### Saved progress

- Each level keeps one set of moves and a best score. An unfinished level goes on from where it was
  left. Saved scores are trusted, and a warning says when storage is too full to save one.
- Redo, and undoing a restart, last until the page is reloaded or the level is left.
- A floor's moves and score belong to its *puzzle*: its loops with their letters, its parts and exits
  on their squares, and the orders for the kinds of body that it has. So a changed puzzle starts
  afresh, and changing it back brings them back. Renaming or deleting a floor keeps them, and they're
  never shared with a campaign or daily level.

### Making a floor

- A floor is made on a plan of 7 columns by 5 rows, from nothing or from a copy of any level. No key
  moves the level behind the Workshop.
- It has up to four loops, lettered in the order they're made. Each is a rail or a belt, round a
  rectangle of at least 2 by 2 squares, and runs clockwise until it's reversed. Two rails never share
  a square, nor do two belts.
- Up to six bodies go on rails, and eight engines on belts. A part that's put on another of its own
  deck takes its place, and no body starts above an engine. An exit goes only where a rail is above a
  belt. Any kind of body can have a special order.
- An edit that would break one of these is refused with its reason, and changes nothing. Removing a
  loop removes its parts and any exit that needed it, and moves the later letters up.
- There's one draft, and it survives a reload. Starting another, or editing a saved floor, takes its
  place without asking. That can be undone and redone, as any edit can. Undo goes back 1,000 steps,
  until a reload.

### Checking a floor

- After each edit the verdict is the par, or that the floor has no body, can't be finished, or is too
  tangled to check. It's never an earlier draft's. Only a floor with a par can be saved, played or
  shared.
- A floor is too tangled if play can reach more than 200,000 positions without a misfit or a stuck
  car, on the way to par or not. That's the same on every device. The limit may rise but never fall,
  or old links would stop working.
- No par is saved. A floor is checked once on each visit, so its tile says "Checking…" for a moment.
  Canceling a check also drops any link that's waiting.
- Checks and a floor's hints run in a worker. If the browser can't load one, they hold the page up.
  The heaviest check takes about 2 seconds and 200 MB on a desktop.

### Names and notes

- A name has 1 to 30 characters, and a note is one line of up to 80. Both can be in any script, and
  are counted as a reader would count them. Both also have to [fit in a link](#links).
- Spaces alone aren't a name. A note of only spaces stays in its field with no refusal, but is saved
  as no note. Any other note keeps its spaces.
- An empty floor has no note, and nor does a copy of a campaign or daily level. A copy of one of My
  Floors keeps its own.
- While a floor is played, its note shows under its name as plain text, or else "Made in the
  Workshop." does. Tiles don't show notes.
- Typing in a field is one step for Undo and Redo, refused or not. It ends at Enter or on leaving the
  field.
- Refused text stays in its field with its reason, through other edits and through closing the
  Workshop. Until it's mended, the draft can't be saved or shared. If it only lacked room in the
  link, it's taken as soon as the other field leaves enough. A reload drops it, and brings back what
  the field had before.

### My Floors

- Saving a floor goes on to play it. It's then in Levels, under My Floors, to play, edit, share or
  delete. One puzzle can be saved under several names or notes.
- An edit can replace its floor or be saved beside it, and Replace then means the new floor. Undoing
  the start of another draft brings back the earlier one, with the floor that it replaces.
- The open floor is the one that Levels marks. Of floors that are alike in puzzle, name and note, a
  reload or a link opens the oldest.
- Deleting the open floor opens the first level. Deleting any other leaves the play alone.

### Links

- Opening a link plays its floor and adds it to My Floors. It gets the same checks as a draft, and
  one that fails says why, adds nothing, and leaves the player where they were.
- If the puzzle is in My Floors already, nothing there changes. It plays with the link's name and
  note until a reload, which opens the saved floor.
- A link has at most 500 characters, so long as the site's own address has at most 94. So a name has
  to fit in 240 bytes, and a name and a note that wouldn't fit in a link together are refused.
  Full-length ones fit in Chinese, Korean, Russian, Arabic or Hindi, for example. They may not in
  some scripts, such as Malayalam, or with many assorted emoji or accents.

### Several tabs

- When another tab changes the open level's moves, this tab catches up, which ends Redo and undoing a
  restart. A move, Undo, Redo or restart that comes before the news isn't made, and the tab catches
  up instead. Play on other levels changes nothing in it.
- All tabs share the draft, and an edit in one ends Undo in the others. Refused text shows only in
  its own tab, where it stays through another tab's edits until that tab starts another draft.
- Deleting a floor closes it in every tab where it's open.

### Screens, screen readers and sound

- No part at rest covers a loop's letter, and the drawing alone shows which loop a letter names.
- "Floor in words" lists each loop's stops in the direction of travel, with numbers that never
  change. Each says what's on it, which stop it's above or below, and whether it's an exit or a dead
  end. A car is in both of its loops' lists until it leaves. The keys still play, and whether the
  lists show isn't saved.
- A loop's button tells a screen reader which cars its move would bolt, each as good or bad.
- Below 800 pixels a special order is marked by more than color, and one tap shows every order's name
  and state. The floor gets no smaller for it, and the loops' buttons stay in reach. At 360 by 740
  they do so with the whole of the longest note showing.
- On a phone that's turned sideways, any floor can be scrolled wholly into clear view, and so can the
  Workshop's plan. In a window under 544 pixels high, the loops' buttons scroll with the page.
- Sound is off until it's switched on.

## Known limits

- A long note can touch a tall floor's rail, as in a window of 1152 by 864.
- On a phone, the unfolded order names can cover the top of the result card.
- If two tabs save within a few milliseconds of each other, the browser may keep only one's move.

## The code

    stet test       # runs the tests, some of them in Chromium
    stet prove      # proves the claims
    stet release    # writes the site to site/dist

The code is in site/src, and rules/factory.stet is the place to start.

| Where | What it has |
|-|-|
| rules/ | The game, with no vars or views. The longer proofs are in rules/proofs/. |
| rules/blueprint, design, edits, worksheet | A floor's shape, its rules, the changes to its plan, and one step of a draft with what's typed in it. |
| rules/verdict, link, shelf | A floor's check, its link's format, and My Floors. |
| shift, rewards, saved | The level that's being played, what a play earns, and what the browser stores. |
| bench, draft, floors | The Workshop's tools, its draft, and opening a saved floor or a link. |
| calendar, checks, background | The daily levels and the verdicts, which are worked out in a worker. |
| art/, views/ | The drawing's geometry and the tunes, and the SVG and HTML. |

Three things identify what's being played. A *level id* names a puzzle, and is what moves and scores
are saved under. A *floor id* names one of My Floors, and lasts through its edits. A *briefing* is a
level id with the name and the line that the player sees, by which a reload finds its floor.

Most tests are beside the file that they test. The page's tests of small windows are in phone.tests,
of several tabs in tabs.tests, and of names and notes in typing.tests. The plain version of the game
is rules/plain.tests, and files whose names end in helpers.tests hold only helpers.

It uses Stet's look, icons, dialog, toasts and shortcuts, and extra/undo in the Workshop. These parts
might have fitted, and were left:

- extra/undo for a level's moves, since it keeps a whole copy of the play for each step. So it has to
  forget old steps, which a hint may ask to undo, or else take memory by the square of the moves.
- extra/zoomable, since the whole floor always fits the window, and a tap on it is a move.
- tooltips, since a part needs only its name, which SVG's own `<title>` gives.
- menus' Popover, since the orders' names on a phone and the floor in words both have to stay open
  while the game is played.
- tabs, since the chapters are easier to browse as one list.
- menus' Menu for choosing a level to copy, since the tiles show each floor.
- list_keys, since it moves along one line and the Workshop's plan has rows and columns.
