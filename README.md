# Body Meets Engine

A puzzle of crossing conveyors. Car bodies hang from rails, engines ride on belts, and any body that
stops above an engine is bolted to it. Build every ordered car in few moves, without making a
tractor-engined limousine.

There are eighteen levels, a daily puzzle that's on offer for a week, a Workshop for making and sharing
floors, and a showroom for all 25 cars, misfits included. Progress is saved in the browser, and an
unfinished level goes on from where it was left.

To advance a loop, press its button, click it, or press its letter. Pointing at it first, or tabbing
to its button, shows which loops would move and what would be bolted. Z undoes, Y redoes, R restarts
and H gives a hint. "Floor in words" lists every stop, for playing without the pictures.

In the Workshop, pick a tool and then a square, or two opposite corners for a loop. On the plan the
arrow keys move, Enter uses the tool and Delete erases. Z undoes and Y redoes there too.

    stet run --watch    # serves it at http://127.0.0.1:8080
    stet test           # runs the tests, some of them in Chromium
    stet prove          # proves the claims
    stet release        # writes the site to site/dist

It's written in Stet, whose pages are experimental.

## The rules

These fill in [the brief](SPEC.md), and say what the program has to do.

### Rules that must always hold

- Parts keep their order around each loop.
- A body that stops above an engine is bolted to it, and each body joins exactly one engine.
- A move advances every loop that's connected through joined cars, until those cars reach an exit.
- If a move would pull a car apart, nothing moves and the car is highlighted.
- The preview marks exactly the cars that the move would bolt, and calls one good exactly when it's
  wanted and can reach an exit.
- The floor in words always agrees with the floor that's being played.
- No puzzle changes, and no saved move or score is lost.
- A move never overwrites saved moves that its tab hasn't shown.
- No floor, name or link changes another puzzle's moves or score, and no note changes any par, moves
  or score.
- Every floor that can be played can be finished at its par and in no fewer moves, wherever it came
  from. "Can't be finished" is said only when it's true.
- A link gives back exactly the floor that was shared, with exactly its maker's note. Links made
  today must always work.
- Within one draft, Undo and Redo never change which floor Replace overwrites.
- Editing one part of a floor never wipes what's typed in another.

### Winning and scores

- Loops only go forward, so a misfit or a stuck car stays that way until it's undone. Parts that meet
  on an exit are bolted, and leave at once.
- A level is won when every body has left with the engine that was ordered for it. An engine may be
  spare.
- Par is the fewest moves possible, and earns three stars. Half as many again earns two. A refused
  move, an undone move and a hint all cost nothing, and no level is locked.
- The total of stars counts only the campaign's 54. A floor from the Workshop plays as any level
  does, but its cars don't go to the showroom.
- The daily level goes by the player's own date. Levels offers today and the six days before as Rush
  Orders, newest first. An older day that's open stays open.

### Saved progress

- Each level keeps one set of moves and a best score. Saved scores are trusted, and a warning says
  when storage is too full to save one.
- Redo, and undoing a restart, last until the page is reloaded or the level is left.
- A floor's moves and score belong to its *puzzle*: its loops with their letters, its parts and exits
  on their squares, and the orders for the kinds of body that it has. So a changed puzzle starts
  afresh, and changing it back brings them back. Renaming or deleting a floor keeps them, and they're
  never shared with a campaign or daily level.

### Making a floor

- A floor is made on a plan of 7 columns by 5 rows, from nothing or from a copy of any level. No key
  moves the level behind the Workshop.
- It has up to four loops, lettered in the order they're made. Each is a rail or a belt, round a
  rectangle of at least 2 by 2 squares, and runs clockwise until it's reversed. Two rails never share
  a square, nor do two belts.
- Up to six bodies go on rails, and eight engines on belts. A part that's put on another of its own
  deck takes its place, and no body starts above an engine. An exit goes only where a rail is above a
  belt. Any kind of body can have a special order.
- An edit that would break one of these is refused with its reason, and changes nothing. Removing a
  loop removes its parts and any exit that needed it, and moves the later letters up.
- There's one draft, and it survives a reload. Starting another, or editing a saved floor, takes its
  place without asking. Undo takes that back as it does any edit, for 1,000 steps or until a reload.

### Checking a floor

- After each edit the verdict is the par, or that the floor has no body, can't be finished, or is too
  tangled to check. It's never an earlier draft's. Only a floor with a par can be saved, played or
  shared.
- A floor is too tangled if play can reach more than 200,000 positions without a misfit or a stuck
  car. That's the same on every device. The limit may rise but never fall, or old links would stop
  working.
- No par is saved. A floor is checked once on each visit, so its tile says "Checking…" for a moment.
  Canceling a check also drops any link that's waiting.
- Checks and a floor's hints run in a worker. If the browser can't load one, they hold the page up.
  The heaviest check takes about 2 seconds and 200 MB on a desktop.

### Names and notes

- A name has 1 to 30 characters, and a note is one line of up to 80. Both can be in any script, and
  are counted as a reader would count them. Both also have to [fit in a link](#links).
- Spaces alone aren't a name. A note of only spaces stays in its field with no refusal, but is saved
  as no note. Any other note keeps its spaces.
- An empty floor has no note, and nor does a copy of a campaign or daily level. A copy of one of My
  Floors keeps its own.
- While a floor is played, its note shows under its name as plain text, or else "Made in the
  Workshop." does. Tiles don't show notes.
- Typing in a field is one step for Undo and Redo, refused or not. It ends at Enter or on leaving the
  field.
- Refused text stays in its field with its reason, through other edits and through closing the
  Workshop. Until it's mended, the draft can't be saved or shared. If it only lacked room in the
  link, it's taken as soon as the other field leaves enough. A reload drops it, and brings back what
  the field had before.

### My Floors

- Saving a floor goes on to play it. It's then in Levels, under My Floors, to play, edit, share or
  delete. One puzzle can be saved under several names or notes.
- An edit can replace its floor or be saved beside it, and Replace then means the new floor. Undoing
  the start of another draft brings back the earlier one, with the floor that it replaces.
- The open floor is the one that Levels marks. Of floors that are alike in puzzle, name and note, a
  reload or a link opens the oldest.
- Deleting the open floor opens the first level. Deleting any other leaves the play alone.

### Links

- Opening a link plays its floor and adds it to My Floors. It gets the same checks as a draft, and
  one that fails says why, adds nothing, and leaves the player where they were.
- If the puzzle is in My Floors already, nothing there changes. It plays with the link's name and
  note until a reload, which opens the saved floor.
- A link has at most 500 characters, so long as the site's own address has at most 94. So a name has
  to fit in 240 bytes, and a name and a note that wouldn't fit in a link together are refused.
  Full-length ones fit in Chinese, Korean, Russian, Arabic or Hindi, for example. They may not in
  some scripts, such as Malayalam, or with many assorted emoji or accents.

### Several tabs

- When another tab changes the open level's moves, this tab catches up, which ends Redo and undoing a
  restart. A move, Undo, Redo or restart that comes before the news isn't made, and the tab catches
  up instead. Play on other levels changes nothing in it.
- All tabs share the draft, and an edit in one ends Undo in the others. Refused text shows only in
  its own tab, where it stays through another tab's edits until that tab starts another draft.
- Deleting a floor closes it in every tab where it's open.

### Screens, screen readers and sound

- No part at rest covers a loop's letter, and the drawing alone shows which loop a letter names.
- "Floor in words" lists each loop's stops in the direction of travel, with numbers that never
  change. Each says what's on it, which stop it's above or below, and whether it's an exit or a dead
  end. A car is in both of its loops' lists until it leaves. The keys still play, and whether the
  lists show isn't saved.
- A loop's button tells a screen reader which cars its move would bolt, each as good or bad.
- Below 800 pixels a special order is marked by more than color, and one tap shows every order's name
  and state. The floor gets no smaller for it, and the loops' buttons stay in reach. At 360 by 740
  they do so with the whole of the longest note showing.
- On a phone that's turned sideways, any floor can be scrolled wholly into clear view, and so can the
  Workshop's plan. In a window under 544 pixels high, the loops' buttons scroll with the page.
- Sound is off until it's switched on.

## Known limits

- A long note can touch a tall floor's rail, as in a window of 1152 by 864.
- On a phone, the unfolded order names can cover the top of the result card.
- If two tabs save within a few milliseconds of each other, the browser may keep only one's move.

## What's proved

The proofs are about calls that return: it isn't proved that the code never panics, or that a search
ends. They stop at site/src/rules, so that the page calls these functions and draws their answers is
only tested.

These hold for any floor plan and any run of moves, from the opening position on.

- Each part stays the same number of stops ahead of every other on its loop.
- No body gets two engines, no engine gets two bodies, and no move unbolts a car.
- Parts are bolted only where they meet, and a loose body is never left above a loose engine.
- A move advances the chosen loop, and just those that cars connect it to, by exactly one stop.
- No car is pulled apart. A move is refused exactly when it would carry a car whose loops go
  different ways, and then nothing changes. The cars to highlight are exactly those, however many.
- A car leaves when it reaches an exit, and nowhere else.
- The orders are filled exactly when every body has left in a car that's wanted. That's its special
  order if it has one, and otherwise its usual engine.
- The showroom is offered exactly the cars that have left and that it lacks, and adds none twice.

These hold for any level. They rely on its floor being *tidy*: no square has two rail stops or two
belt stops, and no stop has two parts.

- The parts are always where the counted moves have taken them from the level's start.
- However many moves have been made, Undo takes back just the last. It never changes the level.
- A level is won exactly when its orders are filled. The result card and recording a score both
  need a win, so neither can be had with a misfit or an undelivered car.
- Recording a win keeps the lower of its moves and that level's best, and changes no other score.
- Saving a level's moves keeps just the ones that were made, and changes no other level's. It's
  refused, and changes no moves, exactly when the saved ones aren't those that the tab says it has
  seen. That the tab has shown those, and that it catches up, are only tested.
- Three stars take par or fewer, and two take half as many again, rounded up. A level has the stars
  of its best score, or none if it has no score.
- An order is called spoiled exactly when it got the wrong engine. Any other is called stuck exactly
  when its car's loops don't carry it to an exit, and that car then never leaves.
- A mistake is reported exactly when there's a misfit or a stuck car, and it blames such a car.
- The preview has a mark for each car that the move would bolt, whichever loops it's on, and for no
  other. It calls a car good exactly when that car is wanted and can reach an exit. The list that a
  screen reader is told has the same cars, each once and with its own body and engine.
- A loop's list has each of its stops once, in the plan's order. A stop has just the body, engine or
  car that's on it, so a car is on both of its loops until it leaves. It has the stop that's above or
  below it if there is one, and is called an exit exactly when it is one. It's called a dead end
  exactly when it's above or below another, and the two loops don't lead from there to an exit.
- The solver's moves fill the orders, and no fewer do. If it finds none, there are none.
- A hint's move begins a shortest finish, of the length that it gives. If it says to undo, there's no
  finish from here. Undoing that many is then enough, and one fewer isn't, provided that the level
  can be finished at all.
- A daily level can be finished at its par and in no fewer moves. It's named for its date, and it
  differs from every level of the campaign.
- The days on offer are the given day and the six before it, newest first. Finding the player's own
  date is only tested.

These hold for any floor from the Workshop, whether it's a draft, a saved floor or a link.

- A floor is accepted exactly when it keeps the rules on loops, parts, exits, names and notes. The
  measuring is only tested: which squares a loop goes round, how parts and characters are counted,
  what ends a line, and which names and notes fit in a link together.
- A note that's accepted is kept just as it was written, unless it's only spaces. Writing one changes
  nothing else of the floor, and no other edit changes the note.
- A field holds just what was typed in it, refused or not. Typing in the other field doesn't change
  that, and nor does an edit of the plan. There's a refusal exactly when the two fields break the
  rules on names and notes. Text that shows none is the floor's own, unless it's only spaces. That a
  refusal stops saving and sharing, and outlasts closing the Workshop, is only tested.
- No edit, and no move to another step of the same draft, changes which floor the draft would
  replace. A move to a step of another draft brings that step's floor. Which step Undo or Redo
  picks, and that Replace then overwrites that floor, are only tested.
- A floor is played with the note that it's opened with, or "Made in the Workshop." for none. Picking
  that note, from the link or the saved floor, is only tested.
- Removing a loop removes its own parts and the exits on it, and nothing else.
- Only a floor with a par can be played, and it can be finished at that par and in no fewer moves.
  "Can't be finished" is true whenever it's said, and "no body" is said exactly when there's none.
  That the puzzle which is solved and played has the Workshop's loops, parts, exits and special orders
  is only tested, and so is when a floor is too tangled.
- The part of a link that holds the floor has at most 398 characters, and reads back as exactly the
  floor, name and note that it was made from.
- Two floors share their moves and best score exactly when they're the same puzzle, whatever their
  names and notes, and none shares them with a campaign or daily level. No note changes a par.
- Saving a floor loses none but the one that it replaces, and deleting one loses no other. That My
  Floors lists all that are kept, and which one is open, are only tested.
- A link changes no saved floor, and adds its own unless that puzzle is found in My Floors. Finding it
  there is only tested.

## What's checked at run time

- That the floor is tidy, whenever a level is made and on every call of the solver.
- That each part's seat is on a loop of the right deck, whenever a floor plan is made.
- That a good deal turns up for the daily level, within a thousand tries.
- That no move is refused when Undo, Redo or a hint makes it again.

## What's only tested

- The par that's written in each of the eighteen levels. It's compared with the solver, with a known
  solution, and with a plain version of the game that shares no code with the rules. Moves, wins,
  previews, the loops' lists, hints and daily pars are compared with that version too.
- That a name or a date always gets the same puzzle, which saved moves and scores rely on. The
  eighteen levels, every day of 2027 and three far dates are pinned.
- That old links still work. A link with a note, one without and one puzzle's id are pinned, and those
  links are refused if they're cut short or mistyped at any place.
- That the limit on positions admits every level. Each campaign level is checked, and the most
  positions that any deal of a daily floor could have is worked out, and is under it.
- The Workshop's other edits, and its Undo. Verdicts, moves and hints on random floors are compared
  with the plain version. Typing, Undo, Redo and saving are compared with a plain model of drafts.
- That a verdict or a hint is never shown for an earlier draft or position. The tests' workers are
  simulated, so that the page keeps answering was measured by hand, in Chromium.
- Redo, and undoing a restart. They're compared with a history that keeps a copy of every step.
- Catching up with other tabs. Three that play at once are compared with a plain model.
- Turning a level's sketch into a floor plan, and the colored squares.
- The wording of the floor in words and of a button's preview. The tests read the page's markup, and
  no real screen reader has been tried.
- Where the letters go. On each of the eighteen floors, which the daily levels borrow from, and on
  random and crowded floors from the Workshop, every kind of part is tried at every stop.
- The phone's layout, at 360 by 740 for every level of the campaign, for the Workshop and for the
  longest notes. That a floor can be seen whole is tried in windows down to 320 pixels high.
- Everything on the page: the drawing, animation, undo, keys, the showroom and saved progress. One
  test plays the whole campaign through the buttons. A best score that's read back is taken on trust.
- Drawing the highlight, with one jammed car and with two.
- Which sounds go with which move. No test listens to them.

## The code

In site/src, rules/ has the game with no vars or views, and rules/factory.stet is the place to start.
Its longer proofs are in rules/proofs/, and the plain version is rules/plain.tests. art/ works out
the drawing and the tunes, views/ has the SVG and HTML, and shift.stet holds the level that's being
played. calendar.stet has the player's date, and deals the week's levels in a worker.

For the Workshop, rules/blueprint.stet has a floor's shape, rules/design.stet its rules,
rules/verdict.stet its check and rules/link.stet the links' format, in which rules/shorthand.stet packs
a name and a note. rules/worksheet.stet has one step of a draft, with what's typed in its fields.
draft.stet and bench.stet hold the draft and the tools, and floors.stet opens saved floors and links.

It uses Stet's look, icons, dialog, toasts and shortcuts, and extra/undo in the Workshop. These parts
might have fitted, and were left:

- extra/undo for a level's moves, since it keeps a whole copy of the play for each step. So it has to
  forget old steps, which a hint may ask to undo, or else take memory by the square of the moves.
- extra/zoomable, since the whole floor always fits the window, and a tap on it is a move.
- tooltips, since a part needs only its name, which SVG's own `<title>` gives.
- menus' Popover, since the orders' names on a phone and the floor in words both have to stay open
  while the game is played.
- tabs, since the chapters are easier to browse as one list.
- menus' Menu for choosing a level to copy, since the tiles show each floor.
- list_keys, since it moves along one line and the Workshop's plan has rows and columns.
