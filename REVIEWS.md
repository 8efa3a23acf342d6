# Reviews

## 2027-01-09, at 9a9b8e1

I drove the built page in Chromium, by mouse, keys and emulated touch, at sizes from 360 by 740 to
1440 by 900. No real phone, screen reader or other browser was tried.

I opened 112 random floors from links, and compared them with a model of my own. The verdicts all
agreed, and so did the moves, loops' lists, hints and best scores on the 80 that can be finished. I
also tried odd names and notes (byte-order marks, control characters, right-to-left text, runs of
spaces, eight scripts), two tabs on one draft, full storage, a double click on Save, keys behind
dialogs, tangled floors, a move during a hint, 80 saved floors and a play of 3,000 moves.

### Bugs, worst first

A square is (column, row), from (1, 1) at the top left.

1. **On a phone that's turned sideways, a player's floor can never be seen whole.**
   - Input: at 740 by 360, play a copy of First Date with no note, and scroll to the floor.
   - Right: the whole floor can be brought into view, as the campaign's First Date can at that size.
     README.md says "A floor plays as any level does".
   - Seen: the desk stays over the bottom 191 pixels, which leaves 169 for a stage of 272. With the
     stage's top in view, most of the exit, the foot of the belt and the letter B are behind the desk.
     At 667 by 375 it's the same, with 184 left.
2. **A deleted floor stays open if its puzzle is also saved under another name.**
   - Input: save a copy of First Date as "Mine". In the Workshop, rename it "Ours" and press "Save
     beside". In Levels, delete "Ours", and close Levels.
   - Right: First Date opens. README.md says of a deleted floor that "if it was open the first level
     opens".
   - Seen: "Ours" is still open, with its own name and note, and can be played. Levels marks "Mine" as
     the open floor, and a reload turns "Ours" into "Mine". No moves or scores are lost.
3. **On a tall floor, the note is drawn over the loops.** This is only a matter of looks.
   - Input: at 1152 by 864, make a clockwise rail from (1, 1) to (2, 5) and a counterclockwise belt
     from (2, 1) to (3, 5), with a limousine at (1, 1), a V12 at (3, 2) and an exit at (2, 5). Name it
     "The long way round the yard", with the note "Bring the V12 round first, and then wait for the
     limousine to come by the exit." Save and play.
   - Right: the note is clear of the floor, so that both can be read.
   - Seen: the rail runs through "Bring", which is hard to read. A floor of 2 by 5 squares does the
     same at 1180 by 820.

### For the owner to decide

README.md allows each of these, and each could hurt a user.

1. **One key too many can lose a whole note.** Copy Convoy, and type 80 x's in Note. They're taken and
   stored. Type one more: it's refused, and the stored draft goes back to having no note. Then close
   the Workshop, or make any edit such as "Reverse A". The field empties with no warning, and Undo
   doesn't bring it back. The ticket says that a refused edit "changes nothing". Should the draft keep
   the last text that was taken?
2. **A corrected note doesn't last for the friend.** Open a link with the note "old clue", and then
   one to the same puzzle and name with "new clue". That shows, but a reload brings back "old clue",
   and the new one is kept nowhere. Nothing says that the puzzle was already saved, since that's said
   only when the names differ. The ticket asks to leave the saved note alone, but doesn't cover the
   reload. Should a reload keep the link's note?
3. **Editing a saved floor can lose an unsaved draft.** With an unsaved draft, press Edit on a floor
   in Levels. It takes the draft's place without a question, and after a reload Undo can't bring the
   draft back. Should it ask first?
4. **Ordinary text within the limits can be refused,** with "The name and note won't both fit in a
   link." The ticket says 80 characters "in any script". I saw it with plain Malayalam (a name of 20
   characters and a note of 80, cut from "പ്രത്യേകിച്ച് ശ്രദ്ധിക്കുക, ട്രാക്ടറിന്റെ യന്ത്രം ആദ്യം കൊണ്ടുവരരുത്. "
   repeated), and with full-length Japanese that has an emoji every seven characters or so. README.md
   warns only of emoji and accents. Should a link with a note be allowed more than 500 characters?

## 2027-01-09, a second review, at afa7ac6

I drove the released page in Chromium, by mouse, keys and emulated touch, and looked where the review
above didn't. Its findings aren't repeated. No real phone, screen reader or other browser was tried.

These showed nothing wrong:

- 600 random steps in the Workshop, by click, drag and Enter, with Undo and Redo. The draft and the
  refusals agreed with a model of my own.
- About 7,800 random clicks, taps, keys, links and reloads, in two tabs that shared storage. There was
  no panic, and no best score was lost.
- 200 daily levels, whose pars in the browser were those of the native code. Also five time zones, a
  leap day, the year 2126, and a change of date with Levels open.
- Going Back to a cached page after playing on in a newer one, blocked storage, going offline, and
  links with a query, `index.html` or `%3D` in them.
- Japanese input by composition, Ctrl+Z in a field, Caps Lock, a Russian keyboard, a double click on
  each campaign tile, and keys in "Copy a level".
- All 25 of the showroom's cars can be built in the campaign, by my model.

### Bugs, worst first

1. **After "Save beside", one Undo makes Replace overwrite the floor that was meant to be kept.**
   - Input: save a copy of First Date as "Mine" (par 5). In the Workshop, add an exit at (3, 2), for
     par 4, and another at (3, 1), for par 3. Press "Save beside". Open the Workshop again, press Undo
     once, and press "Replace “Mine”". Reload, and open Levels.
   - Right: My Floors has pars 5 and 4, as it does if the second exit is taken away with the Exit tool
     and not by Undo. The player chose to keep the first floor, and has since been working on the second.
     Failing that, the page should show that Replace now means the other floor.
   - Seen: My Floors has pars 4 and 3. The first floor is gone, and after the reload Undo can't bring it
     back. The button reads "Replace “Mine”" for either floor, and asks nothing.
2. **On a phone, the orders' names cover the top of the result card.** This is only a matter of looks.
   - Input: at 360 by 740, open Grand Opening, tap the orders to show their names, and win.
   - Right: the whole card can be read.
   - Seen: the names hide the card's cars and the top half of "Flawless shift!". Its stars and buttons
     are clear.

### For the owner to decide

1. **A tab that was left open can wipe out a longer play.** Open Convoy in one tab, make nine moves of it
   in a second, and close the second. The first still shows 0 moves, even after choosing Convoy again in
   Levels. One move there replaces the nine, with no warning. README.md allows it ("the last to move is
   saved"), but links tend to open new tabs, so old ones will be common. Should a tab catch up when the
   player comes back to it?
2. **Cancelling the check of the last floor also drops a friend's link.** Play a floor "Old", close the
   tab, and open a link to another floor, "New", on a slow connection (I delayed the worker's script by
   3 seconds). The dialog says "Checking Old", which isn't the floor that was asked for. Cancel opens
   First Date. "New" isn't added or mentioned, and its link has gone from the address bar, so it has to
   be followed again. Should Cancel go on to the link?
