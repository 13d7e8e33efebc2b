# Reviews

## 2027-01-09, of c8a3076

Four bugs, all in what the page shows or where a click lands. None is in the rules, and none loses a season. Cells are (column, row), from 0 at the plan's top left.

### What I tried

I played the built page in Chromium, with a mouse, keys and a simulated finger, in windows from 375 by 553 to 1280 by 800.

- About 50 random seasons over the three dungeons, with Undo, Look ahead and aimed moves, against a separate model of the rules. In 5,100 comparisons, the pieces, knots, dashed shoots, open ways, tally, supplies, slider and stars always agreed, and each click saved the move that was meant.
- Double clicks and taps, a held Enter, and keys while a dialog is open or the slider has the focus.
- A second tab that undoes or changes dungeon during an evening or a cutaway. A tab left open on the version before fraying says that it can't save, and doesn't harm the newer seasons.
- Full storage, which warns and plays on, a save that's cut short, and a rollback.
- Aiming five days ahead in an overgrown Keep, which took at most 70 ms.

### Bugs, worst first

1. **On a phone, "Looking at day N" covers the knots on the bottom floor.**
   - Input: at 390 by 800, end nine days in a new Old Gaol and tie (14, 15). Look at day 11, and press Show the sky.
   - Right: the knot shows a 2 that can be read. The ticket asks for that on a phone and in Look ahead, and README.md says that each knot shows its nights.
   - Seen: the label covers the lower half of the number, so that it looks like a "?". At 390 by 664 it hides the knot altogether, with the stems and both beans on that floor. The Root Cellar has it too, with (12, 11) tied on day 8.
2. **A click on a pale stem can cut one of today's beside it.**
   - Input: in a new Dragon's Keep, look at day 2 and aim Cut at (14, 13). A pale tip appears at (14, 14). Click or tap it once, a quarter of a cell above that cell's middle.
   - Right: nothing is cut. README.md says that a click on a pale stem "doesn't snap to a stem beside it".
   - Seen: (14, 13) is cut, which takes three pieces and a chore. In a new Root Cellar, aiming at (8, 10) and clicking the foot of the pale stem at (8, 9) does the same. Both stems are pale growth that the aimed cut would bring. Undo takes it back.
3. **In a narrow window, the season ends with the cutaway scrolled out of sight.**
   - Input: in a window of 800 by 600, or on a phone held sideways at 844 by 390, end all ten days of the Root Cellar.
   - Right: the cutaway is on screen, since SPEC.md says that the game ends with "a cutaway of the whole overgrown place".
   - Seen: the page jumps down to the verdict. At 800 by 600 only the cutaway's bottom floor and the stone below it show, and on the phone only 31 of its 806 pixels, all stone. At 860 by 900 nearly two thirds of it is off the top. It's fine at 390 by 800 and 1280 by 800.
4. **On a phone, the next dungeon opens with its picture scrolled out of sight.**
   - Input: at 390 by 800, finish the Root Cellar, scroll to the foot of the page, and tap On to The Old Gaol.
   - Right: the new dungeon shows. README.md has the picture and the controls on screen together at that size.
   - Seen: the page stays scrolled down to the cards. Only the picture's bottom 65 of 424 pixels show, with neither the dungeon's name nor the day. At 390 by 664 none of it shows.

### For the owner to decide

- **Should the page say when it can't read a save?** If the saved text is cut short, or the version before fraying is loaded on a save with a new tie, the page shows a new game with no best stars in any dungeon, and no message. The next move replaces the save. The old text is kept under the key `pruning-the-dungeon.unread`, but the page never offers it back, even once the newer version returns.
- **Should the crosses be ones that you can afford?** README.md says that they ignore chores and twine. On day 3 of an untended Old Gaol, Dollop's card says "7 stems in the way", with three chores to spend. One cut at (15, 14), which has no cross, lets both him and Old Clatter through. A player who trusts the crosses may give up on that meal.
- **Should a double click on the picture during the evening use the tool?** The first click skips to the morning, and the second acts there. End day 1 of the Root Cellar and double-click (11, 10), and 19 pieces are sawn off. A double click on End the day counts once.
- **Should ties in old saves fray?** README.md says that they never do. A Root Cellar saved with both tips tied on day 1 still ends with 15 pieces and two stars, which is what the ticket set out to stop. Making them fray would break the rule that saved seasons replay as before.
