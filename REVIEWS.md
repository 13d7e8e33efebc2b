# Reviews

## 2027-01-09, of c8a3076

Four bugs, all in what the page shows or where a click lands. None is in the rules, and none loses a season. Cells are (column, row), from 0 at the plan's top left.

### What I tried

I played the built page in Chromium, with a mouse, keys and a simulated finger, in windows from 375 by 553 to 1280 by 800.

- About 50 random seasons over the three dungeons, with Undo, Look ahead and aimed moves, against a separate model of the rules. In 5,100 comparisons, the pieces, knots, dashed shoots, open ways, tally, supplies, slider and stars always agreed, and each click saved the move that was meant.
- Double clicks and taps, a held Enter, and keys while a dialog is open or the slider has the focus.
- A second tab that undoes or changes dungeon during an evening or a cutaway. A tab left open on the version before fraying says that it can't save, and doesn't harm the newer seasons.
- Full storage, which warns and plays on, a save that's cut short, and a rollback.
- Aiming five days ahead in an overgrown Keep, which took at most 70 ms.

### Bugs, worst first

1. **On a phone, "Looking at day N" covers the knots on the bottom floor.**
   - Input: at 390 by 800, end nine days in a new Old Gaol and tie (14, 15). Look at day 11, and press Show the sky.
   - Right: the knot shows a 2 that can be read. The ticket asks for that on a phone and in Look ahead, and README.md says that each knot shows its nights.
   - Seen: the label covers the lower half of the number, so that it looks like a "?". At 390 by 664 it hides the knot altogether, with the stems and both beans on that floor. The Root Cellar has it too, with (12, 11) tied on day 8.
2. **A click on a pale stem can cut one of today's beside it.**
   - Input: in a new Dragon's Keep, look at day 2 and aim Cut at (14, 13). A pale tip appears at (14, 14). Click or tap it once, a quarter of a cell above that cell's middle.
   - Right: nothing is cut. README.md says that a click on a pale stem "doesn't snap to a stem beside it".
   - Seen: (14, 13) is cut, which takes three pieces and a chore. In a new Root Cellar, aiming at (8, 10) and clicking the foot of the pale stem at (8, 9) does the same. Both stems are pale growth that the aimed cut would bring. Undo takes it back.
3. **In a narrow window, the season ends with the cutaway scrolled out of sight.**
   - Input: in a window of 800 by 600, or on a phone held sideways at 844 by 390, end all ten days of the Root Cellar.
   - Right: the cutaway is on screen, since SPEC.md says that the game ends with "a cutaway of the whole overgrown place".
   - Seen: the page jumps down to the verdict. At 800 by 600 only the cutaway's bottom floor and the stone below it show, and on the phone only 31 of its 806 pixels, all stone. At 860 by 900 nearly two thirds of it is off the top. It's fine at 390 by 800 and 1280 by 800.
4. **On a phone, the next dungeon opens with its picture scrolled out of sight.**
   - Input: at 390 by 800, finish the Root Cellar, scroll to the foot of the page, and tap On to The Old Gaol.
   - Right: the new dungeon shows. README.md has the picture and the controls on screen together at that size.
   - Seen: the page stays scrolled down to the cards. Only the picture's bottom 65 of 424 pixels show, with neither the dungeon's name nor the day. At 390 by 664 none of it shows.

### For the owner to decide

- **Should the page say when it can't read a save?** If the saved text is cut short, or the version before fraying is loaded on a save with a new tie, the page shows a new game with no best stars in any dungeon, and no message. The next move replaces the save. The old text is kept under the key `pruning-the-dungeon.unread`, but the page never offers it back, even once the newer version returns.
- **Should the crosses be ones that you can afford?** README.md says that they ignore chores and twine. On day 3 of an untended Old Gaol, Dollop's card says "7 stems in the way", with three chores to spend. One cut at (15, 14), which has no cross, lets both him and Old Clatter through. A player who trusts the crosses may give up on that meal.
- **Should a double click on the picture during the evening use the tool?** The first click skips to the morning, and the second acts there. End day 1 of the Root Cellar and double-click (11, 10), and 19 pieces are sawn off. A double click on End the day counts once.
- **Should ties in old saves fray?** README.md says that they never do. A Root Cellar saved with both tips tied on day 1 still ends with 15 pieces and two stars, which is what the ticket set out to stop. Making them fray would break the rule that saved seasons replay as before.

## 2027-01-09, a second look, of 539a888

Three more bugs, all on the page. Two spend chores on a first tap, which Undo takes back, and one shows the wrong stars. None is in the rules, and none loses a season. The code hasn't changed since the review above, so its findings still stand.

### What I tried

I played the built page in Chromium, in windows from 320 by 568 to 1366 by 650, and kept to what the review above left out. The finger, the stylus and high contrast were simulated.

- 30 random seasons, checking the words against what then happened: the advice's counts, who gets through or is shut out, the news, and the cutaway's figures, key, replayed mornings and wild nights. All 6,780 checks agreed, and no piece or letter left the cutaway's frame.
- A stylus, swipes, a pinch, taps that slip, drags off the picture, high contrast and reduced motion.
- The keys after the focused control has gone, and with Caps Lock or a French layout.
- A double tap, a double Enter and a held Enter on Start over or Play again. None answers the question, even where Yes comes up under the finger.
- Storage that's blocked or cleared, and Back to a page whose season another tab has played on.
- The longest advice and news in 3,600 random seasons. Both fit at 390 by 800. At 360 wide or less, the picture clips the first line of the Keep's longest evening news, which the morning repeats.

### Bugs, worst first

1. **A stylus's first tap cuts, though the page says that it will only show.**
   - Input: on a touch screen, at 390 by 800 or 1024 by 768, open a new Root Cellar. The advice ends "Tap one to see what your tool would do." Tap (11, 10) once with a stylus (a pointer of type `pen`).
   - Right: it only aims, as a finger does. README.md says "On a touch screen, tap once to see and again to do."
   - Seen: 14 of the 15 pieces are sawn off, for two chores. A stylus that can't hover gets no preview first.
2. **One tap on a torch's flame can move the torch.**
   - Input: at 390 by 800, in a new Root Cellar with Cut chosen, tap the flame of the torch at (16, 9) once. Land 3 pixels below the top of its cell, and let the finger slip up 4 pixels before it lifts. From the flame's middle, a slip of 6 does it.
   - Right: the torch is lifted, and no chore is spent, by the same rule in README.md. The slip is too small for the browser to take it as a swipe.
   - Seen: the torch is hung at (16, 8), and a chore is gone, with no second tap.
3. **In high contrast, a season with no stars shows three.**
   - Input: turn on a high-contrast theme (`forced-colors: active`), light or dark, and end all ten days of a new Root Cellar.
   - Right: no star looks earned, since six of the seven errands were missed.
   - Seen: the verdict has three solid stars, in the text's own color. So do Look ahead's forecast for the last day, and the buttons of the two dungeons that have never been played.

### For the owner to decide

- **Should a swipe that scrolls the picture count as a tap?** On a phone it aims wherever it starts. In a new Root Cellar at 390 by 800, aim Cut at (11, 10) and swipe to see the rest of the picture, and the preview is lost. Start the swipe on (11, 10), and one tap there then saws it off. Start it on the torch at (16, 9), and the torch is lifted, so a tap on a stem says "A torch needs a bare patch of wall."
- **Should a tap on a knot's number mean that knot?** The tag reaches into the next cell. At 390 by 800, tie (11, 10) in a new Root Cellar, and tap twice on its 3, three pixels right of the middle. That ties (12, 10) with your last twine, instead of untying. The first tap's advice does say "Tie this stem".
- **Should a double click on a dialog's button reach the picture?** At 1280 by 800, end three days of a new Root Cellar, press Start over, and double-click Cancel. The second click cuts (16, 7), in the season that you chose to keep. "Yes, start over" can do the same to the new season.
