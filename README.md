# Pruning the Dungeon

Pruning the Dungeon is a turn-based puzzle in a web page. You're the caretaker of a dungeon that a giant beanstalk is growing through, with monsters to feed and visitors to let in. Every tip that you cut wakes the buds behind it. There are three dungeons, and a season in each ends with a cutaway of the whole overgrown place.

## How to run it

You need Stet, and Node 22.15 or later. Run these from this folder.

    stet run --watch    # serves the game at http://127.0.0.1:8080
    stet test           # runs the tests, many of them in Chromium. --scripts adds those in test/
    stet prove          # proves the claims
    stet release        # writes the site to site/dist

## How to play

Each resident has errands, and a card that says where they need to go and by when. You have three chores a day, to **cut** a stem, **tie** one or **move a torch**. When you end the day, each resident who's due takes their way if it's open, and then the beanstalk grows along the dashed lines. Nothing is random, Undo goes back as far as you like, and the browser remembers each season.

Point at something to see what your tool would do, and click to do it. On a touch screen, tap once to see and again to do. On a keyboard, the arrows aim, Enter or the space bar acts, and `?` opens the help, which lists the other keys.

### Mungo's first dinner

1. Run `stet run --watch`, and open http://127.0.0.1:8080. On a first visit, The Root Cellar opens on "Day 1 of 10".
2. Find Mungo the troll in his den, at the bottom right. His dotted trail leads to the larder, at the bottom left, but his card says "1 stem in the way". That stem has a red cross, beside the larder's door.
3. Click **Tie**, and point at the red cross. The advice under the picture ends "Mungo the troll will get through."
4. Click the cross. The stem gets a knot with a 3 on its tag, and Mungo's card says "The way is open".
5. Click **End the day**. Mungo walks to the larder and back, and the news on day 2 says "Mungo the troll had dinner."

### The rules

- **Buds.** Every second piece of a stem has a bud, and so does the stump of a cut. A bud sleeps while a living tip is at most nine pieces above it along the stem. Otherwise it wakes and becomes a tip.
- **Growth.** Each tip takes two steps a night toward the brightest light that it can see, turning by at most a right angle. In the dark it heads up, and if it's boxed in it withers. It breaks through a cracked slab from either side.
- **Light.** Torches, the lantern on each door, cracks and the sun all shine. Light fades with distance, and stone and unbroken slabs stop it. A stem in a light's own cell smothers it.
- **Cuts.** A cut takes the piece that you aim at and all that grew from it. A thick stem takes two chores, and a bean can't be cut.
- **Ties.** A tied tip stops growing, but still holds back its buds. Twine is limited, and untying is free. A new tie frays away after three nights, which its knot counts down.
- **Torches.** Drag a torch, or click it and then its new place. It hangs on a bare patch of wall below ground, and never in a hole.
- **Routes.** A green stem blocks its cell unless it's tied, and any stem jams a door. A stem is thick, and can be climbed, once six pieces have grown beyond it. Red crosses mark the stems that are in a resident's way.
- **Stars.** You earn three for missing no errand, two for missing up to a quarter, and one for missing up to half.

The **Look ahead** slider shows a morning up to five days on, as it would be if you only ended days. Growth that's still to come is pale. Aim at a move to see how it would change that morning.

## What's proved

These hold for any dungeon and any moves. All but the last four are about the game's rules, and not the page. That the page passes your clicks and saved moves to those rules, and shows their answers, is only tested.

- **A cut removes exactly the growth beyond it.** What's left keeps its thickness, tips and ties, and loses a bud only if that bud wakes. No other move removes a piece, and every piece stays joined to a bean.
- **Tying, untying or moving a torch changes just that tie or torch.**
- **A new tie lasts three nights, and fraying only returns its twine,** as worded in full under [What must always hold](#what-must-always-hold). It still holds for its last evening and night, and the count of frayed ties is right. A tie that was saved before twine frayed never frays, and no tool makes one.
- **Buds appear and wake just as the rules say,** after every cut and every step of growth.
- **Shoots bend toward the brightest light that they can see.** In each step, every untied tip that isn't boxed in grows one piece. Of the free cells that it can bend into, it takes the nearest to its light, or the highest in the dark. That light is at least as bright as any that it could see when the step began.
- **Light goes just where the rules say.** A tip sees a light exactly when it's in range, no stem smothers it, and no stone or unbroken slab is on the straight line to it. Rounding never makes a dimmer light win.
- **Growth keeps to its bounds.** It never ends up inside the stonework or above the sky, and breaks just the slabs that it grows into. Nothing grows from a tied piece, and a tied tip stays alive.
- **A piece thickens by one for each piece that grows beyond it,** and by nothing else.
- **Residents use only routes that are really open.** A route goes step by step from its start to its end, and never through stone, an untied green stem or a jammed door. Each cell has a floor, a ladder or a thick stem to hold the walker up, and each step up or down has a ladder or a thick stem to climb.
- **Nobody is turned back while there's a way.** A resident who's due walks if any such route exists, and misses the errand only if there's still none on its last day.
- **A resident's trail is open once their crosses are cleared.** No cross asks you to cut a bean, and a shut way has no crosses only if no cuts and ties would open it. The proof assumes the cleared beanstalk. That your cuts and ties, made one by one, lead to it is only tested.
- **A move is made exactly when the rules allow it,** and costs just its chores. A refused move changes nothing, and you never have more ties than twine. The tools can make every cut, new tie, untying and torch move that's allowed, and act only on the cell that's aimed at.
- **A season's stars follow from the number of errands missed.** Keeping your best is only tested.
- **Look ahead works out a later day by ending days, and nothing else.** No piece goes missing on the way, and no settled errand changes. The day is the one that you chose, kept to at most five days on and within the season. That it starts from the move that you're aiming at is only tested.
- **While you look ahead, the tools don't snap.** A click aims at the cell that it's in, except that with Tie it may aim at one of today's knots, or at the piece that you've just tied or untied. That such a click only unties or shows is only tested, as is turning the screen's pixels into cells.
- **A move counts as shown only once you've asked to see it,** and no longer once your aim, your tool or the season has changed. That the page notices each of those, and that a tap makes only a move that's shown, is only tested.
- **Choosing a day or aiming saves nothing.** That the slider, the arrow keys, pointing and a first tap do no more than choose or aim is only tested.
- **Start over and Play again go ahead only after you've said yes.** Which moves they remove is only tested, as is that nothing else loses a move.

## What's only tested

The proofs stop short of these, which feed the proved rules or settle what they leave open.

- The claims take as given how a dungeon's map, or *plan*, is read into tiles, beans, torches and places, what lies outside it, and the length of the beanstalk's head start.
- They take each kind of light's strength and range from the code's own table.
- They leave open the order in which tips move, and the choice between equally bright lights or equally near cells. A saved season depends on both.
- Only a test says that no plan has two blocks of stonework meeting just at a corner, where light would slip through.
- It isn't proved that the code never panics and always ends, and the proofs say nothing of a move that does otherwise.

The rest of the page is only tested too.

- The tests read back the drawings, the knots' numbers, the advice, news and forecasts, the cards, and the cutaway with its figures and stars. They check that each new picture is in sight, and that the page fits a screen 320 pixels wide.
- They try which cell the pointer, a finger or the keys aim at, the knots' tags, Show the sky, stray clicks, Undo, saving, and two tabs at once. The scripts in test/ simulate a stylus and high contrast in Chromium, and need Python 3.
- They compare what Look ahead shows of an aimed move with what then happens, and follow the chosen day through nights, Undo and other tabs.
- Five seasons of each dungeon are replayed move by move against recorded digests, three from before Look ahead and two from when twine began to fray. The page is also opened on text that earlier versions saved.
- A perfect season of each dungeon is played on the page, with ties that fray. None of them needs a move above its plan.

## What must always hold

These bind every later change.

- **Every saved season replays exactly as before.** Only its moves are saved, so nothing may change what a saved move or a night does in an existing dungeon. A new rule needs a new kind of move, as fraying twine has.
- **What Look ahead shows is exactly what happens** if you make the move that you're aiming at, if any, and then only end days.
- **Looking ahead never changes your season or your best stars.**
- **A new tie holds for exactly three nights,** unless you untie it or cut it away first, or the season ends.
- **Fraying removes the tie and returns its twine, and changes nothing else.**
- **Each dungeon can be won with three stars.**
- **When the cutaway takes a dungeon's place, or a dungeon takes the cutaway's, the new picture is on screen** without your scrolling.
- **On a touch screen, a first tap never makes a move,** unless hovering has already shown it. Dragging a torch still moves it.
- **A click on a pale stem never cuts or ties a piece in another cell.**

## Fine points

SPEC.md gives only the idea, so these details are the game's own.

### Growth, light and routes

- A shoot never clips a corner of the stonework, and stops nine rows above the plan.
- In each step the tips move in turn, by the lights that were shining when the step began. So one may head for a light that another has just smothered, or find that another has just taken a cell or opened a slab.
- Holes, ladders, doors and leaves don't stop light. A line of sight counts one cell in each column, or in each row if it's steep.
- Residents can step across the hole in a broken slab. They go straight up or down by a ladder or a thick stem, and on the slant only by a thick stem that's clear of the stonework.
- To clear a resident's crosses, cut each crossed stem that's in a doorway, and then tie each other one that's left. The picture shows the crosses once the errand is due, and the card counts them before then too.
- If a route looks merely blocked, but no cuts and ties would open one, there are no crosses and no trail. The card then says "Needs a stem through a crack or hole".

### Twine

- A tie that's made on day 1 is gone on the morning of day 4, which costs no chore. Tying the piece again costs one as usual, and gives three fresh nights.
- The advice names the morning that a new tie will hold until, or says that it will hold for the rest of the season.
- A knot's number counts tonight, and the knot looks frayed on its last day. The knots and the twine don't change until the evening is over, and the morning's news says how many ties frayed.
- A knot from before twine frayed shows ∞. Any tie that you make now frays, even in such a season, or on a piece that had an old one.
- The cutaway shows the knots' nights on the season's days, but not at its end. All the twine rots as soon as you leave, however new it is.

### Aiming

- Cut and Tie snap from an empty cell to a stem that's close by, and Move torch doesn't snap. Any tool lifts a torch that's in the open, but only Move torch reaches one that a stem has smothered.
- With Tie in hand, a click or tap anywhere on a knot's tag means that knot, even where the tag lies over the next cell. The tag that Look ahead draws for a tie you're only aiming at doesn't count, since it may lie over a pale stem.
- After you cut, tie or untie, the next click there only shows, so a double click makes one move.
- A finger or a stylus makes a move only once an earlier tap there, hovering or the arrow keys have shown it, and only then does the advice say "Tap again to do it". After a change of tool, a slide or another tab's move, the next tap is a first one again.
- A tap that slips less than 16 pixels counts where it landed, and a longer drag from a torch moves it. In a narrow window a swipe scrolls instead, and leaves your aim and the torch as they were.
- A mouse stops aiming when it leaves the picture. The arrow keys follow the beanstalk into the sky, and the picture makes room or scrolls to keep them in sight.

### Looking ahead

The slider never goes past the season's last day, and is disabled on it. The key `.` looks a day later, and `,` a day earlier.

- The picture and the cards show the chosen morning, with its knots and that night's dashed shoots. They're marked in blue, the picture says "Looking at day 6", and a card says "day 6 or never" on an errand's last day. "Day 1 of 10", the chores, the twine and the news stay today's.
- The tally counts the errands missed in the whole season by the end of that day, and adds "instead of 3" if the move that you're aiming at changes the count. For the last day it adds the stars that you'd earn, without awarding them.
- Your tools work on today's dungeon. A pale stem can't be cut or tied, and doesn't stop you lifting or hanging a torch. You can untie a knot that holds today, even if it's gone by that morning.
- The advice is about today's stems, and doesn't send you to the crosses, which may be on pale ones.
- What an aimed cut would take today is still marked in red, and whatever would grow back there is pale. A refused move previews nothing.
- Changing the day keeps your aim and a lifted torch, so use the keys to watch a mouse's move play out. Neither aiming nor sliding shifts the picture or a control, except to make room for the arrow keys.
- The chosen day stays through chores, Undo and nights. The evening shows what really happens, even if you move the slider, and the chosen day comes back in the morning. Once today reaches it, the slider rests at today until you move it. If Undo leaves it more than five days off, it becomes the farthest one allowed.
- Looking isn't a move and isn't saved, and each tab has its own. It goes back to today when you reload, start over or open another dungeon. Another tab's moves count as they would here, but its Start over counts as a long Undo.

### The sky

- Show the sky is offered whenever a piece is above the plan, today or on the morning that you're looking at, leaving aside any move that you're aiming at. While it's on, the picture takes in the whole sky, and each tool works there as it does below.
- It isn't a move, isn't saved, and starts off in each dungeon that you open. If a cut or the slider empties the sky, it stays on until you press it again or today changes, so that the picture doesn't jump under the pointer.

### Evenings and seasons

- Skip ahead is offered only during the evening, and hurries to the morning. So do End the day and its key, which work as usual as soon as the morning shows, though a double click counts once.
- For a second after Skip ahead goes, a click where it was does nothing, even if the season's end has put another control there. A double click that leaves the cutaway uses no tool on the dungeon that comes under it.
- Start over and Play again can't be undone, so they ask first. Tabs share their seasons, and all show the same dungeon.
- An earned star is solid and the rest are hollow, so you can count them in any colors.

### Small screens

- On a phone of 390 by 800, the picture shrinks if it has to, so that the tools, the slider, the tally, Undo and End the day stay on screen with it, even with the sky showing. Arrows at its edges show that it scrolls sideways, the knots' numbers are drawn larger, and the advice says "Tap".
- When the cutaway or another dungeon takes the picture's place, the page goes to its top, as on a fresh visit. The cutaway shrinks to fit there whole, and in a narrow window the verdict is below it.
- A dungeon stays large enough to tap. So in a short window, such as a phone held sideways, you scroll for its lower floors.

## Known limits

- On a phone, the label "Looking at day 6" can cover the knots and stems on the bottom floor. In the cutaway, a letter can cover a knot's number.
- At 360 pixels wide or less, the picture clips the first line of the longest evening news in The Dragon's Keep. The morning's news repeats it.
- A double click on the picture during the evening skips to the morning, and its second click then uses your tool. So can the second click of a double click on a dialog's button, such as Cancel. Undo takes either move back.
- The second click of a double click that leaves the cutaway can land on a button, such as Undo.
- The crosses ignore your chores and twine, so clearing them may take more than you have, and far more than another way would.
- If the page can't read your save, it begins every dungeon afresh with no best stars and no message, and your next move replaces the save. The old text is kept in the browser's storage as `pruning-the-dungeon.unread`, but the page never offers it back.
- Stet's pages are experimental. The game has been tried only in Chromium, and never with a real touch screen or stylus.

## The code

The game itself is in site/src/rules, which has no vars or views. Start with plant.stet, growth.stet, routes.stet and game.stet. clearing.stet chooses the crosses, and foresight.stet works out a later day.

- step.stet, turn.stet and way.stet word the rules for the claims, with the rules' numbers spelled out, and are never run. Keep them apart from the code that they judge. lemmas/ has the longer proofs.
- The twine's move is `fraying_tie`. The move `tie` is the old one that lasts, and stays for saved seasons. A version from before fraying can't read a save that has the new move, so don't roll back past it.

site/src/pictures draws the game in SVG. The rest of site/src is the page, whose views start from app.stet.

| To change | Open |
|-|-|
| What's saved | season.stet |
| End the day, Undo, Start over or opening a dungeon | controls.stet |
| The evening's animation, or the day that you look ahead to | evening.stet, ahead.stet |
| Which game the picture and the cards show | pictured.stet |
| How much the picture takes in | sky.stet, viewport.stet |
| Which cell a point means | targets.stet, pictures/tags.stet |
| Whether a press or a key acts | pointer.stet, keys.stet |
| The tool in hand, and its aim | hand.stet, stance.stet |
| The guards against late and double clicks | stray_clicks.stet |

The page tests share their helpers in site/src/playing.tests, and the rules' tests draw random moves from site/src/rules/random_play.tests.

The page uses Stet's look, icons, dialog, shortcuts and extra/zoomable, which holds the cutaway. It leaves out these parts:

- extra/undo keeps copies of a value, which a reload would lose. Here the saved list of moves is already the history.
- extra/zoomable isn't around the board, where a drag has to move a torch and the arrow keys have to aim. On a phone the board scrolls instead.
- widgets/range_slider has two thumbs, so Look ahead is the browser's own slider.
- Toasts and tooltips would cover the stems that they describe, so advice and news have fixed places of their own.
