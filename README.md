# Pruning the Dungeon

A turn-based puzzle in a web page. You're the caretaker of a dungeon that a giant beanstalk is growing through, with monsters to feed and visitors to let in. Every tip that you cut wakes the buds behind it. There are three dungeons, and each season ends with a cutaway of the whole overgrown place.

    stet run --watch    # serves it at http://127.0.0.1:8080
    stet test           # runs the tests, many of them in Chromium. --scripts adds test/
    stet prove          # proves the claims
    stet release        # writes the site to site/dist

It's written in Stet, whose pages are experimental. It has only been tried in Chromium.

## How to play

You have three chores a day, to **cut** a stem, **tie** one or **move a torch**. Point at something to see what your tool would do, and click to do it. On a touch screen, with a finger or a stylus, tap once to see and again to do. On a keyboard, the arrows aim and Enter acts, and `?` opens the help. The arrows follow the beanstalk into the sky, and the picture makes room or scrolls to keep them in sight.

A tap makes a move only once an earlier tap there, hovering or the arrow keys have shown it, and only then does the advice say "Tap again to do it". After a change of tool, a slide or another tab's move, the next tap is a first one again. A tap that slips less than 16 pixels counts where it landed, and a longer drag from a torch moves it. In a narrow window a swipe scrolls instead, and leaves your aim and the torch as they were.

Show the sky is offered whenever a piece is above the plan, today or on the morning that you're looking at, leaving aside any move that you're aiming at. While it's on, the picture takes in the whole sky, and each tool works there as it does below. It isn't a move, isn't saved, and starts off in each dungeon that you open. If a cut or the slider empties the sky, it stays on until you press it again or today changes, so that the picture doesn't jump under the pointer.

When you end the day, each resident whose way is open takes it, and then the beanstalk grows along the dashed lines. Nothing is random. Undo goes back as far as you like, and the browser remembers each season. Start over and Play again can't be undone, so they ask first. Tabs share their seasons, and all show the same dungeon.

Skip ahead is offered only during the evening, and hurries to the morning. So do End the day and its key, which work as usual as soon as the morning shows, though a double click counts once. For a second after Skip ahead goes, a click where it was does nothing, even if the season's end has put another control there.

On a phone of 390 by 800, the picture shrinks if it has to, so that the tools, the slider, the tally, Undo and End the day stay on screen with it, even with the sky showing. Arrows at its edges show that it scrolls sideways, the knots' numbers are drawn larger, and the advice says "Tap".

When the cutaway or another dungeon takes the picture's place, the page goes to its top, as on a fresh visit. The cutaway shrinks to fit there whole, and in a narrow window the verdict is below it. A dungeon stays large enough to tap, so in a short window, such as a phone held sideways, you scroll for its lower floors. A double click that leaves the cutaway uses no tool on the dungeon that comes under it.

### Twine

A new tie lasts three nights. One made on day 1 holds through the evenings and nights of days 1, 2 and 3, and is gone on the morning of day 4. It's then just as if you had untied it: the twine is spare again, and no chore is spent. Tying that piece again costs a chore as usual, and gives three fresh nights.

- **The advice** for a new tie says which morning it will hold until. If that's past the last day, it says that it will hold for the rest of the season.
- **Each knot shows how many nights it has left,** counting tonight, and looks frayed on its last day. With Tie in hand, a click or tap anywhere on that tag means the knot, even where it lies over the next cell. The tag that Look ahead draws for a tie you're only aiming at doesn't count, since it may lie over a pale stem.
- **The morning's news** says how many ties frayed. The knots and the twine don't change until the evening is over.
- **Ties that were saved before twine frayed never do,** since a saved season has to replay as it was played. Their knots show ∞. Any tie that you make now lasts three nights, even in such a season, or on a piece that had an old one.
- **The cutaway** shows the knots' nights on the season's days, but not at its end. All the twine rots as soon as you leave, however new it is.

### Look ahead

The slider runs from today to five days on, but never past the season's last day, when it's disabled. The key `.` looks a day later, and `,` a day earlier. While a later day is chosen:

- **The picture and the cards** show that morning, as it would be if you only ended days, with that night's dashed shoots. They're marked in blue, and the picture says "Looking at day 6". Growth that's still to come is pale, the knots are as they'd be by then, and a card says "day 6 or never" on an errand's last day. "Day 1 of 10", the chores, the twine and the news stay today's.
- **The tally** counts the errands missed in the whole season by the end of that day. For the last day it adds the stars that you'd earn, without awarding them.
- **Your tools work on today's dungeon.** A pale stem can't be cut or tied, and the tools don't snap to a nearby stem at all, so a click means the cell that it's in, or with Tie the knot whose tag it's on. A pale stem doesn't stop you lifting or hanging a torch. You can untie a knot that holds today, even if it's gone by that morning. The advice is about today's stems, and doesn't send you to the crosses, which may be on pale ones.
- **Aiming at a move** shows that morning as the move would leave it, and the tally adds "instead of 3" if the count differs. What a cut would take today is still marked in red, and whatever would grow back there is pale. A refused move previews nothing.

Changing the day keeps your aim and a lifted torch. A mouse stops aiming when it leaves the picture, so use the keys to watch its move play out. Neither aiming nor sliding shifts the picture or a control, except that the picture still makes room for the arrow keys.

The chosen day stays through chores, Undo and nights. The evening shows what really happens, even if you move the slider, and the chosen day comes back in the morning. Once today reaches it, the slider rests at today until you move it. If Undo leaves it more than five days off, it becomes the farthest one allowed.

Looking isn't a move and isn't saved, and each tab has its own. It goes back to today when you reload, start over or open another dungeon. Another tab's moves count as they would here, but its Start over counts as a long Undo.

## What must always hold

These bind every later change.

- **Every saved season replays exactly as before.** Only its moves are saved, so nothing may change what a saved move or a night does in an existing dungeon. A new rule needs a new kind of move, as fraying twine has.
- **What Look ahead shows is exactly what happens** if you make the move that you're aiming at, if any, and then only end days.
- **Looking ahead never changes your season or your best stars.**
- **A new tie holds for exactly three nights,** unless you untie it or cut it away first, or the season ends.
- **Fraying removes the tie and returns its twine, and changes nothing else.**
- **Each dungeon can be won with three stars.**
- **When the cutaway takes a dungeon's place, or a dungeon takes the cutaway's, the new picture is on screen** without your scrolling.
- **On a touch screen, a first tap never makes a move,** unless hovering has already shown it. Dragging a torch still moves it.
- **A click on a pale stem never cuts or ties a piece in another cell.**

## The rules

The brief gives the idea. The numbers and the details are this game's own.

- **Buds.** Every second piece has a bud, and so does the stump of a cut. A bud sleeps while a living tip is at most nine pieces above it along the stem, and otherwise wakes and becomes a tip.
- **Growth.** Each tip takes two steps a night, turning by at most a right angle, toward the brightest light that it can see. In the dark it heads up, and if it's boxed in it withers. It breaks through a cracked slab from either side, never clips a corner of the stonework, and stops nine rows above the plan. In each step the tips move in turn, by the lights that were shining when the step began, so one may head for a light that another has just smothered, or find that another has just taken a cell or opened a slab.
- **Light** comes from torches, the lantern on each door, cracks and the sun. It fades with distance, and stone and unbroken slabs stop it. Holes, ladders, doors and leaves don't, but a stem in a light's own cell smothers it. A torch hangs on a bare patch of wall below ground, and never in a hole.
- **Cuts** take the piece that you aim at and all that grew from it. A thick stem takes two chores, and a bean can't be cut.
- **Ties.** A tied tip stops growing but still holds back its buds. Twine is limited, and untying is free. A tie frays away once the beanstalk has grown for its third night.
- **Routes.** A green stem blocks its cell unless it's tied, and any stem jams a door. A stem is thick, and can be climbed, once six pieces have grown beyond it. Residents can step across the hole in a broken slab. They go straight up or down by a ladder or a thick stem, and on the slant only by a thick stem that's clear of the stonework.
- **Crosses** promise a way. Cut each of a resident's crossed stems that's in a doorway, then tie each other one that's left, and their dotted trail is open. That ignores your chores and twine, and may not be the cheapest way. The picture shows them once the errand is due, and the card counts them before then too. If a route looks merely blocked, but no cuts and ties would open one, there are no crosses and no trail, and the card says "Needs a stem through a crack or hole".
- **Stars.** You earn three for missing no errand, two for missing up to a quarter, and one for up to half. An earned star is solid and the rest are hollow, so you can count them in any colors.

## What's proved

These hold for any dungeon and any moves. All but the last three are about the game's rules, and not the page. That the page passes your clicks and saved moves to those rules, and shows their answers, is only tested.

- **A cut removes exactly the growth beyond it.** That's the piece that you cut and all that grew from it. What's left keeps its thickness, tips and ties, and loses a bud only if that bud wakes. No other move removes a piece, and every piece stays joined to a bean.
- **Tying, untying or moving a torch changes just that tie or torch,** and nothing else in the beanstalk or the stonework.
- **A new tie holds for exactly three nights,** unless you untie it or cut it away first, or the season ends. A tie that was saved before twine frayed never frays, and no tool makes one.
- **Fraying removes the tie and returns its twine, and changes nothing else.** The tie still holds for that evening's errands and that night's growth. The count of frayed ties is the number of lengths that came back.
- **Buds wake by their distance from living tips.** A bud appears on every second piece and on a stump, and nowhere else. After a cut or a step of growth, a bud wakes if it has no living tip within nine pieces above it, and otherwise sleeps on.
- **Shoots bend toward the brightest light that they can see.** A night is two steps. In each, every tip that isn't tied grows one piece, or withers if it's boxed in. Of the free cells that it can bend into, it takes the nearest to its light, or the highest if it's in the dark. That light is at least as bright as any that it could see when the step began.
- **Light goes just where the rules say.** The lights are the torches, lanterns, cracks and sun that no stem smothers. A tip sees one exactly when it's in range and no stone or unbroken slab is on the straight line to it. That line counts one cell in each column, or in each row if it's steep. Rounding never makes a dimmer light win.
- **Growth keeps to its bounds.** It never ends up inside the stonework or above the sky, and breaks just the slabs that it grows into. Nothing grows from a tied piece, and a tied tip stays alive.
- **A piece thickens by one for each piece that grows beyond it,** and by nothing else.
- **Residents use only routes that are really open.** A route goes step by step from its start to its end. It never passes through stone, an untied green stem or a jammed door. Each cell has a floor, a ladder or a thick stem to hold the walker up, and each step up or down has a ladder or a thick stem to climb.
- **Nobody is turned back while there's a way.** A resident who's due walks if any such route exists, and misses the errand only if there's still none on its last day.
- **A resident's trail is open once their crosses are cleared,** though that may take more chores or twine than you have, and far more than another way would. No cross asks you to cut a bean, and a shut way has no crosses only if no cuts and ties would open it. The proof assumes the cleared beanstalk. That your cuts and ties, made one by one, lead to it is only tested.
- **A move is made exactly when the rules allow it,** and costs just its chores. A refused move changes nothing, and you never have more ties than twine. The tools can make every cut, new tie, untying and torch move that's allowed, and act only on the cell that's aimed at. Which cell a click aims at is only tested, but for the rule below on looking ahead.
- **A season's stars** follow from the number of errands missed. Keeping your best is only tested.
- **Look ahead works out a later day by ending days, and nothing else.** That morning and its evening are just what pressing End the day that many times gives. No piece goes missing on the way, and no settled errand changes. The day is the one that you chose, kept to at most five days on and within the season. That it starts from the move that you're aiming at is only tested.
- **While you look ahead, the tools don't snap.** A click aims at the cell that it's in, except that with Tie it may aim at one of today's knots, or at the piece that you've just tied or untied. That such a click only unties or shows is only tested, as is turning the screen's pixels into cells.
- **Choosing a day or aiming saves nothing,** so neither changes your season or your best stars. That the slider, the arrow keys, pointing and a first tap do no more than choose or aim is only tested.
- **Start over and Play again go ahead only after you've said yes.** Which moves they remove is only tested, as is that nothing else loses a move. If the page can't read your save, it begins every dungeon afresh without asking.

### Where the proofs stop

These feed the proved rules or settle what they leave open, and are only tested.

- Reading a plan into tiles, beans, torches and places, what lies outside it, and the length of the beanstalk's head start.
- Each kind of light's strength and range, which the claims take from the code's own table.
- The order in which tips move, and the choice between equally bright lights or equally near cells. A saved season depends on these, since only its moves are kept.
- That no plan has two blocks of stonework meeting only at a corner, where light would slip through.
- That the code never panics and always ends. The proofs say nothing of a move that does panic, or never ends.

## What's only tested

- Everything on the screen: the drawings, the knots' numbers, the advice, news and forecasts, the cards, and the cutaway with its figures and stars.
- Which cell the pointer, a finger or the keys aim at, Show the sky, a late click on Skip ahead, Undo, saving, replaying the saved moves, and two tabs at once.
- That a first tap makes no move, that a knot's tag means its knot, that each new picture is in sight, and that the page fits a screen 320 wide.
- A stylus and high contrast, which Stet's page tests don't have. The scripts in test/ simulate them in Chromium, and need Python 3. No real touch screen or stylus has been tried.
- Look ahead on the page: the pale growth, the tally, how the chosen day follows nights, Undo and other tabs, and the phone's layout. The tests compare an aimed move's picture, cards, tally and stars with what then happens.
- That saved seasons replay as before. Three seasons of each dungeon are compared, move by move, with digests that were recorded before Look ahead, and two more with digests from when twine began to fray. The page is also opened on text that earlier versions saved.
- That each dungeon can be won with three stars. The tests play a perfect season of each on the page, with ties that fray, and check that none needs a move above its plan.

## The code

- site/src/rules has the game, with no vars or views, and all the claims about it. Start with plant.stet, growth.stet, routes.stet and game.stet. clearing.stet chooses the crosses, and foresight.stet works out a later day.
- The twine's move is `fraying_tie`. The move `tie` is the old one that lasts, and stays for saved seasons. A version from before fraying can't read a save that has the new move, so don't roll back past it.
- In site/src/rules, step.stet, turn.stet and way.stet word the rules for the claims, with the rules' numbers spelled out, and are never run. Keep them apart from the code that they judge. lemmas/ has the longer proofs.
- site/src/pictures draws it in SVG.
- In site/src, season.stet keeps the moves, hand.stet the tool and its aim, ahead.stet the chosen day, and evening.stet the animation and where Skip ahead last was. The rest are the page's views. app.stet has the claims about starting over, and board.stet, which turns presses into aims and moves, has those about snapping.

The page uses Stet's look, icons, dialog, shortcuts and extra/zoomable, which holds the cutaway. It leaves out these parts:

- extra/undo keeps copies of a value, which a reload would lose. Here the saved list of moves is already the history.
- extra/zoomable isn't around the board, where a drag has to move a torch and the arrow keys have to aim. On a phone the board scrolls instead.
- widgets/range_slider has two thumbs, so Look ahead is the browser's own slider.
- Toasts and tooltips would cover the stems that they describe, so advice and news have fixed places of their own.
