# Pruning the Dungeon

A turn-based puzzle in a web page. You're the caretaker of a dungeon that a giant beanstalk is growing through, with monsters to feed and visitors to let in. Every tip that you cut wakes the buds behind it. There are three dungeons, and each season ends with a cutaway of the whole overgrown place.

    stet run --watch    # serves it at http://127.0.0.1:8080
    stet test           # runs the tests, some of them in Chromium
    stet prove          # proves the claims
    stet release        # writes the site to site/dist

It's written in Stet, whose pages are experimental. It has only been tried in Chromium.

## How to play

You have three chores a day, to **cut** a stem, **tie** one or **move a torch**. Point at something to see what your tool would do, and click to do it. On a touch screen, tap once to see and again to do. On a keyboard, the arrows aim and Enter acts, and `?` opens the help.

When you end the day, each resident whose way is open takes it, and then the beanstalk grows along the dashed lines. Nothing is random. Undo goes back as far as you like, and the browser remembers each season.

## The rules

The brief gives the idea. The numbers and the details are this game's own.

- **Buds.** Every second piece has a bud, and so does the stump of a cut. A bud sleeps while a living tip is at most nine pieces above it along the stem, and otherwise wakes and becomes a tip.
- **Growth.** Each tip takes two steps a night, turning by at most a right angle, toward the brightest light that it can see. In the dark it heads up, and if it's boxed in it withers. It breaks through a cracked slab from either side.
- **Light** comes from torches, the lantern on each door, cracks and the sun. It fades with distance, and stone stops it. Doors and leaves don't, but a stem in a light's own cell smothers it.
- **Cuts** take the piece that you aim at and all that grew from it. A thick stem takes two chores, and a bean can't be cut.
- **Ties.** A tied tip stops growing but still holds back its buds. Twine is limited, and untying is free.
- **Routes.** A green stem blocks its cell unless it's tied, and any stem jams a door. A stem is thick, and can be climbed, once six pieces have grown beyond it. Residents can step across the hole in a broken slab.
- **Stars.** You earn three for missing no errand, two for missing up to a quarter, and one for up to half.

## What's proved

These hold for any dungeon and any moves, whenever the code returns. That it never panics and always ends is only tested.

- **A cut removes exactly the growth beyond it.** A piece goes if it's the one that was cut or its parent goes, and never otherwise. No other move removes a piece, and every piece stays joined to a root.
- **Buds wake by their distance from living tips.** Whenever buds are woken, it's just those that have no tip within nine pieces above them. No move leaves such a bud asleep.
- **A shoot's next cell is the nearest to the brightest light that it sees,** out of the cells that it can bend into. Which lights are shining, how bright they are, what's in sight, which cells it can bend into, and that each night then moves every tip there, are only tested.
- **Growth keeps to its bounds.** It never ends up inside stone, and changes the stonework only where it comes through a crack. Nothing grows from a tied piece, and a tied tip stays alive.
- **Residents use only routes that are really open.** A route goes step by step from its start to its end. It never passes through stone, an untied green stem or a jammed door, and each cell has a floor, a ladder or a thick stem to hold the walker up. Counting how thick a stem has grown is only tested.
- **Nobody is turned back while there's a way.** A resident who's due walks if any open route exists, and an errand is missed only on its last day.
- You never spend more than three chores in a day or have more ties than twine, and a refused move changes nothing.

## What's only tested

- Everything on the screen: the drawings, the advice and forecasts, the cards, the cutaway and its figures, and the stars.
- The pointer, touch and keys, Undo, saving, and two tabs at once.
- That each dungeon can be won with three stars, for which the tests replay a perfect season.

The red crosses show one set of stems that stands in a resident's way. There may be a cheaper way to clear it, and cutting at a cross can take away a stem that they needed to climb. The advice under the picture says when a move opens or shuts a way.

## The code

- site/src/rules has the game, with no vars or views, and all the claims. Start with plant.stet, growth.stet, routes.stet and game.stet.
- site/src/pictures draws it in SVG.
- In site/src, season.stet keeps the moves, hand.stet the tool and its aim, and evening.stet the animation. The rest are the page's views.

The page uses Stet's look, icons, dialog, shortcuts and extra/zoomable, which holds the cutaway. It leaves out these parts:

- extra/undo keeps copies of a value, which a reload would lose. Here the saved list of moves is already the history.
- extra/zoomable isn't around the board, where a drag has to move a torch and the arrow keys have to aim. On a phone the board scrolls instead.
- Toasts and tooltips would cover the stems that they describe, so advice and news have fixed places of their own.
