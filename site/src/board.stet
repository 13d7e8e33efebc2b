// The dungeon as something to point at.
import icons { Icon }
import ./ahead
import ./evening
import ./hand
import ./pictures/figures { figures }
import ./pictures/folk { Folk, Ways }
import ./pictures/geometry { Point, at, unit }
import ./pictures/previews { CutPreview, Forecast, HeldBuds, LiftedTorch }
import ./pictures/scene { Scene }
import ./pictures/segments { joint_of }
import ./pictures/stalk { Clippings, KnotTags }
import ./rules/cell { Cell }
import ./rules/dungeon { sky_height }
import ./season

live width = season.game.dungeon.width() * unit
live height = season.game.dungeon.height() * unit

// The picture takes in this many rows above the plan, so that the arrow keys' cursor stays in it.
// The pointer never changes that, or the picture would move under it.
var sky_rows = 0

// Show the sky takes in all of it, with a row to spare for leaves, so that no cut moves the
// picture.
var shows_sky = false
live sky = (if @shows_sky { sky_height + 1 } else { @sky_rows }) * unit

live planned = hand.preview else season.game

// At today, the only move that's drawn as if it were made is a torch's.
live pictured = hand.foreseen?.morning
  else if hand.lifted is none { evening.shown } else { @planned }

// What a press began on, and what letting go of it in the same cell should do.
data Press { cell: Cell, should_act: Bool }

var press: Press? = none

// The picture is scaled to fit its element, and stands in the middle of the bottom edge.
fn point_of(event: PointerEvent) -> Point {
  scale = min(event.width / F64(@width), event.height / F64(@sky + @height))
  Point {
    x: (event.x - event.width / 2.0) / scale + F64(@width) / 2.0,
    y: (event.y - event.height) / scale + F64(@height),
  }
}

// A stem is narrow, so the shears and the twine snap to one that's close by. They don't snap from
// growth to come, or a click on that would cut something else.
fn cell_of(event: PointerEvent) -> Cell {
  point = point_of(event)
  cell = point.cell()
  is_for_torch =
    hand.tool == :torch or hand.lifted is not none or season.game.dungeon.torches.has(cell)
  is_grown_later = ahead.unaimed?.morning.plant.has(cell) else false
  if is_for_torch or is_target(cell) or is_grown_later { return cell }
  nearby =
    cell.neighbors().filter(other => is_target(other) and (joint_of(other) - point).length() < 32.0)
  nearby.min_by(other => (joint_of(other) - point).length()) else cell
}

// A piece that has just been cut still counts, so that a double click doesn't cut the next one too.
fn is_target(cell: Cell) -> Bool {
  season.game.plant.has(cell) or (hand.is_resting and hand.cursor == cell)
}

// A torch is lifted at once, so that it can be dragged. A finger can't hover, so its first tap only
// aims, and its second one acts.
fn begin_press(event: PointerEvent) {
  if event.button != 0 { return }
  if evening.is_showing { return evening.skip() }
  cell = cell_of(event)
  was_aimed = hand.cursor == cell
  hand.aim(cell)
  is_lifting = hand.intent is some(:lift_torch(_))
  if is_lifting { hand.act() }
  @press = Press { cell, should_act: not is_lifting and (was_aimed or not event.touch) }
}

fn end_press(event: PointerEvent) {
  began = @press.take() else return
  cell = cell_of(event)
  hand.aim(cell)
  if (cell == began.cell and began.should_act)
      or (cell != began.cell and hand.lifted == began.cell) {
    hand.act()
  }
}

fn press_key(event: KeyEvent) {
  match event.key {
    "ArrowLeft" => nudge(-1, 0)
    "ArrowRight" => nudge(1, 0)
    "ArrowUp" => nudge(0, -1)
    "ArrowDown" => nudge(0, 1)
    "Enter" | " " => if not event.repeat { hand.act() }
    else => return
  }

  event.prevent_default()
}

// The first press of an arrow key starts from the bean. The cursor can follow the beanstalk as high
// as it has grown.
fn nudge(across: Int, down: Int) {
  dungeon = season.game.dungeon
  cell = hand.cursor?.offset(across, down) else season.game.plant.pieces.key_at(0)
  row = cell.y.clamp(min(season.game.plant.top_row(), 0), dungeon.height() - 1)
  hand.aim(Cell(cell.x.clamp(0, dungeon.width() - 1), row))
  @sky_rows = max(-row, 0)
  Window.scroll_into_view("cursor")
}

pub view Board() {
  // On a phone the picture scrolls sideways, and the beanstalk starts near its middle.
  task center {
    @sky_rows = 0
    @shows_sky = false
    await next_draw()
    Window.scroll("stage", max((@width * 7 / 10 - Window.size().0) / 2, 0), 0)
  }

  <div class="frame" class.ahead={hand.foreseen is not none} class.whole-sky={@shows_sky}>
    <div id="stage" class="stage" style.--least-width="{@width * 7 / 10}px">
      <svg
        id="board"
        class.usable={hand.intent is not none and not hand.is_refused}
        viewBox="0 {-@sky} {@width} {@sky + @height}"
        preserveAspectRatio="xMidYMax meet"
        role="application"
        aria-label="The dungeon"
        aria-description="Aim with the arrow keys, and press Enter to use your tool."
        tabindex="0"
        on.pointerdown={begin_press(event)}
        on.pointermove={hand.aim(cell_of(event))}
        on.pointerup={end_press(event)}
        on.pointercancel={@press = none}
        on.pointerleave={if not event.touch { hand.aim(none) }}
        on.keydown={press_key(event)}
      >
        <Scene
          game={@pictured}
          standing={if hand.foreseen is none { none } else { @planned.plant }}
        />
        <Clippings fallen={hand.clippings}/>
        <Folk
          figures={if hand.foreseen is some(seen) { figures(seen.morning) } else { evening.folk }}
        />
        if not evening.is_showing { <Plans/> }
        <KnotTags plant={@pictured.plant}/>
        if hand.cursor is some(cell) {
          <path
            id="cursor"
            class="cursor"
            transform={at(cell)}
            d="M-19-10v-9h9M10-19h9v9M19 10v9h-9M-10 19h-9v-9"
          />
        }
      </svg>
      <div class="edges" role="img" aria-label="The picture scrolls sideways">
        <div class="more left"><Icon name={icons.chevrons_left}/></div>
        <div class="more right"><Icon name={icons.chevrons_right}/></div>
      </div>
    </div>
    if hand.foreseen is some(seen) { <p class="looking">"Looking at day {seen.morning.day}"</p> }
  </div>
}

// If a cut or the slider empties the sky while it's showing, the button stays for the rest of that
// day.
pub view SkyButton() {
  live is_needed = (ahead.unaimed?.morning else evening.shown).plant.top_row() < 0

  task close_empty_sky {
    restart on evening.shown.day

    if not @is_needed { @shows_sky = false }
  }

  if @is_needed or @shows_sky {
    <button aria-pressed={@shows_sky} on.click={@shows_sky = not @shows_sky}>"Show the sky"</button>
  }
}

// What the pictured day's evening and night will bring, if the move that's aimed at is made.
view Plans() {
  live game = hand.foreseen?.morning else @planned
  live tomorrow = hand.foreseen?.next_morning else @planned.after(:end_day) else @planned

  <Forecast game={@game} tomorrow={@tomorrow}/>
  <Ways game={@game}/>
  if hand.preview is some(after) {
    match hand.move {
      some(:cut(_)) => <CutPreview before={season.game} after={after}/>
      some(:fraying_tie(cell)) if after.plant.tips.has(cell) => <HeldBuds
        plant={after.plant}
        tip={cell}
      />
      else => {}
    }
  }

  if hand.lifted is some(cell) { <LiftedTorch cell={cell}/> }
}
