// The dungeon as something to point at.
import icons { Icon }
import ./ahead
import ./evening
import ./hand
import ./keys
import ./pictured
import ./pictures/folk { Folk, Ways }
import ./pictures/geometry { Point, at }
import ./pictures/previews { CutPreview, Forecast, HeldBuds, LiftedTorch }
import ./pictures/scene { Scene }
import ./pictures/stalk { Clippings }
import ./pictures/tags { KnotTags }
import ./rules/cell { Cell }
import ./season
import ./sky
import ./targets { cell_of }
import ./viewport

// `start` is in the window's pixels, and `shown_before` is the aim that a swipe goes back to.
data Press { pointer: Int, start: Point, cell: Cell, is_lifting: Bool, shown_before: Cell? }

// A tap may slip this many pixels, which is as far as a browser lets it before it scrolls.
const tap_slip = 16.0

var press: Press? = none

// Only a mouse's aim goes when it leaves the picture. A browser may report a mouse leaving along
// with a stylus, so this says which of them aimed.
var is_mouse_aiming = false

fn is_mouse(event: PointerEvent) -> Bool { not event.touch and not event.pen }

fn window_point(event: PointerEvent) -> Point { Point { x: event.client_x, y: event.client_y } }

// The press that this pointer is making. Of several fingers, only the latest counts.
fn press_of(event: PointerEvent) -> Press? {
  if @press is some(press) and press.pointer == event.id { press } else { none }
}

// A tap that slips still counts where it landed.
fn Press.cell_now(self, event: PointerEvent) -> Cell {
  is_tap = not is_mouse(event) and (window_point(event) - @start).length() < tap_slip
  if is_tap { @cell } else { cell_of(event) }
}

// A torch is lifted at once, so that it can be dragged.
fn begin_press(event: PointerEvent) {
  if event.button != 0 { return }
  if evening.is_showing { return evening.skip() }
  @is_mouse_aiming = is_mouse(event)
  cell = cell_of(event)
  shown_before = hand.stance.shown_cell()
  hand.aim(cell)
  is_lifting = hand.intent is some(:lift_torch(_))
  if is_lifting { hand.act() }
  @press = Press { pointer: event.id, start: window_point(event), cell, is_lifting, shown_before }
}

fn move_pointer(event: PointerEvent) {
  @is_mouse_aiming = is_mouse(event)
  if press_of(event) is some(began) { return hand.aim(began.cell_now(event)) }
  is_hovering = is_mouse(event) or (event.pen and event.pressure == 0.0)
  if is_hovering { hand.show(cell_of(event)) }
}

// A finger or a stylus may not have hovered, so its first tap only shows, and its second one acts.
// Acting with a hand that's resting only wakes it.
fn end_press(event: PointerEvent) {
  began = press_of(event) else return
  @press = none
  cell = began.cell_now(event)
  hand.aim(cell)
  if cell == began.cell {
    if not began.is_lifting and (is_mouse(event) or hand.stance is :shown(_) | :resting(_, _)) {
      hand.act()
    }

    hand.show(cell)
  } else if hand.lifted == began.cell {
    hand.act()
  }
}

// The browser has taken the touch, usually to scroll, so it wasn't meant for the dungeon.
fn cancel_press(event: PointerEvent) {
  began = press_of(event) else return
  @press = none
  if began.is_lifting { hand.let_go() }
  if began.shown_before is some(cell) { hand.show(cell) } else { hand.aim(none) }
}

pub fn drop_press() {
  @press = none
  hand.let_go()
}

pub view Board() {
  // A dungeon opens with no sky. On a phone it's scrolled to its middle, where the beanstalk
  // starts.
  task open {
    sky.hide()
    await next_draw()
    Window.scroll("stage", max((viewport.least_pixels - Window.size().0) / 2, 0), 0)
  }

  <div class="frame" class.ahead={pictured.is_ahead}>
    <div id="stage" class="stage" style.--least-width="{viewport.least_pixels}px">
      <svg
        id="board"
        class.usable={hand.intent is not none and not hand.is_refused}
        viewBox={viewport.view_box}
        preserveAspectRatio={viewport.alignment}
        role="application"
        aria-label="The dungeon"
        aria-description="Aim with the arrow keys, and press Enter to use your tool."
        tabindex="0"
        on.pointerdown={begin_press(event)}
        on.pointermove={move_pointer(event)}
        on.pointerup={end_press(event)}
        on.pointercancel={cancel_press(event)}
        on.pointerleave={if is_mouse(event) and @is_mouse_aiming { hand.aim(none) }}
        on.keydown={keys.press_on_board(event)}
      >
        <Scene game={pictured.scene} standing={pictured.standing}/>
        <Clippings fallen={hand.clippings}/>
        <Folk figures={pictured.folk}/>
        if not evening.is_showing { <Plans/> }
        <KnotTags plant={pictured.scene.plant} shows_sky={sky.is_whole}/>
        if hand.cursor is some(cell) {
          <path
            id="cursor"
            class="cursor"
            transform={at(cell)}
            d="M-19-10v-9h9M10-19h9v9M19 10v9h-9M-10 19h-9v-9"
          />
        }
      </svg>
      <div class="edges" role="img" aria-label="The picture scrolls sideways">
        <div class="more left"><Icon name={icons.chevrons_left}/></div>
        <div class="more right"><Icon name={icons.chevrons_right}/></div>
      </div>
    </div>
    if pictured.is_ahead {
      <p class="looking">"Looking at day {pictured.morning.day}"</p>
    }
  </div>
}

// What the pictured day's evening and night will bring, if the move that's aimed at is made.
view Plans() {
  <Forecast game={pictured.plans.morning} tomorrow={pictured.plans.next_morning}/>
  <Ways game={pictured.plans.morning}/>
  if hand.preview is some(after) {
    match hand.move {
      some(:cut(_)) => <CutPreview before={season.game} after={after}/>
      some(:fraying_tie(cell)) if after.plant.tips.has(cell) => <HeldBuds
        plant={after.plant}
        tip={cell}
      />
      else => {}
    }
  }

  if hand.lifted is some(cell) { <LiftedTorch cell={cell}/> }
}
