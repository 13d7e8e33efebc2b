// Turns what a mouse, a finger or a stylus does on the picture into aims and moves.
import ./evening
import ./hand
import ./pictures/geometry { Point }
import ./rules/cell { Cell }
import ./stance { Stance }
import ./targets { cell_of }

type Device = mouse | finger | stylus

// What a press turns out to have been, once it ends. The first three end on the cell where they
// began, and the last two on another.
type Gesture = click | tap | torch_lift | torch_drag | slide

// A finger or a stylus may not have hovered, so its first tap only shows, and its second one acts.
table acts(gesture: Gesture, stance: Stance) -> Bool {
  :click or :torch_drag | _                           => true
  :tap                  | :shown(_) or :resting(_, _) => true
  :tap                  | :away or :unshown(_)        => false
  :torch_lift or :slide | _                           => false
}

// `start` is in the window's pixels, and `before` is what a swipe goes back to.
data Press { pointer: Int, start: Point, cell: Cell, before: Stance, did_lift_torch: Bool }

// A tap may slip this many pixels, which is as far as a browser lets it before it scrolls.
const tap_slip = 16.0

var press: Press? = none

// What last pressed or moved over the picture.
var last_device: Device? = none

// A torch is lifted at once, so that it can be dragged.
pub fn begin_press(event: PointerEvent) {
  if event.button != 0 { return }
  if evening.is_showing { return evening.skip() }
  @last_device = device(event)
  (cell, before) = (cell_of(event), hand.stance)
  hand.aim(cell)
  did_lift_torch = hand.intent is some(:lift_torch(_))
  if did_lift_torch { hand.act() }
  @press = Press { pointer: event.id, start: window_point(event), cell, before, did_lift_torch }
}

pub fn move(event: PointerEvent) {
  @last_device = device(event)
  if press_of(event) is some(began) { return hand.aim(began.cell_now(event)) }
  is_hovering = device(event) == :mouse or (device(event) == :stylus and event.pressure == 0.0)
  if is_hovering { hand.show(cell_of(event)) }
}

pub fn end_press(event: PointerEvent) {
  began = press_of(event) else return
  @press = none
  cell = began.cell_now(event)
  hand.aim(cell)
  if acts(began.gesture(device(event), cell), hand.stance) { hand.act() }
  if cell == began.cell { hand.show(cell) }
}

// The browser has taken the touch, usually to scroll, so it wasn't meant for the dungeon.
pub fn cancel_press(event: PointerEvent) {
  began = press_of(event) else return
  @press = none
  if began.did_lift_torch { hand.let_go() }
  if began.before.shown_cell() is some(cell) { hand.show(cell) } else { hand.aim(none) }
}

// The press that's under way does nothing when it ends.
pub fn drop_press() {
  @press = none
  hand.let_go()
}

// Only a mouse's aim goes when it leaves the picture. A browser may report a mouse leaving along
// with a stylus, so it also has to be the mouse that was there last.
pub fn leave(event: PointerEvent) {
  if device(event) == :mouse and @last_device == :mouse { hand.aim(none) }
}

fn device(event: PointerEvent) -> Device {
  if event.touch { return :finger }
  if event.pen { :stylus } else { :mouse }
}

fn window_point(event: PointerEvent) -> Point { Point { x: event.client_x, y: event.client_y } }

// The press that this pointer is making. Of several fingers, only the latest counts.
fn press_of(event: PointerEvent) -> Press? {
  if @press is some(press) and press.pointer == event.id { press } else { none }
}

// A tap that slips still counts where it landed.
fn Press.cell_now(self, event: PointerEvent) -> Cell {
  is_tap = device(event) != :mouse and (window_point(event) - @start).length() < tap_slip
  if is_tap { @cell } else { cell_of(event) }
}

fn Press.gesture(self, made_by: Device, ended_on: Cell) -> Gesture {
  if ended_on != @cell {
    return if hand.lifted == @cell { :torch_drag } else { :slide }
  }

  if @did_lift_torch { return :torch_lift }
  if made_by == :mouse { :click } else { :tap }
}
