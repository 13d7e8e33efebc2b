// Guards against a click that was meant for something which has just changed or gone from under the
// pointer. A stem or a knot needs none, since the hand rests after working on it (stance.stet).
import page
import ./evening
import ./pointer

// End the day changes its job when it's pressed, so it ignores the second half of a double click.
pub fn is_second_click(event: PointerEvent) -> Bool { event.click_count == 2 }

// Leaving the cutaway puts a dungeon in its place and takes the page to its top, so the rest of a
// double click may land on a stem or a torch. The whole page reports its clicks here, since a press
// on the picture doesn't say how many came before it.
var did_click_cutaway = false

pub fn watch(event: PointerEvent) {
  if event.click_count < 2 {
    @did_click_cutaway = evening.shown.is_over()
  } else if @did_click_cutaway {
    pointer.drop_press()
  }
}

// Skip ahead may be gone by the time that it's clicked. So for just over a second, a shield takes
// the clicks where it was, whatever has come to that part of the window since.
var skip_was_at: page.Rect? = none

// Call this before the button goes.
pub fn shield_skip_ahead() {
  if page.rect("#skip-ahead") is some(place) { raise_shield(place) }
}

action raise_shield(place: page.Rect) {
  restart if running

  @skip_was_at = place
  await sleep(1100ms)
  @skip_was_at = none
}

pub view Shield() {
  if @skip_was_at is some(place) {
    <div
      class="shield"
      style.left="{place.x}px"
      style.top="{place.y}px"
      style.width="{place.width}px"
      style.height="{place.height}px"
    ></div>
  }
}
