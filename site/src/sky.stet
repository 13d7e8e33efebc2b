// How much of the sky the picture takes in. The pointer never changes that, or the picture would
// move under it.
import ./ahead
import ./evening
import ./rules/dungeon { sky_height }

// Whether Show the sky is on.
pub var is_whole = false

// Otherwise there's only as much as keeps the arrow keys' cursor in the picture.
var rows_for_cursor = 0

// The whole sky has a row to spare for leaves, so that no cut moves the picture.
pub live rows = if @is_whole { sky_height + 1 } else { @rows_for_cursor }

pub fn make_room_for(row: Int) { @rows_for_cursor = max(-row, 0) }

pub fn hide() {
  @rows_for_cursor = 0
  @is_whole = false
}

// If a cut or the slider empties the sky while it's showing, the button stays for the rest of that
// day.
pub view SkyButton() {
  live is_needed = (ahead.unaimed?.morning else evening.shown).plant.top_row() < 0

  task close_empty_sky {
    restart on evening.shown.day

    if not @is_needed { @is_whole = false }
  }

  if @is_needed or @is_whole {
    <button aria-pressed={@is_whole} on.click={@is_whole = not @is_whole}>"Show the sky"</button>
  }
}
