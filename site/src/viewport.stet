// The part of the dungeon that the picture takes in, and where that is on the screen.
import ./pictures/geometry { Point, unit }
import ./season
import ./sky

// These are in the picture's own units. The plan's top left corner is at the origin.
live plan_width = season.game.dungeon.width() * unit
live plan_height = season.game.dungeon.height() * unit
live above_plan = sky.rows * unit

pub live view_box = "0 {-@above_plan} {@plan_width} {@above_plan + @plan_height}"

// The picture is scaled to fit its element, and stands in the middle of the bottom edge.
pub const alignment = "xMidYMax meet"

pub fn point_of(event: PointerEvent) -> Point {
  scale = min(event.width / F64(@plan_width), event.height / F64(@above_plan + @plan_height))
  Point {
    x: (event.x - event.width / 2.0) / scale + F64(@plan_width) / 2.0,
    y: (event.y - event.height) / scale + F64(@plan_height),
  }
}

// Cells that were squeezed into a phone's width would be too small to tap. So the picture keeps
// this many pixels for each column, and scrolls sideways.
const least_column_pixels = 28
pub live least_pixels = season.game.dungeon.width() * least_column_pixels
