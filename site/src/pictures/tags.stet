// The tag on each knot, with the nights that it has left. A click on a tag means its knot, so its
// drawing and its reach both come from the sizes here.
import ../rules/cell { Cell }
import ../rules/plant { Knot, Plant }
import ./geometry { Point, at, middle }

// From the middle of a cell to the middle of its tag.
const offset = Point { x: 16.0, y: 11.0 }

const outline_width = 1.5
const round_radius = 11.0

// On a knot's last day, its tag has these corners.
const ragged_corners = [
  (0, -14), (3, -10), (8, -11), (9, -6), (13, -4), (11, 0), (13, 4), (9, 6), (8, 11), (3, 10),
  (0, 14), (-3, 10), (-8, 11), (-9, 6), (-13, 4), (-11, 0), (-13, -4), (-9, -6), (-8, -11),
  (-3, -10),
].map(((x, y)) => Point { x: F64(x), y: F64(y) })

const ragged_path = "M{ragged_corners.map(corner => corner.coordinates()).join("L")}z"

const ragged_radius =
  ragged_corners.map(corner => corner.length()).max() else panic("a ragged tag has corners")

// A click may miss a round tag by the width of its outline. A ragged one needs less of a margin,
// since only its points get that far out.
const round_reach = round_radius + outline_width
const ragged_reach = ragged_radius + 0.5

const narrow_window = "(width <= 56rem)"
var is_narrow = Window.matches_media(narrow_window)

task follow_window {
  loop {
    await Window.wait_for(["resize"])
    @is_narrow = Window.matches_media(narrow_window)
  }
}

// A phone's picture is small, and smaller still with the sky, so its tags take more of it.
pub fn tag_scale(shows_sky: Bool) -> F64 {
  if not @is_narrow { return 1.0 }
  if shows_sky { 1.8 } else { 1.35 }
}

// How far a point is from the middle of a cell's tag.
pub fn tag_distance(cell: Cell, point: Point) -> F64 { (middle(cell) + offset - point).length() }

// How far from its middle a knot's tag takes clicks, at a scale of 1. With no knot, it's the most
// that any does.
pub fn tag_reach(knot: Knot?) -> F64 {
  if knot?.is_last_night() == false { round_reach } else { ragged_reach }
}

// These are drawn apart from the stalk, so that they stay upright and nothing that's drawn after it
// hides them.
pub view KnotTags(plant: Plant, shows_sky: Bool = false) {
  for cell, knot in plant.ties key cell {
    <g
      class="knot"
      class.frayed={knot.is_last_night()}
      transform="{at(cell)} {offset.translation()} scale({tag_scale(shows_sky)})"
      stroke-width={outline_width}
    >
      if knot.is_last_night() { <path d={ragged_path}/> } else { <circle r={round_radius}/> }
      <text>
        {if knot is :fraying(nights) { "{nights}" } else { "∞" }}
      </text>
    </g>
  }
}

expect (round_reach, ragged_reach) == (12.5, 14.5)
