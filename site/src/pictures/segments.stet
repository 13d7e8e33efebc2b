// Turns the beanstalk's cells into curves.
import ../rules/cell { Cell }
import ../rules/game { ground_row }
import ../rules/plant { Piece, Plant, thick_girth }
import ./geometry { Point, middle, wobble }

// The curve from a piece's parent to the piece, which ends at `joint` and points along `degrees`.
pub data Segment {
  key cell: Cell,
  path: Text,
  joint: Point,
  degrees: F64,
  width: F64,
  is_thick: Bool,
  is_root: Bool,
  is_last: Bool,
}

// A transform that puts the origin at the joint, with x running along the stem.
pub fn Segment.placement(self) -> Text { "{@joint.translation()} rotate({@degrees.round()})" }

// Each joint is a little off the middle of its cell, so that the stems don't show the grid. Out of
// doors, where a stem would run dead straight, it sways as well.
pub fn joint_of(cell: Cell) -> Point {
  sway = if cell.y < ground_row { (F64(cell.y) * 1.1).sin() * 13.0 } else { 0.0 }
  middle(cell) + Point { x: wobble(cell, 1) * 5.0 + sway, y: wobble(cell, 2) * 5.0 }
}

pub fn segments(plant: Plant) -> List<Segment> {
  leaders = leading_children(plant)
  plant.pieces.map((cell, piece) => {
    (start, end) = (start_of(cell, piece), joint_of(cell))
    pull = (end - start).length() / 3.0
    leaving = piece.parent.map(parent => heading(plant, leaders, parent))
      else Point { x: 0.0, y: -1.0 }
    arriving = heading(plant, leaders, cell)
    controls = [start + leaving * pull, end - arriving * pull]
    Segment {
      cell,
      path: "M{start.coordinates()}C{controls.map(point => point.coordinates()).join(" ")} {end.coordinates()}",
      joint: end,
      degrees: arriving.degrees(),
      width: width_of(piece),
      is_thick: piece.is_thick(),
      is_root: piece.parent is none,
      is_last: not leaders.has(cell),
    }
  })
}

// A root comes out of the floor.
fn start_of(cell: Cell, piece: Piece) -> Point {
  piece.parent.map(joint_of) else middle(cell) + Point { x: 0.0, y: 14.0 }
}

// Maps each piece to its oldest child, into which its curve runs on.
fn leading_children(plant: Plant) -> Map<Cell, Cell> {
  var leaders = Map<Cell, Cell>()
  for cell, piece in plant.pieces {
    if piece.parent is some(parent) and not leaders.has(parent) { leaders[parent] = cell }
  }

  leaders
}

// The way that the stem points at a joint, as a vector of length 1.
fn heading(plant: Plant, leaders: Map<Cell, Cell>, cell: Cell) -> Point {
  ahead = joint_of(leaders.get(cell) else cell)
  along = ahead - start_of(cell, plant.pieces[cell])
  along / along.length()
}

// The width jumps where a stem becomes thick, so that it's plain which stems can be climbed.
fn width_of(piece: Piece) -> F64 {
  if not piece.is_thick() { return 3.5 + F64(piece.girth) * 0.6 }
  min(12.0 + F64(piece.girth - thick_girth).sqrt() * 1.3, 23.0).round_to(1)
}
