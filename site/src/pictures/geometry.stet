// From cells to the picture's own units.
import ../rules/cell { Cell }

pub const unit = 40

pub data Point { x: F64, y: F64 }
pub Point is vector

pub fn Point.length(self) -> F64 { @x.hypot(@y) }
pub fn Point.degrees(self) -> F64 { @y.atan2(@x).to_degrees() }
pub fn Point.coordinates(self) -> Text { "{@x.round_to(1)} {@y.round_to(1)}" }
pub fn Point.translation(self) -> Text { "translate({@coordinates()})" }

pub fn Point.cell(self) -> Cell {
  Cell(
    (@x / F64(unit)).floor().to_int_clamped(-99, 99),
    (@y / F64(unit)).floor().to_int_clamped(-99, 99),
  )
}

pub fn middle(cell: Cell) -> Point {
  Point { x: (F64(cell.x) + 0.5) * F64(unit), y: (F64(cell.y) + 0.5) * F64(unit) }
}

// A transform that puts the origin in the middle of a cell.
pub fn at(cell: Cell) -> Text { middle(cell).translation() }

// A number from -1 to 1 that looks random, but is always the same for a cell and a salt.
pub fn wobble(cell: Cell, salt: Int) -> F64 {
  noise = (F64(cell.x) * 12.9898 + F64(cell.y) * 78.233 + F64(salt) * 37.719).sin() * 43758.5453
  (noise - noise.floor()) * 2.0 - 1.0
}

// A path that covers these cells.
pub fn area(cells: [Cell]) -> Text {
  cells.map(cell => "M{cell.x * unit} {cell.y * unit}h{unit}v{unit}h-{unit}z").join("")
}

expect at(Cell(2, -1)) == "translate(100 -20)"
expect Point { x: 79.9, y: -0.1 }.cell() == Cell(1, -1)
expect area([Cell(1, 2)]) == "M40 80h40v40h-40z"
