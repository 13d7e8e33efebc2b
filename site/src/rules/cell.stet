import json { Json }

// A square of the dungeon's cross-section. x runs to the right, and y runs down.
pub data Cell { x: Int, y: Int }
pub Cell is Json

pub fn Cell.new(x: Int, y: Int) -> Cell { Cell { x, y } }

pub fn Cell.offset(self, across: Int, down: Int) -> Cell { Cell(@x + across, @y + down) }

// Whether two different cells share a side or a corner.
pub fn Cell.touches(self, other: Cell) -> Bool {
  claim result == (max((@x - other.x).abs(), (@y - other.y).abs()) == 1)

  self != other and -1 <= @x.saturating_sub(other.x) <= 1 and -1 <= @y.saturating_sub(other.y) <= 1
}

// The sides come first, so that a search prefers a straight step to a slanting one.
pub fn Cell.neighbors(self) -> List<Cell> {
  claim every other: Cell { result.has(other) == @touches(other) }

  [
    @offset(0, -1), @offset(-1, 0), @offset(1, 0), @offset(0, 1),
    @offset(-1, -1), @offset(1, -1), @offset(-1, 1), @offset(1, 1),
  ]
}

// The square of the distance between two cells, for claims, where it can't overflow.
pub spec fn gap(a: Cell, b: Cell) -> Int { (a.x - b.x) * (a.x - b.x) + (a.y - b.y) * (a.y - b.y) }

pub fn Cell.squared_distance(self, other: Cell) -> Int {
  claim result == gap(self, other)

  (@x - other.x) * (@x - other.x) + (@y - other.y) * (@y - other.y)
}

expect Cell(1, 2).squared_distance(Cell(4, -2)) == 25
