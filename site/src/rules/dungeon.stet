// The stonework: what's in each cell, and where the torches hang.
import ./cell { Cell }

// The open air goes on for this many rows above the top of the plan.
pub const sky_height = 9

// A crack is a weak slab that a shoot can push through, which leaves a hole.
pub table Tile | symbol: Char | is_solid: Bool | can_be_stood_on: Bool {
  air          | '.'          | false          | false
  stone        | '#'          | true           | true
  crack        | '~'          | true           | true
  hole         | 'o'          | false          | true
  ladder       | 'H'          | false          | true
  door         | 'D'          | false          | false
}

pub data Dungeon { tiles: List<List<Tile>>, torches: List<Cell> }

// Reads a plan that has a line for each row. A `t` is a torch, and any other symbol that isn't a
// tile's marks a place in the air, for `find_marks` to find.
pub fn Dungeon.new(plan: Str) -> Dungeon {
  tiles = plan.lines().map(line => line.bytes.map(symbol => tile_for(Char(symbol))))
  Dungeon { tiles, torches: find_marks(plan, 't') }
}

fn tile_for(symbol: Char) -> Tile {
  Tile.all.first_where(tile => tile.symbol == symbol) else :air
}

pub fn find_marks(plan: Str, mark: u8) -> List<Cell> {
  var cells = List<Cell>()
  for y, line in plan.lines() {
    for x, symbol in line.bytes {
      if symbol == mark { cells.push(Cell(x, y)) }
    }
  }

  cells
}

pub fn Dungeon.width(self) -> Int { @tiles.first()?.size else 0 }
pub fn Dungeon.height(self) -> Int { @tiles.size }

// There's sky above the plan, and stone on its other sides.
pub fn Dungeon.at(self, cell: Cell) -> Tile {
  if cell.y < 0 {
    return if 0 <= cell.x < @width() { :air } else { :stone }
  }

  row = @tiles.get(cell.y) else return :stone
  row.get(cell.x) else :stone
}

pub fn Dungeon.is_solid(self, cell: Cell) -> Bool { @at(cell).is_solid }

// Whether a slanting step between two cells would clip a corner of the stonework.
pub spec fn Dungeon.clips_corner(self, from: Cell, to: Cell) -> Bool {
  if from.x == to.x or from.y == to.y { return false }
  @at(Cell { x: from.x, y: to.y }) is :stone | :crack
    or @at(Cell { x: to.x, y: from.y }) is :stone | :crack
}

pub fn Dungeon.cuts_corner(self, from: Cell, to: Cell) -> Bool {
  claim result == @clips_corner(from, to)

  from.x != to.x
    and from.y != to.y
    and (@is_solid(Cell(from.x, to.y)) or @is_solid(Cell(to.x, from.y)))
}

spec fn Dungeon.is_in_plan(self, cell: Cell) -> Bool {
  0 <= cell.y < @tiles.size and 0 <= cell.x < @tiles[cell.y].size
}

pub fn Dungeon.cells_where(self, is_wanted: fn(Tile) -> Bool) -> List<Cell> {
  claim every cell: Cell {
    result.has(cell) == (@is_in_plan(cell) and is_wanted(@at(cell)))
  }

  var cells = List<Cell>()
  for y, row in @tiles {
    for x, tile in row {
      invariant every cell: Cell {
        cells.has(cell)
          == ((cell.y < y or (cell.y == y and cell.x < x))
            and @is_in_plan(cell)
            and is_wanted(@at(cell)))
      }

      if is_wanted(tile) { cells.push(Cell(x, y)) }
    }
  }

  cells
}

pub spec fn Dungeon.is_broken_from(self, before: Dungeon, cell: Cell) -> Bool {
  @torches == before.torches and every other: Cell {
    @at(other) == if other == cell and before.at(cell) == :crack { :hole } else { before.at(other) }
  }
}

pub fn Dungeon.break_open(edit self, cell: Cell) {
  claim @is_broken_from(old self, cell)

  if @at(cell) == :crack { @tiles[cell.y][cell.x] = :hole }
}
