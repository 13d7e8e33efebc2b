// What it means for a way to be open, worded from the tiles and the pieces themselves. None of this
// is run, and none of it calls the search or its tests of a step.
import ./cell { Cell }
import ./dungeon { Dungeon }
import ./plant { Plant }

spec fn has_thick_stem(plant: Plant, cell: Cell) -> Bool {
  plant.pieces.get(cell) is some(piece) and piece.girth >= 6
}

// Whether a resident can be in a cell.
pub spec fn is_safe(dungeon: Dungeon, plant: Plant, cell: Cell) -> Bool {
  tile = dungeon.at(cell)
  has_footing =
    tile == :ladder or dungeon.at(cell.offset(0, 1)) is :stone | :crack | :hole | :ladder
  if tile is :stone | :crack { return false }
  if not plant.has(cell) { return has_footing }
  tile != :door and (has_thick_stem(plant, cell) or (plant.ties.has(cell) and has_footing))
}

// Residents walk sideways. They climb straight up or down with a ladder or a thick stem at either
// end, and on the slant only with a thick stem, and clear of the stonework.
pub spec fn is_stride(dungeon: Dungeon, plant: Plant, from: Cell, to: Cell) -> Bool {
  has_stem = has_thick_stem(plant, from) or has_thick_stem(plant, to)
  match ((to.x - from.x).abs(), (to.y - from.y).abs()) {
    (1, 0) => true
    (0, 1) => has_stem or dungeon.at(from) == :ladder or dungeon.at(to) == :ladder
    (1, 1) => has_stem and not dungeon.clips_corner(from, to)
    else => false
  }
}

pub spec fn is_way(dungeon: Dungeon, plant: Plant, route: [Cell], from: Cell, to: Cell) -> Bool {
  route.size > 0
    and route[0] == from
    and route[route.size - 1] == to
    and (every cell in route { is_safe(dungeon, plant, cell) })
    and every i in 1..route.size { is_stride(dungeon, plant, route[i - 1], route[i]) }
}

// Each cross is on a stem, and none asks for a bean to be cut.
spec fn can_clear(dungeon: Dungeon, plant: Plant, crosses: [Cell]) -> Bool {
  every cross in crosses {
    plant.has(cross) and (dungeon.at(cross) != :door or plant.pieces[cross].parent is not none)
  }
}

// Whether a piece goes when each crossed stem that's in a doorway is cut.
pub spec fn falls(dungeon: Dungeon, plant: Plant, crosses: [Cell], cell: Cell) -> Bool {
  any cross in crosses { dungeon.at(cross) == :door and plant.bears(cross, cell) }
}

// The beanstalk after those cuts, with each other crossed stem that's left tied.
pub spec fn is_cleared(dungeon: Dungeon, before: Plant, crosses: [Cell], after: Plant) -> Bool {
  every cell: Cell {
    if falls(dungeon, before, crosses, cell) {
      not after.has(cell)
    } else {
      after.pieces.get(cell) == before.pieces.get(cell)
        and after.ties.has(cell) == (before.ties.has(cell) or crosses.has(cell))
    }
  }
}

pub spec fn is_opened_by(
  dungeon: Dungeon,
  plant: Plant,
  crosses: [Cell],
  route: [Cell],
  from: Cell,
  to: Cell,
) -> Bool {
  can_clear(dungeon, plant, crosses) and every after: Plant {
    if is_cleared(dungeon, plant, crosses, after) { is_way(dungeon, after, route, from, to) }
  }
}

// Whatever is cut or tied, the beans are left, and each piece that's left is unchanged.
pub spec fn is_pruned(before: Plant, after: Plant) -> Bool {
  (every cell, piece in after.pieces { before.pieces.get(cell) == piece })
    and every cell, piece in before.pieces { piece.parent is not none or after.has(cell) }
}

pub spec fn is_shut(dungeon: Dungeon, plant: Plant, from: Cell, to: Cell) -> Bool {
  every route: List<Cell> { not is_way(dungeon, plant, route, from, to) }
}

pub spec fn is_beyond_clearing(dungeon: Dungeon, plant: Plant, from: Cell, to: Cell) -> Bool {
  every after: Plant {
    if is_pruned(plant, after) { is_shut(dungeon, after, from, to) }
  }
}
