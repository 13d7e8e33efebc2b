// Why the crosses from clearing.stet open a way, and why it finds some whenever any would.
part of clearing

// The growth's only obstacles are jammed doors. Each other jammed door can be cut, and bears
// nothing that the growth would have a resident climb.
spec fn is_attainable(dungeon: Dungeon, plant: Plant, growth: Overgrowth) -> Bool {
  (every cell in growth.obstacles { plant.has(cell) and dungeon.at(cell) == :door })
    and (every cell in growth.climbable { plant.is_thick(cell) })
    and every door, piece in plant.pieces {
      if dungeon.at(door) == :door and not growth.obstacles.has(door) {
        piece.parent is not none and every cell in growth.climbable { not plant.bears(door, cell) }
      }
    }
}

// Apart from the undecided doors, the growth is at least as easy to get through as the plant.
spec fn allows_for(dungeon: Dungeon, growth: Overgrowth, undecided: [Cell], plant: Plant) -> Bool {
  (every cell: Cell {
    if plant.is_thick(cell) { growth.climbable.has(cell) }
  })
    and every cell in growth.obstacles {
      dungeon.at(cell) == :door and (plant.has(cell) or undecided.has(cell))
    }
}

// A route with the same ends as the direct one, which meets no obstacle that the direct one
// doesn't.
spec fn is_detour(dungeon: Dungeon, growth: Overgrowth, direct: [Cell], route: [Cell]) -> Bool {
  direct.size > 0
    and is_route(
      dungeon,
      Overgrowth { ..growth, obstacles: Set() },
      route,
      direct[0],
      direct[direct.size - 1],
    )
    and every cell in route { direct.has(cell) or not growth.obstacles.has(cell) }
}

proof fn crosses_open_route(
  dungeon: Dungeon,
  plant: Plant,
  left: Overgrowth,
  crosses: [Cell],
  route: [Cell],
  from: Cell,
  to: Cell,
) {
  require is_attainable(dungeon, plant, left) and is_route(dungeon, left, route, from, to)
  require every cell: Cell {
    crosses.has(cell) == (route.has(cell) and is_obstacle(dungeon, plant, cell))
  }

  claim is_opened_by(dungeon, plant, crosses, route, from, to)

  prove every cell in crosses { not left.obstacles.has(cell) }

  // No cut takes a stem that the route climbs.
  prove every cell in left.climbable { not falls(dungeon, plant, crosses, cell) }
  prove every cell in crosses {
    if dungeon.at(cell) == :door { falls(dungeon, plant, crosses, cell) }
  }

  prove every after: Plant {
    if is_cleared(dungeon, plant, crosses, after) { is_way(dungeon, after, route, from, to) }
  } by {
    if is_cleared(dungeon, plant, crosses, after) {
      route_is_way(dungeon, left, after, route, from, to)
    }
  }
}

proof fn route_is_way(
  dungeon: Dungeon,
  growth: Overgrowth,
  plant: Plant,
  route: [Cell],
  from: Cell,
  to: Cell,
) {
  require is_route(dungeon, growth, route, from, to)
  require every cell in growth.climbable { plant.is_thick(cell) }
  require every cell in route { not is_obstacle(dungeon, plant, cell) }
  claim is_way(dungeon, plant, route, from, to)
}

proof fn way_is_route(
  dungeon: Dungeon,
  growth: Overgrowth,
  plant: Plant,
  route: [Cell],
  from: Cell,
  to: Cell,
) {
  require allows_for(dungeon, growth, [], plant) and is_way(dungeon, plant, route, from, to)
  claim is_route(dungeon, growth, route, from, to)
}

pub proof fn no_route_means_shut(dungeon: Dungeon, growth: Overgrowth, from: Cell, to: Cell) {
  require every route: List<Cell> { not is_route(dungeon, growth, route, from, to) }
  claim every plant: Plant {
    if allows_for(dungeon, growth, [], plant) { is_shut(dungeon, plant, from, to) }
  }

  prove every plant: Plant {
    every route: List<Cell> {
      not (allows_for(dungeon, growth, [], plant) and is_way(dungeon, plant, route, from, to))
    }
  } by {
    if allows_for(dungeon, growth, [], plant) and is_way(dungeon, plant, route, from, to) {
      way_is_route(dungeon, growth, plant, route, from, to)
    }
  }
}

proof fn door_is_spared_or_cut(
  dungeon: Dungeon,
  plant: Plant,
  growth: Overgrowth,
  after_cut: Overgrowth,
  undecided: [Cell],
) {
  require undecided.size > 0
  require every cell: Cell {
    after_cut.obstacles.has(cell) == (growth.obstacles.has(cell) and cell != undecided[0])
      and after_cut.climbable.has(cell)
        == (growth.climbable.has(cell) and not plant.bears(undecided[0], cell))
  }

  claim every after: Plant {
    if is_pruned(plant, after) and allows_for(dungeon, growth, undecided, after) {
      allows_for(dungeon, growth, undecided[1..], after)
        or allows_for(dungeon, after_cut, undecided[1..], after)
    }
  }

  prove every after: Plant {
    every cell: Cell {
      if is_pruned(plant, after) and after.has(cell) and plant.bears(undecided[0], cell) {
        after.has(undecided[0])
      }
    }
  } by {
    if is_pruned(plant, after) and after.has(cell) and plant.bears(undecided[0], cell) {
      stem_below_is_left(plant, after, undecided[0], cell)
    }
  }
}

proof fn stem_below_is_left(plant: Plant, after: Plant, low: Cell, high: Cell) {
  require is_pruned(plant, after) and after.has(high) and plant.bears(low, high)
  claim after.has(low)
  decreases plant.pieces[high].depth

  if low != high and plant.pieces[high].parent is some(parent) {
    stem_below_is_left(plant, after, low, parent)
  }
}
