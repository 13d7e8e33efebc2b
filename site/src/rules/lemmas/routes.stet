// Why the search in routes.stet finds a route whenever there is one.
part of routes

spec fn is_trail(
  dungeon: Dungeon,
  growth: Overgrowth,
  came_from: Map<Cell, Cell>,
  from: Cell,
) -> Bool {
  every cell, before in came_from {
    can_stand(dungeon, growth, cell)
      and came_from.has(before)
      and (cell == from or can_step(dungeon, growth, before, cell))
  }
}

spec fn is_explored(
  dungeon: Dungeon,
  growth: Overgrowth,
  came_from: Map<Cell, Cell>,
  cell: Cell,
) -> Bool {
  every next: Cell {
    if can_step(dungeon, growth, cell, next) { came_from.has(next) }
  }
}

spec fn is_closed(dungeon: Dungeon, growth: Overgrowth, came_from: Map<Cell, Cell>) -> Bool {
  every cell, _ in came_from { is_explored(dungeon, growth, came_from, cell) }
}

// No walk leaves the cells that were reached, if no single step does.
proof fn stays_within(
  dungeon: Dungeon,
  growth: Overgrowth,
  came_from: Map<Cell, Cell>,
  route: [Cell],
  at: Int,
) {
  require 0 <= at < route.size and came_from.has(route[0]) and is_closed(dungeon, growth, came_from)
  require every i in 1..route.size { can_step(dungeon, growth, route[i - 1], route[i]) }
  claim came_from.has(route[at])
  decreases at

  if at > 0 { stays_within(dungeon, growth, came_from, route, at - 1) }
}
