// Where a resident can walk and climb.
import ./cell { Cell }
import ./dungeon { Dungeon }
import ./plant { Plant }
import ./way { is_safe, is_stride, is_way }

part lemmas/routes

// What the beanstalk does to the ways through the dungeon.
pub data Overgrowth { obstacles: Set<Cell>, climbable: Set<Cell> }

// A green stem is a tangle that nobody can pass, unless it's tied back. Any stem jams a door.
pub fn is_obstacle(dungeon: Dungeon, plant: Plant, cell: Cell) -> Bool {
  plant.has(cell)
    and (dungeon.at(cell) == :door or not (plant.is_thick(cell) or plant.ties.has(cell)))
}

pub fn Overgrowth.new(dungeon: Dungeon, plant: Plant) -> Overgrowth {
  claim every cell: Cell {
    result.obstacles.has(cell) == is_obstacle(dungeon, plant, cell)
  }

  claim every cell: Cell { result.climbable.has(cell) == plant.is_thick(cell) }

  cells = Set.of(plant.pieces.keys())
  Overgrowth {
    obstacles: cells.filter(cell => is_obstacle(dungeon, plant, cell)),
    climbable: cells.filter(cell => plant.is_thick(cell)),
  }
}

// A resident needs room, and a floor, a ladder or a thick stem to hold them up.
fn can_stand(dungeon: Dungeon, growth: Overgrowth, cell: Cell) -> Bool {
  not dungeon.is_solid(cell)
    and not growth.obstacles.has(cell)
    and (growth.climbable.has(cell)
      or dungeon.at(cell) == :ladder
      or dungeon.at(cell.offset(0, 1)).can_be_stood_on)
}

// Going up or down takes a ladder or a thick stem, and only a stem can be climbed on the slant.
fn can_step(dungeon: Dungeon, growth: Overgrowth, from: Cell, to: Cell) -> Bool {
  if not (from.touches(to) and can_stand(dungeon, growth, to)) { return false }
  if from.y == to.y { return true }
  is_on_ladder = from.x == to.x and (dungeon.at(from) == :ladder or dungeon.at(to) == :ladder)
  is_on_stem = growth.climbable.has(from) or growth.climbable.has(to)
  is_on_ladder or (is_on_stem and not dungeon.cuts_corner(from, to))
}

pub spec fn is_route(
  dungeon: Dungeon,
  growth: Overgrowth,
  route: [Cell],
  from: Cell,
  to: Cell,
) -> Bool {
  route.size > 0
    and route[0] == from
    and route[route.size - 1] == to
    and (every cell in route { can_stand(dungeon, growth, cell) })
    and every i in 1..route.size { can_step(dungeon, growth, route[i - 1], route[i]) }
}

// A route through the dungeon as it really is.
pub fn find_way(dungeon: Dungeon, plant: Plant, from: Cell, to: Cell) -> List<Cell>? {
  claim if result is some(route) { is_way(dungeon, plant, route, from, to) }
  claim if result is none {
    every route: List<Cell> { not is_way(dungeon, plant, route, from, to) }
  }

  growth = Overgrowth(dungeon, plant)
  prove every cell: Cell {
    can_stand(dungeon, growth, cell) == is_safe(dungeon, plant, cell)
  }

  prove every a: Cell {
    every b: Cell {
      can_step(dungeon, growth, a, b)
        == (is_safe(dungeon, plant, b) and is_stride(dungeon, plant, a, b))
    }
  }

  prove every route: List<Cell> {
    is_route(dungeon, growth, route, from, to) == is_way(dungeon, plant, route, from, to)
  }

  find_route(dungeon, growth, from, to)
}

// Finds a route with the fewest steps, by searching outward from where it starts.
pub fn find_route(dungeon: Dungeon, growth: Overgrowth, from: Cell, to: Cell) -> List<Cell>? {
  claim if result is some(route) { is_route(dungeon, growth, route, from, to) }
  claim if result is none {
    every route: List<Cell> { not is_route(dungeon, growth, route, from, to) }
  }

  if not can_stand(dungeon, growth, from) { return none }
  came_from = explore(dungeon, growth, from)
  if not came_from.has(to) {
    prove every route: List<Cell> { not is_route(dungeon, growth, route, from, to) } by {
      if is_route(dungeon, growth, route, from, to) {
        stays_within(dungeon, growth, came_from, route, route.size - 1)
      }
    }

    return none
  }

  var route: List<Cell> = [to]
  while route[0] != from {
    invariant route.size > 0 and came_from.has(route[0])
    invariant is_route(dungeon, growth, route, route[0], to)

    route.insert(0, came_from[route[0]])
  }

  route
}

// Maps each cell that can be reached to the one before it on the way there.
fn explore(dungeon: Dungeon, growth: Overgrowth, from: Cell) -> Map<Cell, Cell> {
  require can_stand(dungeon, growth, from)
  claim result.has(from)
    and is_trail(dungeon, growth, result, from)
    and is_closed(dungeon, growth, result)

  var came_from = Map<Cell, Cell>(), queue: List<Cell> = [from], done = 0
  came_from[from] = from
  while done < queue.size {
    invariant 0 <= done <= queue.size and came_from.has(from)
    invariant is_trail(dungeon, growth, came_from, from)
    invariant every cell: Cell { came_from.has(cell) == queue.has(cell) }
    invariant every i in 0..done { is_explored(dungeon, growth, came_from, queue[i]) }

    here = queue[done]
    steps = here.neighbors()
      .filter(next => not came_from.has(next) and can_step(dungeon, growth, here, next))
    link_all(edit came_from, steps, here)
    queue.append(steps)
    done += 1
  }

  came_from
}

fn link_all(edit came_from: Map<Cell, Cell>, cells: [Cell], before: Cell) {
  claim every cell: Cell {
    came_from.get(cell) == if cells.has(cell) { some(before) } else { (old came_from).get(cell) }
  }

  for cell in cells { came_from[cell] = before }
}
