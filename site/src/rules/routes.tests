import ./dungeon { find_marks }

// Grows a stem through the cells, in order.
pub fn stem_through(cells: [(Int, Int)]) -> Plant {
  stem = cells.map(((x, y)) => Cell(x, y))
  var plant = Plant(stem[..1])
  for i in 1..stem.size { plant.extend(stem[i - 1], stem[i]) }
  plant
}

// The route from the plan's `a` to its `z`.
fn route_in(plan: Str, plant: Plant) -> List<(Int, Int)>? {
  dungeon = Dungeon(plan)
  (from, to) = (find_marks(plan, 'a')[0], find_marks(plan, 'z')[0])
  route = try find_route(dungeon, Overgrowth(dungeon, plant), from, to)
  route.map(cell => (cell.x, cell.y))
}

const corridor = """
  ...#......
  a..D..z...
  ##########
  """

test "a green stem blocks the floor until it's tied back, but not if it's overhead" {
  var plant = stem_through([(1, 1)])
  expect route_in(corridor, plant) is none
  plant.tie(Cell(1, 1), :fraying(3))
  expect route_in(corridor, plant)?.size == 7
  expect route_in(corridor, stem_through([(1, 0)]))?.size == 7
}

test "a stem jams a door even if it's tied or thick" {
  var tied = stem_through([(3, 1)])
  tied.tie(Cell(3, 1), :fraying(3))
  expect route_in(corridor, tied) is none

  rest = [(4, 1), (5, 0), (6, 0), (7, 0), (8, 0), (9, 0), (9, 1)]
  thick = stem_through([(3, 1)] + rest)
  expect thick.is_thick(Cell(3, 1)) and route_in(corridor, thick) is none
}

test "a ladder joins two floors, and nobody crosses a pit" {
  expect route_in("z..\n#H#\naH.\n###", Plant([])) == [(0, 2), (1, 2), (1, 1), (1, 0), (0, 0)]
  expect route_in("a.z\n#.#\n###", Plant([])) is none
  expect route_in("a.z\n#o#\n#.#", Plant([]))?.size == 3
}

const two_floors = """
  .....z
  ###o##
  ......
  ......
  a.....
  ######
  """

test "a stem is a ladder only once it's thick all the way up" {
  way_up: List<(Int, Int)> = [(1, 4), (2, 3), (3, 2), (3, 1), (3, 0)]
  var plant = stem_through(way_up + List.filled_by(5, i => (3, -1 - i)))
  expect route_in(two_floors, plant) is none
  plant.extend(Cell(3, -5), Cell(3, -6))
  expect route_in(two_floors, plant) == [(0, 4)] + way_up + [(4, 0), (5, 0)]
}

test "nobody climbs slantwise through the corner of a ceiling" {
  growth = Overgrowth { obstacles: Set(), climbable: Set.of([Cell(2, 3), Cell(2, 2), Cell(3, 1)]) }
  expect find_route(Dungeon(two_floors), growth, Cell(0, 4), Cell(2, 2))?.size == 4
  expect find_route(Dungeon(two_floors), growth, Cell(0, 4), Cell(3, 1)) is none
}

test "a ladder or a thick stem is climbed down as well as up, and a ladder never on the slant" {
  expect route_in("a..\n#H#\nzH.\n###", Plant([])) == [(0, 0), (1, 0), (1, 1), (1, 2), (0, 2)]
  expect route_in(".z\n.H\na.\n##", Plant([])) == [(0, 2), (1, 2), (1, 1), (1, 0)]

  way_up: List<(Int, Int)> = [(1, 4), (2, 3), (3, 2), (3, 1), (3, 0)]
  plant = stem_through(way_up + List.filled_by(6, i => (3, -1 - i)))
  expect find_way(Dungeon(two_floors), plant, Cell(3, 0), Cell(0, 4))?.map(cell => (cell.x, cell.y))
    == way_up.reversed() + [(0, 4)]
}
