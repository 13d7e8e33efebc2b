// A stem that runs to the right from a root at (0, 0), with its tip at (length, 0).
pub fn straight_stem(length: Int) -> Plant {
  var plant = Plant([Cell(0, 0)])
  for x in 0..length { plant.extend(Cell(x, 0), Cell(x + 1, 0)) }
  plant
}

fn columns(cells: Set<Cell>) -> List<Int> { cells.map(cell => cell.x).sorted() }

test "a bud sleeps nine pieces below a tip, and wakes at ten" {
  var plant = straight_stem(11)
  plant.wake_buds()
  expect columns(plant.buds) == [2, 4, 6, 8, 10]
  plant.extend(Cell(11, 0), Cell(12, 0))
  plant.wake_buds()
  expect columns(plant.tips) == [2, 12]
  expect columns(plant.buds) == [4, 6, 8, 10, 12]
}

test "snipping one tip releases every bud that it held, and the stump's" {
  var plant = straight_stem(8)
  plant.cut(Cell(8, 0))
  plant.wake_buds()
  expect columns(plant.tips) == [2, 4, 6, 7]
  expect plant.buds.is_empty()
}

// The stem forks at (4, 0), where a shoot runs up to (4, -2), and carries on to (7, 0).
fn forked_stem() -> Plant {
  var plant = straight_stem(7)
  plant.tips.add(Cell(4, 0))
  plant.buds.swap_remove(Cell(4, 0))
  plant.extend(Cell(4, 0), Cell(4, -1))
  plant.extend(Cell(4, -1), Cell(4, -2))
  plant
}

test "a tip holds the buds between it and the root, and none on another branch" {
  var plant = forked_stem()
  plant.cut(Cell(7, 0))
  plant.wake_buds()
  expect plant.tips == Set.of([Cell(4, -2), Cell(6, 0)])
  expect plant.buds == Set.of([Cell(2, 0), Cell(4, -2)])
}

test "a cut takes the branches and ties beyond it, and leaves the others" {
  var above_fork = forked_stem(), below_fork = forked_stem()
  above_fork.cut(Cell(5, 0))
  expect above_fork.pieces.keys().map(cell => cell.x) == [0, 1, 2, 3, 4, 4, 4]

  below_fork.tie(Cell(2, 0), :fraying(3))
  below_fork.tie(Cell(4, -1), :fraying(3))
  below_fork.cut(Cell(3, 0))
  expect below_fork.pieces.keys() == [Cell(0, 0), Cell(1, 0), Cell(2, 0)]
  expect below_fork.ties.keys() == [Cell(2, 0)]
}

test "a tied tip still holds back its buds, and a withered one doesn't" {
  var plant = straight_stem(5)
  plant.tie(Cell(5, 0), :fraying(3))
  plant.wake_buds()
  expect columns(plant.buds) == [2, 4]
  plant.wither(Cell(5, 0))
  plant.wake_buds()
  expect columns(plant.tips) == [2, 4]
}

test "a stem is thick once six pieces have grown beyond it, and stays so after a cut" {
  var plant = forked_stem()
  expect plant.pieces.map((_, piece) => piece.girth) == [9, 8, 7, 6, 5, 2, 1, 0, 1, 0]
  plant.cut(Cell(5, 0))
  expect plant.is_thick(Cell(3, 0)) and not plant.is_thick(Cell(4, 0))
}
