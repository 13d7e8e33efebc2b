import ./dungeon { find_marks }

// Grows a plant from each B in the plan.
fn grown(plan: Str, steps: Int) -> (Dungeon, Plant) {
  var dungeon = Dungeon(plan), plant = Plant(find_marks(plan, 'B'))
  for _ in 0..steps { grow(edit dungeon, edit plant) }
  (dungeon, plant)
}

test "a shoot heads for a torch, smothers it, and then turns to the next light" {
  plan = """
    ########
    #...t..#
    #......#
    #B.....D
    ########
    """
  (_, plant) = grown(plan, 6)
  expect plant.pieces.keys()
    == [Cell(1, 3), Cell(2, 2), Cell(3, 1), Cell(4, 1), Cell(5, 2), Cell(6, 3), Cell(7, 3)]
}

test "a shoot in the dark grows up" {
  (_, plant) = grown("#####\n#...#\n#...#\n#.B.#", 2)
  expect plant.pieces.keys() == [Cell(2, 3), Cell(2, 2), Cell(2, 1)]
}

test "a shoot turns by a right angle at most, even for a light behind it" {
  (_, plant) = grown("#####\n#.B.#\n#...#\n#..t#", 2)
  expect plant.pieces.keys() == [Cell(2, 1), Cell(3, 1), Cell(3, 2)]
}

test "a shoot breaks a cracked ceiling, and goes on into the room above" {
  (dungeon, plant) = grown("#####\n#...#\n###~#\n#...#\n#B..#", 4)
  expect dungeon.at(Cell(3, 2)) == :hole
  expect plant.pieces.keys() == [Cell(1, 4), Cell(2, 3), Cell(3, 3), Cell(3, 2), Cell(3, 1)]
}

test "a tip that's boxed in withers, which wakes its buds" {
  (_, plant) = grown("###\n#.#\n#.#\n#.#\n#B#", 4)
  expect plant.pieces.size == 4 and plant.tips == Set.of([Cell(1, 2)])
}

test "a tied tip stays where it is" {
  var dungeon = Dungeon("...\n...\n..."), plant = Plant([Cell(0, 2), Cell(2, 2)])
  plant.tie(Cell(0, 2), :fraying(3))
  grow(edit dungeon, edit plant)
  expect plant.pieces.size == 3 and plant.tips == Set.of([Cell(0, 2), Cell(1, 1)])
}

test "two tips that want one cell don't share it" {
  (_, plant) = grown("#####\n#.t.#\n#B.B#", 1)

  // Two cells are next to the torch, and the second tip takes the one that's straight ahead.
  expect plant.pieces.keys() == [Cell(1, 2), Cell(3, 2), Cell(2, 1), Cell(3, 1)]
}

test "a shoot stops nine rows above the plan, though the sun is higher" {
  (_, plant) = grown(".\nB", 20)
  expect plant.pieces.keys() == List.filled_by(11, i => Cell(0, 1 - i))
  expect plant.tips.is_empty() and plant.buds.is_empty()
}

test "a torch behind an unbroken slab draws no shoot, and one behind a hole does" {
  for (slab, drawn_to) in [("~", Cell(6, 1)), ("o", Cell(5, 2))] {
    (_, plant) = grown("########\n###....#\nt{slab}....B#\n########", 1)
    expect plant.tips == Set.of([drawn_to])
  }
}
