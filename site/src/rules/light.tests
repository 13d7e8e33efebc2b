import ./dungeon { find_marks }

const hall = """
  ################
  #t....#........#
  #.....#........#
  #.....D.......t#
  ###~############
  """

fn source_seen(plant: Plant, cell: Cell) -> (Source, Cell)? {
  dungeon = Dungeon(hall)
  brightest_seen(dungeon, lights(dungeon, plant), cell).map(light => (light.source, light.cell))
}

test "a strong light wins, until a weak one is much nearer" {
  // The torch gives 30/17 at (10, 3) and the lantern 8/17. At (8, 3), they give 30/37 and 8/5.
  expect source_seen(Plant([]), Cell(10, 3)) == some((Source.torch, Cell(14, 3)))
  expect source_seen(Plant([]), Cell(8, 3)) == some((Source.lantern, Cell(6, 3)))
}

test "a light behind a wall isn't seen, though it would be the brightest" {
  torch = Light { source: :torch, cell: Cell(5, 1) }
  lantern = Light { source: :lantern, cell: Cell(6, 3) }
  expect torch.brightness_at(Cell(7, 1)) > lantern.brightness_at(Cell(7, 1))
  expect brightest_seen(Dungeon(hall), [torch, lantern], Cell(7, 1)) is none
  expect brightest_seen(Dungeon(hall), [torch, lantern], Cell(10, 2)) == lantern
}

test "an unbroken slab stops light as stone does, and a hole, a ladder or a door lets it by" {
  for (tile, is_seen) in [("#", false), ("~", false), ("o", true), ("H", true), ("D", true)] {
    torch = Light { source: :torch, cell: Cell(0, 0) }
    expect torch.is_seen_from(Dungeon("t\n{tile}\n."), Cell(0, 2)) == is_seen
    expect torch.is_seen_from(Dungeon("t{tile}."), Cell(2, 0)) == is_seen
  }
}

test "a pillar casts a shadow that widens behind it" {
  // A colon is a cell from which the torch can't be seen.
  plan = """
    ........::
    ....::::::
    t.#:::::::
    ....::::::
    ........::
    """
  torch = Light { source: :torch, cell: Cell(0, 2) }
  dungeon = Dungeon(plan)
  cells = dungeon.cells_where(tile => tile == :air)
  expect cells.filter(cell => not torch.is_seen_from(dungeon, cell)) == find_marks(plan, ':')
}

test "each kind of light has its own strength and range" {
  sky = Dungeon(".")
  kinds: List<(Source, Int, Int)> = [
    (:torch, 30, 12), (:lantern, 8, 14), (:glimmer, 4, 3), (:sun, 3000, 40),
  ]
  for (source, strength, range) in kinds {
    light = Light { source, cell: Cell(0, -1) }
    expect light.brightness_at(Cell(0, -4)) == strength * 10_000
    expect light.is_seen_from(sky, Cell(0, -1 - range))
    expect not light.is_seen_from(sky, Cell(0, -2 - range))
  }
}

test "a stem smothers the light in its cell" {
  expect source_seen(Plant([]), Cell(3, 3)) == some((Source.torch, Cell(1, 1)))
  expect source_seen(Plant([Cell(1, 1)]), Cell(3, 3)) == some((Source.glimmer, Cell(3, 4)))
}

test "a light isn't seen from beyond its range" {
  torch = Light { source: :torch, cell: Cell(14, 3) }
  expect torch.is_seen_from(Dungeon(hall), Cell(2, 3))
  expect not torch.is_seen_from(Dungeon(hall), Cell(1, 3))
}

test "the sun is seen from above ground" {
  expect source_seen(Plant([]), Cell(2, -1)) == some((Source.sun, Cell(8, -12)))
}

test "light crosses an open room at any angle, and never a floor" {
  dungeon = Dungeon("......\n......\n......\n######\n......\n......")
  cells = dungeon.cells_where(tile => tile == :air)
  for cell in cells {
    for other in cells {
      is_seen = Light { source: :torch, cell }.is_seen_from(dungeon, other)
      expect is_seen == ((cell.y < 3) == (other.y < 3))
    }
  }
}
