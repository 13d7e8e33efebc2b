test "a torch's glow stops at a wall" {
  dungeon = Dungeon("......\n......\n######\n#.t#.#\n######")
  torch = Light { source: :torch, cell: Cell(2, 3) }
  expect lit_area(dungeon, torch) == area([Cell(-1, 0), Cell(0, 0)])
}
