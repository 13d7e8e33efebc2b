const plan = """
  ....
  #~H#
  tDHa
  """

test "a plan gives the tiles, the torches and the marked places" {
  dungeon = Dungeon(plan)
  expect (dungeon.width(), dungeon.height()) == (4, 3)
  expect dungeon.tiles[1] == [:stone, :crack, :ladder, :stone]
  expect dungeon.tiles[2] == [:air, :door, :ladder, :air]
  expect dungeon.torches == [Cell(0, 2)]
  expect find_marks(plan, 'a') == [Cell(3, 2)]
  expect dungeon.cells_where(tile => tile == :ladder) == [Cell(2, 1), Cell(2, 2)]
}

test "there's sky above the plan, and stone beside and below it" {
  dungeon = Dungeon(plan)
  expect dungeon.at(Cell(3, -5)) == :air
  for cell in [Cell(-1, 0), Cell(4, 0), Cell(0, 3), Cell(4, -1)] {
    expect dungeon.at(cell) == :stone
  }
}

test "only a crack can be broken open" {
  var dungeon = Dungeon(plan)
  dungeon.break_open(Cell(0, 1))
  dungeon.break_open(Cell(1, 1))
  expect dungeon.tiles[1] == [:stone, :hole, :ladder, :stone]
}

test "a slanting step can't clip the stonework" {
  dungeon = Dungeon(plan)
  expect dungeon.cuts_corner(Cell(2, 1), Cell(3, 0))
  expect not dungeon.cuts_corner(Cell(2, 1), Cell(2, 0))
  expect not dungeon.cuts_corner(Cell(0, 0), Cell(1, -1))
}
