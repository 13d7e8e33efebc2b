import ./levels { levels }

test "a survey adds up the cuts, and skips one that was refused" {
  moves: List<Move> = [:cut(Cell(7, 9)), :cut(Cell(7, 9)), :cut(Cell(12, 11)), :end_day]
  survey = Survey(levels[0], moves)

  // The first cut takes three pieces and wakes four buds. The second takes one, and its stump's bud
  // is held back by the tips above it.
  expect (survey.cuts, survey.pieces_cut, survey.buds_woken) == (2, 4, 4)
  expect survey.mornings.size == 2 + wild_nights
}

test "when the caretaker has gone, the twine rots and the beanstalk only grows" {
  survey = Survey(levels[0], [:fraying_tie(Cell(7, 11)), :fraying_tie(Cell(12, 11)), :end_day])
  sizes = survey.mornings.map(game => game.plant.pieces.size)
  expect sizes[..3] == [15, 15, 20] and sizes.is_sorted()
}
