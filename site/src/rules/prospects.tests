import ./game { Move, replay }
import ./levels { levels, perfect_moves }
import ./routes { is_obstacle }

fn cellar_after(moves: [Move]) -> Game { replay(levels[0], moves) }

test "a blocked way names the stems that are in it, but not one that can be climbed over" {
  game = cellar_after([])
  expect due_errands(game).map(errand => errand.resident) == [:troll]
  expect prospect(game, game.level.errands[0]) is :blocked(_, obstacles)
    and obstacles == [Cell(7, 11)]
  expect is_obstacle(game.dungeon, game.plant, Cell(12, 11))
}

test "the knight's way goes from none, through too thin, to open" {
  var game = cellar_after([]), stages = List<Text>()
  errand = next_errand(game, :knight) else panic("the knight has no errand")
  for move in perfect_moves(0) {
    game.play(move)
    stages.push_unique(match prospect(game, errand) {
      :no_way => "none"
      :too_thin(_) => "too thin"
      :blocked(_, _) => continue
      :open(_) => "open"
    })
  }

  expect stages == ["none", "too thin", "open"]
}

test "a monster that has eaten has nothing due until its next meal" {
  game = cellar_after([:tie(Cell(7, 11)), :tie(Cell(12, 11)), :end_day])
  expect due_errands(game).is_empty()
  expect next_errand(game, :troll)?.first_day == 3
}
