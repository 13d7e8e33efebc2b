import ./errands { meals }
import ./game { Move, replay }
import ./level { Level }
import ./levels { levels, perfect_moves }
import ./random_play { random_season }
import ./routes { find_way, is_obstacle }
import ./plant { Plant }

fn cellar_after(moves: [Move]) -> Game { replay(levels[0], moves) }

test "a blocked way names the stems that are in it, but not one that can be climbed over" {
  game = cellar_after([])
  expect due_errands(game).map(errand => errand.resident) == [:troll]
  expect prospect(game, game.level.errands[0]) is :blocked(_, crosses) and crosses == [Cell(7, 11)]
  expect is_obstacle(game.dungeon, game.plant, Cell(12, 11))
}

test "the knight's way goes from none, through too thin, to open" {
  var game = cellar_after([]), stages = List<Text>()
  errand = next_errand(game, :knight) else panic("the knight has no errand")
  for move in perfect_moves(0) {
    game.play(move)
    stages.push_unique(match prospect(game, errand) {
      :no_way => "none"
      :too_thin(_) => "too thin"
      :blocked(_, _) => continue
      :open(_) => "open"
    })
  }

  expect stages == ["none", "too thin", "open"]
}

test "a monster that has eaten has nothing due until its next meal" {
  game = cellar_after([:fraying_tie(Cell(7, 11)), :fraying_tie(Cell(12, 11)), :end_day])
  expect due_errands(game).is_empty()
  expect next_errand(game, :troll)?.first_day == 3
}

test "a jammed door gets no cross if the only stem to climb grew through it" {
  plan = """
    .......
    k......
    #####~#
    #..#..#
    #..#..#
    #aBD..#
    #######
    """
  game = Game(Level { ..levels[0], plan, errands: meals(:troll, :den, [1]) })
  but_for_the_door = Overgrowth { ..Overgrowth(game.dungeon, game.plant), obstacles: Set() }
  expect find_route(game.dungeon, but_for_the_door, Cell(1, 5), Cell(0, 1)) is not none
  expect prospect(game, game.level.errands[0]) == :no_way
}

// Clears the crosses as a player with chores and twine to spare would.
fn after_clearing(game: Game, crosses: [Cell]) -> Plant {
  var plant = game.plant
  for cell in crosses {
    if game.dungeon.at(cell) == :door and plant.has(cell) { plant.cut(cell) }
  }

  for cell in crosses {
    if plant.has(cell) { plant.tie(cell, :fraying(3)) }
  }

  plant
}

// Tries every choice of doors. A tie never shuts a way, so all that's left is tied.
fn could_be_opened(game: Game, errand: Errand) -> Bool {
  (from, to) = (game.level.cell_of(errand.from), game.level.cell_of(errand.to))
  stems = game.plant.pieces.keys()
  var choices: List<List<Cell>> = [stems.filter(cell => game.dungeon.at(cell) != :door)]
  for door in stems.filter(cell => game.dungeon.at(cell) == :door) {
    choices += choices.map(crosses => crosses + [door])
  }

  choices.any(
    crosses => find_way(game.dungeon, after_clearing(game, crosses), from, to) is not none
  )
}

fn check_crosses(game: Game) {
  for errand in cast(game).filter_map(resident => next_errand(game, resident)) {
    match prospect(game, errand) {
      :open(_) => continue
      :blocked(trail, crosses) => {
        expect Set.of(crosses).size == crosses.size and crosses.all(cell => trail.has(cell))
        expect trail.first() == game.level.cell_of(errand.from)
        expect trail.last() == game.level.cell_of(errand.to)
        plant = after_clearing(game, crosses)

        // With every other cell shut, the trail itself has to be open.
        var growth = Overgrowth(game.dungeon, plant)
        growth.obstacles.extend(
          trail.flat_map(cell => cell.neighbors()).filter(cell => not trail.has(cell))
        )
        expect find_route(game.dungeon, growth, trail[0], trail[trail.size - 1])?.size == trail.size
      }
      :too_thin(_) | :no_way => expect not could_be_opened(game, errand)
    }
  }
}

test "all season, the crosses open their trail, and are missing only if none would" (seed: u8) {
  set_time_limit(120s)
  attempts = random_season(seed, (a, b) => [
    :cut(a),
    :tie(a),
    :move_torch(a, b),
    :end_day,
    :end_day,
    :end_day,
  ])
  for attempt in attempts { check_crosses(attempt.before) }
}
