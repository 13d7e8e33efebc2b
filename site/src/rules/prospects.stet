// How each errand stands, and what's in its way.
import ./cell { Cell }
import ./dungeon { Dungeon }
import ./errands { Errand, Resident }
import ./game { Game }
import ./routes { Overgrowth, find_route }
import ./way { can_clear, is_cleared, is_way }
import ./plant { Plant }

// Only an open route is ever walked. The others show the player where a way could be made.
pub type Prospect =
  | open(route: List<Cell>)
  | blocked(route: List<Cell>, obstacles: List<Cell>)
  | too_thin(route: List<Cell>)
  | no_way

spec fn is_open_with(game: Game, plant: Plant, errand: Errand, route: [Cell]) -> Bool {
  is_way(game.dungeon, plant, route, game.level.cell_of(errand.from), game.level.cell_of(errand.to))
}

pub fn prospect(game: Game, errand: Errand) -> Prospect {
  claim (result is :open(_)) == (game.route_for(errand) is not none)
  claim if result is :open(route) { game.is_open(errand, route) }

  // Clearing the crosses opens the route that's shown.
  claim if result is :blocked(route, crosses) {
    can_clear(game.dungeon, game.plant, crosses) and every after: Plant {
      if is_cleared(game.dungeon, game.plant, crosses, after) {
        is_open_with(game, after, errand, route)
      }
    }
  }

  // If there are no crosses, then none would have opened a way.
  claim if result is :too_thin(_) | :no_way {
    every crosses: List<Cell> {
      every after: Plant {
        if can_clear(game.dungeon, game.plant, crosses)
            and is_cleared(game.dungeon, game.plant, crosses, after) {
          every route: List<Cell> { not is_open_with(game, after, errand, route) }
        }
      }
    }
  }

  if game.route_for(errand) is some(route) { return :open(route) }
  (from, to) = (game.level.cell_of(errand.from), game.level.cell_of(errand.to))
  growth = Overgrowth(game.dungeon, game.plant)
  cleared = Overgrowth { obstacles: Set(), climbable: growth.climbable }
  if find_route(game.dungeon, cleared, from, to) is some(route) {
    detour = with_detours(game.dungeon, growth, route)
    return :blocked(detour, detour.filter(cell => growth.obstacles.has(cell)))
  }

  thickened = Overgrowth { obstacles: Set(), climbable: Set.of(game.plant.pieces.keys()) }
  if find_route(game.dungeon, thickened, from, to) is some(route) {
    :too_thin(route)
  } else {
    :no_way
  }
}

// Bends a blocked route around each obstacle that has a way past it, so that the player isn't told
// to clear a stem that could be climbed over.
fn with_detours(dungeon: Dungeon, growth: Overgrowth, direct: [Cell]) -> List<Cell> {
  in_the_way = direct.filter(cell => growth.obstacles.has(cell))
  var trial = Overgrowth { ..growth, obstacles: growth.obstacles.difference(Set.of(in_the_way)) }
  var route = direct.list()
  for cell in in_the_way {
    trial.obstacles.add(cell)
    if find_route(dungeon, trial, direct[0], direct[direct.size - 1]) is some(detour) {
      route = detour
    } else {
      trial.obstacles.swap_remove(cell)
    }
  }

  route
}

// Everyone who has an errand this season.
pub fn cast(game: Game) -> List<Resident> {
  Set.of(game.level.errands.map(errand => errand.resident)).into_list()
}

// The positions of a resident's errands in the level's list, from the earliest.
pub fn errands_of(game: Game, resident: Resident) -> List<Int> {
  List.filled_by(game.outcomes.size, i => i).filter(i => game.level.errands[i].resident == resident)
}

pub fn next_errand(game: Game, resident: Resident) -> Errand? {
  index = try errands_of(game, resident).first_where(i => game.outcomes[i] == :waiting)
  game.level.errands[index]
}

// The errands that will be run this evening, if their ways are open.
pub fn due_errands(game: Game) -> List<Errand> {
  cast(game)
    .filter_map(resident => next_errand(game, resident))
    .filter(errand => errand.is_due(game.day))
}
