// How each errand stands, and what's in its way.
import ./cell { Cell }
import ./clearing { find_clearing, no_route_means_shut }
import ./errands { Errand, Resident }
import ./game { Game }
import ./routes { Overgrowth, find_route }
import ./way { is_beyond_clearing, is_opened_by }

// Only an open route is ever walked. The others show the player where a way could be made.
pub type Prospect =
  | open(route: List<Cell>)
  | blocked(route: List<Cell>, crosses: List<Cell>)
  | too_thin(route: List<Cell>)
  | no_way

pub fn prospect(game: Game, errand: Errand) -> Prospect {
  spec start = game.level.cell_of(errand.from)
  spec end = game.level.cell_of(errand.to)
  claim (result is :open(_)) == (game.route_for(errand) is not none)
  claim if result is :open(route) { game.is_open(errand, route) }

  // Clearing the crosses opens the route that's shown.
  claim if result is :blocked(route, crosses) {
    is_opened_by(game.dungeon, game.plant, crosses, route, start, end)
  }

  // A shut way has no crosses only if no cuts and ties at all would open it.
  claim if result is :too_thin(_) | :no_way {
    is_beyond_clearing(game.dungeon, game.plant, start, end)
  }

  if game.route_for(errand) is some(route) { return :open(route) }
  (from, to) = (game.level.cell_of(errand.from), game.level.cell_of(errand.to))
  cleared = Overgrowth { ..Overgrowth(game.dungeon, game.plant), obstacles: Set() }
  if find_route(game.dungeon, cleared, from, to) is not none {
    found = find_clearing(game.dungeon, game.plant, from, to) else return :no_way
    return :blocked(found.route, found.crosses)
  }

  proof no_route_means_shut(game.dungeon, cleared, from, to)
  thickened = Overgrowth { obstacles: Set(), climbable: Set.of(game.plant.pieces.keys()) }
  if find_route(game.dungeon, thickened, from, to) is some(route) {
    :too_thin(route)
  } else {
    :no_way
  }
}

// Everyone who has an errand this season.
pub fn cast(game: Game) -> List<Resident> {
  Set.of(game.level.errands.map(errand => errand.resident)).into_list()
}

// The positions of a resident's errands in the level's list, from the earliest.
pub fn errands_of(game: Game, resident: Resident) -> List<Int> {
  List.filled_by(game.outcomes.size, i => i).filter(i => game.level.errands[i].resident == resident)
}

pub fn next_errand(game: Game, resident: Resident) -> Errand? {
  index = try errands_of(game, resident).first_where(i => game.outcomes[i] == :waiting)
  game.level.errands[index]
}

// The errands that will be run this evening, if their ways are open.
pub fn due_errands(game: Game) -> List<Errand> {
  cast(game)
    .filter_map(resident => next_errand(game, resident))
    .filter(errand => errand.is_due(game.day))
}
