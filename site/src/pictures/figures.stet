// Where each resident is to be drawn.
import ../rules/errands { Resident }
import ../rules/game { Game }
import ../rules/prospects { cast, errands_of }
import ./geometry { Point, middle }

pub data Figure { key resident: Resident, point: Point, faces_left: Bool, is_waiting: Bool }

pub fn figures(game: Game) -> List<Figure> {
  cast(game).filter_map(resident => at_rest(game, resident))
}

// A monster is at home. A visitor waits at the entrance, and stays on where they were going.
fn at_rest(game: Game, resident: Resident) -> Figure? {
  indexes = errands_of(game, resident)
  errand = game.level.errands[indexes[0]]
  is_waiting =
    indexes.any(i => game.outcomes[i] == :waiting and game.level.errands[i].is_due(game.day))
  point = if resident.is_monster or is_waiting {
    middle(game.level.cell_of(errand.from))
  } else if game.outcomes[indexes[0]] is :walked(_, _) {
    // They stand aside, so as not to hide what they came to see.
    middle(game.level.cell_of(errand.to)) + Point { x: 26.0, y: 0.0 }
  } else {
    return none
  }

  Figure {
    resident,
    point,
    faces_left: point.x > middle(game.level.cell_of(errand.to)).x,
    is_waiting,
  }
}
