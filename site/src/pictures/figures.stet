// Where each resident is to be drawn.
import ../rules/cell { Cell }
import ../rules/errands { Resident }
import ../rules/game { Game }
import ../rules/prospects { cast, errands_of }
import ./geometry { Point, middle }

pub data Figure {
  key resident: Resident,
  point: Point,
  faces_left: Bool,
  is_waiting: Bool,
  is_walking: Bool = false,
}

pub fn figures(game: Game) -> List<Figure> {
  cast(game).filter_map(resident => at_rest(game, resident))
}

// A monster is at home. A visitor waits at the entrance, and stays on where they were going.
fn at_rest(game: Game, resident: Resident) -> Figure? {
  indexes = errands_of(game, resident)
  errand = game.level.errands[indexes[0]]
  is_waiting =
    indexes.any(i => game.outcomes[i] == :waiting and game.level.errands[i].is_due(game.day))
  point = if resident.is_monster or is_waiting {
    middle(game.level.cell_of(errand.from))
  } else if game.outcomes[indexes[0]] is :walked(_, _) {
    // They stand aside, so as not to hide what they came to see.
    middle(game.level.cell_of(errand.to)) + Point { x: 26.0, y: 0.0 }
  } else {
    return none
  }

  Figure {
    resident,
    point,
    faces_left: point.x > middle(game.level.cell_of(errand.to)).x,
    is_waiting,
  }
}

// The figures partway through the evening between two games, as `progress` goes from 0 to 1.
pub fn walkers(before: Game, after: Game, progress: F64) -> List<Figure> {
  walks = after.walks_on(before.day)
  figures(before).map(figure => {
    (_, route) =
      walks.first_where(((errand, _)) => errand.resident == figure.resident) else return figure
    on_route(figure.resident, route, progress)
  })
}

// A visitor goes one way. A monster goes there, stops to eat, and comes home.
fn on_route(resident: Resident, route: [Cell], progress: F64) -> Figure {
  is_returning = resident.is_monster and progress > 0.5
  share = if resident.is_monster { min(progress, 1.0 - progress) / 0.44 } else { progress / 0.9 }
  steps = min(share, 1.0) * F64(route.size - 1)
  index = steps.floor().to_int_clamped(0, route.size - 2)
  (from, to) = (middle(route[index]), middle(route[index + 1]))
  Figure {
    resident,
    point: from + (to - from) * (steps - F64(index)),
    faces_left: (to.x < from.x) != is_returning,
    is_waiting: false,
    is_walking: share < 1.0,
  }
}
