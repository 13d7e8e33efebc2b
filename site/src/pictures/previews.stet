// Drawings of what hasn't happened yet.
import ../rules/advice { woken }
import ../rules/cell { Cell }
import ../rules/game { Game }
import ../rules/plant { Plant }
import ./geometry { at }
import ./segments { Segment, joint_of, segments }

// The segments that one plant has and another lacks.
pub fn extra_segments(plant: Plant, other: Plant) -> List<Segment> {
  segments(plant).filter(segment => not other.has(segment.cell))
}

// One night's growth.
pub view Forecast(game: Game, tomorrow: Game) {
  for segment in extra_segments(tomorrow.plant, game.plant) {
    <g
      class="forecast"
      class.jams={game.dungeon.at(segment.cell) == :door}
      data-grows="{segment.cell.x} {segment.cell.y}"
    >
      <path class="dashes" d={segment.path}/>
      if segment.is_last { <path d="M-7-5l7 5-7 5" transform={segment.placement()}/> }
    </g>
  }
}

pub view CutPreview(before: Game, after: Game) {
  for segment in extra_segments(before.plant, after.plant) {
    <path class="doomed" d={segment.path} stroke-width={segment.width + 4.0}/>
  }

  for cell in woken(before, after).into_list() key cell {
    <circle class="waking" r="13" transform={joint_of(cell).translation()}/>
  }
}

pub view HeldBuds(plant: Plant, tip: Cell) {
  for cell in plant.held_by(tip) key cell {
    if cell != tip and plant.buds.has(cell) {
      <circle class="held" r="13" transform={joint_of(cell).translation()}/>
    }
  }
}

// Marks the place that a torch was lifted from.
pub view LiftedTorch(cell: Cell) {
  <circle class="lifted" r="21" transform={at(cell)}/>
}
