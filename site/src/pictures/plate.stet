// The closing picture: the whole place by daylight, from the beans to the clouds.
import ../rules/dungeon { sky_height }
import ../rules/game { Game }
import ../rules/survey { Sight }
import ./figures { figures }
import ./folk { Folk }
import ./geometry { middle, unit }
import ./scene { Scene }
import ./scenery { Cloud }
import ./stalk { Blossom }
import ./tags { KnotTags }

// How much the picture has to shrink for the top of the beanstalk to fit in its frame.
fn zoom(game: Game, frame_height: Int) -> F64 {
  top_row = game.plant.top_row()
  min(F64(frame_height) / F64((game.dungeon.height() - top_row + 2) * unit), 1.0).round_to(3)
}

pub view Plate(game: Game, sights: [Sight]) {
  live width = game.dungeon.width() * unit
  live floor = game.dungeon.height() * unit
  live height = @width * 3 / 4

  <svg
    class="daylight"
    viewBox="0 {@floor - @height} {@width} {@height}"
    preserveAspectRatio="xMidYMax meet"
    role="img"
    aria-label="A cutaway of {game.level.title}"
  >
    <g
      class="camera"
      style.transform-origin="{@width / 2}px {@floor}px"
      style.scale="{zoom(game, @height)}"
    >
      <Scene game={game}/>
      <Blossom plant={game.plant}/>
      <CloudBank width={@width}/>
      <Folk figures={figures(game)}/>
      // Once the season is over, the twine rots however many nights it has left.
      if not game.is_over() { <KnotTags plant={game.plant}/> }
      for sight in sights {
        for cell in sight.cells key cell {
          <g class="callout" data-letter={sight.letter} transform={middle(cell).translation()}>
            <path d="M0 0l22-24"/>
            <circle cx="28" cy="-31" r="13"/>
            <text x="28" y="-25">{sight.letter}</text>
          </g>
        }
      }
    </g>
  </svg>
}

// The beanstalk can grow no higher than this, so its top is lost in the clouds.
view CloudBank(width: Int) {
  for i in 0..=width / 130 {
    <Cloud
      x={i * 130 + 20}
      y={-sky_height * unit + 24 + i * 17 % 30}
      size={1.5 + F64(i % 3) * 0.2}
    />
  }
}
