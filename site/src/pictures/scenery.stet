// The sky, the stonework and the lights.
import ../rules/cell { Cell }
import ../rules/dungeon { Dungeon }
import ../rules/game { ground_row }
import ../rules/light { Light }
import ./geometry { at, area, unit }

const ground = ground_row * unit

// The sky and the stone run on past the plan, to fill a frame of any shape.
const margin = 2240

const clouds = [(-260, -190, 1.3), (170, -30, 0.8), (820, -20, 1.0), (1320, -220, 1.5)]

pub view Patterns() {
  <defs>
    <pattern id="masonry" width="120" height="40" patternUnits="userSpaceOnUse">
      <rect class="mortar" width="120" height="40"/>
      <path class="block" d="M1 1h38v18H1zM81 1h38v18H81zM21 21h38v18H21z"/>
      <path class="block pale" d="M41 1h38v18H41zM-19 21h38v18h-38zM101 21h38v18h-38z"/>
      <path class="block deep" d="M61 21h38v18H61z"/>
    </pattern>
    <pattern id="bricks" width="80" height="40" patternUnits="userSpaceOnUse">
      <rect class="wall" width="80" height="40"/>
      <path class="joints" d="M0 .5h80M0 20.5h80M.5 0v20M40.5 0v20M20.5 20v20M60.5 20v20"/>
    </pattern>
    <linearGradient id="sky" gradientUnits="userSpaceOnUse" x1="0" y1="-160" x2="0" y2={ground}>
      <stop offset="0" class="sky-top"/>
      <stop offset="1" class="sky-bottom"/>
    </linearGradient>
    <radialGradient id="torch-glow" gradientUnits="userSpaceOnUse" cx="20" cy="20" r="340">
      <Falloff/>
    </radialGradient>
    <radialGradient id="lantern-glow" gradientUnits="userSpaceOnUse" cx="20" cy="20" r="150">
      <Falloff/>
    </radialGradient>
    <radialGradient id="glimmer-glow" gradientUnits="userSpaceOnUse" cx="20" cy="20" r="90">
      <stop offset="0" stop-color="#bfe3ff" stop-opacity="0.5"/>
      <stop offset="1" stop-color="#bfe3ff" stop-opacity="0"/>
    </radialGradient>
  </defs>
}

view Falloff() {
  <stop offset="0" stop-color="#ffd280" stop-opacity="0.72"/>
  <stop offset="0.18" stop-color="#ffa347" stop-opacity="0.38"/>
  <stop offset="0.5" stop-color="#e8702e" stop-opacity="0.14"/>
  <stop offset="1" stop-color="#e8702e" stop-opacity="0"/>
}

pub view Sky() {
  <rect fill="url(#sky)" x={-margin} y={-margin} width={margin * 3} height={margin + ground}/>
  for (x, y, size) in clouds key x { <Cloud x={x} y={y} size={size}/> }
  for left in [-2240, -1120, 0, 1120, 2240] {
    <g transform="translate({left} {ground})">
      <path class="far-hills" d="M0 0V-34Q90-66 200-36T420-40T660-32T900-44T1121-34V0z"/>
      <path class="near-hills" d="M0 0V-12Q140-40 300-14T600-18T860-12T1121-12V0z"/>
      for x in [270, 310, 720, 755, 790, 1030] {
        <path
          class="near-hills"
          transform="translate({x} {x % 7 - 12})"
          d="M-15 0l8-14h-5l8-13h-4l8-15 8 15h-4l8 13h-5l8 14z"
        />
      }
    </g>
  }
}

pub view Cloud(x: Int, y: Int, size: F64) {
  <path
    class="cloud"
    transform="translate({x} {y}) scale({size})"
    d="M-60 0a16 16 0 0 1 18-20 24 24 0 0 1 44-10 20 20 0 0 1 34 8A16 16 0 0 1 60 0z"
  />
}

fn indoors(dungeon: Dungeon) -> List<Cell> {
  dungeon
    .cells_where(tile => not tile.is_solid and tile != :door)
    .filter(cell => cell.y >= ground_row)
}

pub view Stonework(dungeon: Dungeon) {
  live rooms = area(indoors(dungeon))

  <rect fill="url(#masonry)" x={-margin} y={ground} width={margin * 3} height={margin}/>
  <path class="turf" d="M{-margin} {ground + 3}h{margin * 3}"/>
  <path class="tufts" d="M{-margin} {ground - 3}h{margin * 3}"/>
  <path class="room-edges" d={@rooms}/>
  <path fill="url(#bricks)" d={@rooms}/>
}

pub view Fittings(dungeon: Dungeon) {
  for cell in dungeon.cells_where(tile => tile == :ladder) key cell {
    <path class="ladder" transform={at(cell)} d="M-10-20v40M10-20v40M-10-13h20M-10 0h20M-10 13h20"/>
  }

  for cell in dungeon.cells_where(tile => tile == :crack) key cell {
    <g class="crack" transform={at(cell)}>
      <rect x="-20" y="-20" width="40" height="40"/>
      <path d="M-3-20l6 9-8 8 7 9-4 14M-5-3l-11-4-3 6M2 6l10-3 6 8M3-11l12-3"/>
    </g>
  }

  for cell in dungeon.cells_where(tile => tile == :hole) key cell {
    <g class="hole" transform={at(cell)}>
      <path d="M-21-20h9l-5 9 6 7-6 9 3 8-7 7zM21-20h-8l4 7-6 10 7 7-3 9 6 7z"/>
      <path class="rubble" d="M-38-21l3-8 9-1 4 9zM23-21l3-6 7 1 2 5zM37-21l3-4 4 4z"/>
    </g>
  }

  for cell in dungeon.cells_where(tile => tile == :door) key cell {
    <g class="door" transform={at(cell)}>
      <path class="arch" d="M-19 20V-8a19 19 0 0 1 38 0v28z"/>
      <path class="planks" d="M-14 20V-7a14 15 0 0 1 28 0v27z"/>
      <path class="ironwork" d="M-5-20v40M5-20v40M-14-5h28M-14 12h28M8 4h2"/>
    </g>
  }
}

// The cells that can see a light, measured from the light's own.
fn lit_area(dungeon: Dungeon, light: Light) -> Text {
  lit = indoors(dungeon).filter(cell => light.is_seen_from(dungeon, cell))
  area(lit.map(cell => cell.offset(-light.cell.x, -light.cell.y)))
}

// Each light shines on just the cells from which a shoot would see it.
pub view Glow(dungeon: Dungeon, shining: [Light]) {
  for light in shining key light {
    if light.source == :sun { continue }
    <path
      class="glow {light.source.name}"
      transform="translate({light.cell.x * unit} {light.cell.y * unit})"
      d={lit_area(dungeon, light)}
    />
  }
}

pub view Flames(dungeon: Dungeon, shining: [Light]) {
  for cell in dungeon.cells_where(tile => tile == :door) key cell {
    <g
      class="lamp"
      class.out={not shining.has(Light { source: :lantern, cell })}
      transform={at(cell)}
    >
      <path d="M0-42v5M-4-37h8l2 5-2 9h-8l-2-9z"/>
    </g>
  }

  for cell in dungeon.torches key cell {
    <Torch cell={cell} is_lit={shining.has(Light { source: :torch, cell })}/>
  }
}

pub view Torch(cell: Cell, is_lit: Bool) {
  <g class="sconce" class.out={not is_lit} transform={at(cell)}>
    <path class="handle" d="M-3 0h6l-1 18h-4z"/>
    <path class="cup" d="M-7-2h14l-3 7h-8zM-5 10h10v3h-10z"/>
    if is_lit {
      <g class="flame">
        <path d="M0-2c-11-2-8-11-4-15 0 3 1 4 2 4-1-5 1-8 4-11 0 7 12 18-2 22z"/>
        <path class="core" d="M0-2c-6-2-3-7 1-11 1 4 5 9-1 11z"/>
      </g>
    } else {
      <path class="smoke" d="M0-4q-6-5 0-9t0-9"/>
    }
  </g>
}
