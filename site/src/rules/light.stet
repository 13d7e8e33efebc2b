// What shines in the dungeon, and which light a shoot sees as the brightest.
import ./cell { Cell }
import ./dungeon { Dungeon, sky_height }
import ./plant { Plant }

// A light fades with the square of its distance, and can't be seen from beyond its range. Every
// door has a lantern, and every cracked slab lets a glimmer through.
pub table Source | strength: Int | range: Int | label: Str {
  torch          | 30            | 12         | "a torch"
  lantern        | 8             | 14         | "a door's lantern"
  glimmer        | 4             | 3          | "the glimmer in a crack"
  sun            | 3000          | 40         | "the sun"
}

pub data Light { source: Source, cell: Cell }

// Lists every light that's shining. A stem that grows into a light's cell smothers it.
pub fn lights(dungeon: Dungeon, plant: Plant) -> List<Light> {
  claim every light in result { not plant.has(light.cell) }

  all = dungeon.torches.map(cell => Light { source: :torch, cell })
    + dungeon.cells_where(tile => tile == :door).map(cell => Light { source: :lantern, cell })
    + dungeon.cells_where(tile => tile == :crack).map(cell => Light { source: :glimmer, cell })
    + [Light { source: :sun, cell: Cell(dungeon.width() / 2, -sky_height - 3) }]
  all.filter(light => not plant.has(light.cell))
}

// The large scale keeps the division from rounding two different lights to the same number.
pub fn Light.brightness_at(self, cell: Cell) -> Int {
  @source.strength * 100_000 / (@cell.squared_distance(cell) + 1)
}

// Whether a cell is in range, and no stonework is on the straight line to it.
pub fn Light.is_seen_from(self, dungeon: Dungeon, cell: Cell) -> Bool {
  if @cell.squared_distance(cell) > @source.range * @source.range { return false }
  (across, down) = (@cell.x - cell.x, @cell.y - cell.y)
  steps = max(across.abs(), down.abs())
  for step in 1..steps {
    on_the_way = cell.offset(nearest(across * step, steps), nearest(down * step, steps))
    if dungeon.is_solid(on_the_way) { return false }
  }

  true
}

// Divides to the nearest whole number. Halves round away from zero, so that left and right are
// treated alike.
fn nearest(numerator: Int, denominator: Int) -> Int {
  (2 * numerator + numerator.sign() * denominator) / (2 * denominator)
}

// Of two lights that are equally bright, it's the earlier one.
pub fn brightest_seen(dungeon: Dungeon, lights: [Light], cell: Cell) -> Light? {
  claim (result is none) == every light in lights { not light.is_seen_from(dungeon, cell) }
  claim if result is some(best) { lights.has(best) and best.is_seen_from(dungeon, cell) }
  claim if result is some(best) {
    every light in lights {
      if light.is_seen_from(dungeon, cell) { light.brightness_at(cell) <= best.brightness_at(cell) }
    }
  }

  lights
    .filter(light => light.is_seen_from(dungeon, cell))
    .max_by(light => light.brightness_at(cell))
}
