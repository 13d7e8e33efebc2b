// What shines in the dungeon, and which light a shoot sees as the brightest.
import ./cell { Cell, gap }
import ./dungeon { Dungeon, sky_height }
import ./plant { Plant }

part lemmas/light

// A light fades with the square of its distance, and can't be seen from beyond its range. Every
// door has a lantern, and every cracked slab lets a glimmer through.
pub table Source | strength: Int | range: Int {
  torch          | 30            | 12
  lantern        | 8             | 14
  glimmer        | 4             | 3
  sun            | 3000          | 40
}

pub data Light { source: Source, cell: Cell }

// A stem that grows into a light's cell smothers it.
pub spec fn Light.is_shining(self, dungeon: Dungeon, plant: Plant) -> Bool {
  not plant.has(@cell) and match @source {
    :torch => dungeon.torches.has(@cell)
    :lantern => dungeon.at(@cell) == :door
    :glimmer => dungeon.at(@cell) == :crack
    :sun => @cell.x == dungeon.width() / 2 and @cell.y == -12
  }
}

// Whether the straight line between the middles of two cells goes through a third.
spec fn is_between(cell: Cell, eye: Cell, light: Cell) -> Bool {
  (across, down) = ((light.x - eye.x).abs(), (light.y - eye.y).abs())
  x = if light.x < eye.x { eye.x - cell.x } else { cell.x - eye.x }
  y = if light.y < eye.y { eye.y - cell.y } else { cell.y - eye.y }
  if across >= down { is_crossed(x, y, across, down) } else { is_crossed(y, x, down, across) }
}

// A shallow line from (0, 0) to (run, rise) crosses one cell in each column between its ends: the
// one whose middle is within half a cell of it. On the edge of two, it's the one nearer the end.
spec fn is_crossed(x: Int, y: Int, run: Int, rise: Int) -> Bool {
  0 < x < run and -run < 2 * (y * run - x * rise) <= run
}

// Stone and unbroken slabs stop light, and nothing else does.
pub spec fn Light.reaches(self, dungeon: Dungeon, eye: Cell) -> Bool {
  gap(@cell, eye) <= @source.range * @source.range and every cell: Cell {
    if is_between(cell, eye, @cell) { dungeon.at(cell) is not :stone | :crack }
  }
}

// Whether one light's strength, over one more than the square of its distance, beats another's.
pub spec fn Light.outshines(self, other: Light, eye: Cell) -> Bool {
  @source.strength * (gap(other.cell, eye) + 1) > other.source.strength * (gap(@cell, eye) + 1)
}

// Lists every light that's shining.
pub fn lights(dungeon: Dungeon, plant: Plant) -> List<Light> {
  claim every light: Light { result.has(light) == light.is_shining(dungeon, plant) }
  claim every light in result { not plant.has(light.cell) }

  all = dungeon.torches.map(cell => Light { source: :torch, cell })
    + dungeon.cells_where(tile => tile == :door).map(cell => Light { source: :lantern, cell })
    + dungeon.cells_where(tile => tile == :crack).map(cell => Light { source: :glimmer, cell })
    + [Light { source: :sun, cell: Cell(dungeon.width() / 2, -sky_height - 3) }]
  all.filter(light => not plant.has(light.cell))
}

// The large scale keeps the division from rounding two different lights to the same number.
pub fn Light.brightness_at(self, cell: Cell) -> Int {
  @source.strength * 100_000 / (@cell.squared_distance(cell) + 1)
}

// Whether a cell is in range, and no stonework is on the straight line to it.
pub fn Light.is_seen_from(self, dungeon: Dungeon, cell: Cell) -> Bool {
  claim result == @reaches(dungeon, cell)

  if @cell.squared_distance(cell) > @source.range * @source.range { return false }
  (across, down) = (@cell.x - cell.x, @cell.y - cell.y)
  steps = max(across.abs(), down.abs())
  for step in 1..steps {
    invariant every other: Cell {
      if is_between(other, cell, @cell) and progress(other, cell, @cell) < step {
        not dungeon.is_solid(other)
      }
    }

    on_the_way = cell.offset(nearest(across * step, steps), nearest(down * step, steps))
    proof rounds_onto_line(cell, @cell, step, on_the_way)
    prove every other: Cell {
      if is_between(other, cell, @cell) and progress(other, cell, @cell) == step {
        other == on_the_way
      }
    } by {
      crosses_once(cell, @cell, other, on_the_way)
    }

    if dungeon.is_solid(on_the_way) { return false }
  }

  true
}

// Divides to the nearest whole number. Halves round away from zero, so that left and right are
// treated alike.
fn nearest(numerator: Int, denominator: Int) -> Int {
  proved require denominator > 0
  claim is_nearest(result, numerator, denominator)

  (2 * numerator + numerator.sign() * denominator) / (2 * denominator)
}

spec fn is_nearest(whole: Int, numerator: Int, denominator: Int) -> Bool {
  error = if numerator < 0 {
    numerator - whole * denominator
  } else {
    whole * denominator - numerator
  }

  -denominator < 2 * error <= denominator
}

// Of two lights that are equally bright, it's the earlier one.
pub fn brightest_seen(dungeon: Dungeon, lights: [Light], cell: Cell) -> Light? {
  claim (result is none) == every light in lights { not light.reaches(dungeon, cell) }
  claim if result is some(best) { lights.has(best) and best.reaches(dungeon, cell) }
  claim if result is some(best) {
    every light in lights {
      if light.reaches(dungeon, cell) { not light.outshines(best, cell) }
    }
  }

  prove every a in lights {
    every b in lights {
      if a.reaches(dungeon, cell) and b.reaches(dungeon, cell) and a.outshines(b, cell) {
        a.source.strength * 100_000 / (gap(a.cell, cell) + 1)
          > b.source.strength * 100_000 / (gap(b.cell, cell) + 1)
      }
    }
  } by {
    rounding_keeps_order(a.source, gap(a.cell, cell) + 1, b.source, gap(b.cell, cell) + 1)
  }

  lights
    .filter(light => light.is_seen_from(dungeon, cell))
    .max_by(light => light.brightness_at(cell))
}
