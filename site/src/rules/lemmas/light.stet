// Why the rounding in light.stet changes nothing that a shoot sees.
part of light

// How many columns a cell is along a shallow line, or how many rows along a steep one.
spec fn progress(cell: Cell, eye: Cell, light: Cell) -> Int {
  if (light.x - eye.x).abs() >= (light.y - eye.y).abs() {
    (cell.x - eye.x).abs()
  } else {
    (cell.y - eye.y).abs()
  }
}

proof fn rounds_onto_line(eye: Cell, light: Cell, step: Int, cell: Cell) {
  spec steps = max((light.x - eye.x).abs(), (light.y - eye.y).abs())

  require 0 < step < steps
  require is_nearest(cell.x - eye.x, (light.x - eye.x) * step, steps)
  require is_nearest(cell.y - eye.y, (light.y - eye.y) * step, steps)

  claim is_between(cell, eye, light) and progress(cell, eye, light) == step

  rounds_along_axis(cell.x - eye.x, light.x - eye.x, step, steps)
  rounds_along_axis(cell.y - eye.y, light.y - eye.y, step, steps)
}

proof fn rounds_along_axis(whole: Int, length: Int, step: Int, steps: Int) {
  spec forward = if length < 0 { -whole } else { whole }

  require 0 < step < steps and is_nearest(whole, length * step, steps)

  claim is_crossed(step, forward, steps, length.abs())
  claim if length.abs() == steps { forward == step }
}

proof fn crosses_once(eye: Cell, light: Cell, a: Cell, b: Cell) {
  require is_between(a, eye, light) and is_between(b, eye, light)
  require progress(a, eye, light) == progress(b, eye, light)
  claim a == b
}

proof fn rounding_keeps_order(a: Source, far_a: Int, b: Source, far_b: Int) {
  require 1 <= far_a <= a.range * a.range + 1 and 1 <= far_b <= b.range * b.range + 1
  require a.strength * far_b > b.strength * far_a
  claim a.strength * 100_000 / far_a > b.strength * 100_000 / far_b
}
