// Inductions along a stem, for plant.stet.
part of plant

// A stem has one piece at each depth, so it lists no cell twice.
proof fn stem_is_in_order(plant: Plant, tip: Cell, steps: Size) {
  require plant.has(tip)
  claim if stem_below(plant.pieces, tip, steps) returns stem {
    every i in 0..stem.size {
      plant.has(stem[i])
        and plant.pieces[stem[i]].depth == plant.pieces[tip].depth - (stem.size - 1 - i)
    }
  }

  decreases steps

  if steps > 0 and plant.pieces[tip].parent is some(parent) {
    stem_is_in_order(plant, parent, steps - 1)
  }
}

proof fn depth_grows_upward(plant: Plant, low: Cell, high: Cell, steps: Int) {
  require plant.has(high) and is_below(plant.pieces, low, high, steps)
  claim plant.has(low) and plant.pieces[low].depth <= plant.pieces[high].depth
  decreases steps

  if low != high and plant.pieces[high].parent is some(parent) {
    depth_grows_upward(plant, low, parent, steps - 1)
  }
}

proof fn parent_bears_too(plant: Plant, low: Cell, parent: Cell, high: Cell) {
  require plant.bears(low, high) and plant.pieces.get(low)?.parent == parent
  claim plant.bears(parent, high)
  decreases plant.pieces[high].depth

  if low != high and plant.pieces[high].parent is some(next) {
    parent_bears_too(plant, low, parent, next)
  }
}
