// The beanstalk: how its pieces join, what a cut removes, and when its buds wake.
import ./cell { Cell }
import ./turn { is_frayed_from }

part lemmas/plant

// A living tip holds back the buds on this many pieces below it.
pub const tip_reach = 9

// Every second piece bears a bud.
const bud_spacing = 2

// A piece is thick once this many others have grown beyond it.
pub const thick_girth = 6

// The stem in one cell. A root has no parent, and `depth` counts the pieces between it and its
// root. `girth` counts all that ever grew beyond it, so a cut doesn't make a stem thinner.
pub data Piece { parent: Cell?, depth: Size, girth: Size = 0 }

pub fn Piece.is_thick(self) -> Bool { @girth >= thick_girth }

// A new tie holds for this many nights.
pub const tie_nights = 3

// A knot's nights include tonight. Only one that was saved before twine frayed is lasting.
pub type Knot = fraying(nights: Int) | lasting

pub fn Knot.is_last_night(self) -> Bool { self == :fraying(1) }

pub type Plant {
  pub readonly pieces: Map<Cell, Piece> = Map(),
  pub readonly tips: Set<Cell> = Set(),
  // These are the buds that are still asleep. One that wakes becomes a tip.
  pub readonly buds: Set<Cell> = Set(),
  pub readonly ties: Map<Cell, Knot> = Map(),
}
  // Nothing floats: each piece grows from a neighbor that's one step nearer to a root.
  claim every cell, piece in @pieces {
    if piece.parent is some(parent) {
      parent.touches(cell) and @pieces.get(parent)?.depth == some(piece.depth - 1)
    }
  }
  // A stem never thins toward its root, so a thick piece has thick ones all the way down.
  claim every _, piece in @pieces {
    if piece.parent is some(parent) { @pieces.has(parent) and @pieces[parent].girth > piece.girth }
  }
  claim every _, piece in @pieces { (piece.parent is none) == (piece.depth == 0) }
  claim every cell in @tips { @pieces.has(cell) }
  claim every cell in @buds { @pieces.has(cell) }
  claim every cell, _ in @ties { @pieces.has(cell) }

pub fn Plant.new(roots: [Cell]) -> Plant {
  claim every cell: Cell {
    result.has(cell) == roots.has(cell) and result.tips.has(cell) == roots.has(cell)
  }

  var plant = Plant {}
  for root in roots { plant.add_root(root) }
  plant
}

fn Plant.add_root(edit self, root: Cell) {
  if @has(root) { return }
  @pieces[root] = Piece { parent: none, depth: 0 }
  @tips.add(root)
}

pub fn Plant.has(self, cell: Cell) -> Bool { @pieces.has(cell) }
pub fn Plant.is_thick(self, cell: Cell) -> Bool { @pieces.get(cell)?.is_thick() else false }

pub fn Plant.growing_tips(self) -> Set<Cell> { @tips.filter(tip => not @ties.has(tip)) }

pub fn Plant.top_row(self) -> Int {
  claim every cell, _ in @pieces { result <= cell.y }

  @pieces.keys().map(cell => cell.y).min() else 0
}

fn parent_of(pieces: Map<Cell, Piece>, cell: Cell) -> Cell? { (try pieces.get(cell)).parent }

// Whether `low` is `high` itself, or is at most `steps` pieces below it on the way to the root.
pub spec fn is_below(pieces: Map<Cell, Piece>, low: Cell, high: Cell, steps: Int) -> Bool {
  decreases steps

  if low == high { return true }
  if steps <= 0 { return false }
  piece = pieces.get(high) else return false
  piece.parent is some(parent) and is_below(pieces, low, parent, steps - 1)
}

// The claims spell out the rules' numbers, so that they don't move with the code's constants.
pub spec fn Plant.holds(self, tip: Cell, bud: Cell) -> Bool { is_below(@pieces, bud, tip, 9) }

pub spec fn Plant.is_held_back(self, bud: Cell) -> Bool {
  any tip in @tips { @holds(tip, bud) }
}

// Whether `low` is `high` itself, or is anywhere on the way from it to the root.
pub spec fn Plant.bears(self, low: Cell, high: Cell) -> Bool {
  @has(high) and is_below(@pieces, low, high, @pieces[high].depth)
}

// Lists `cell` and up to `steps` pieces below it.
fn stem_below(pieces: Map<Cell, Piece>, cell: Cell, steps: Size) -> List<Cell> {
  claim every low: Cell { result.has(low) == is_below(pieces, low, cell, steps) }
  decreases steps

  if steps == 0 { return [cell] }
  parent = parent_of(pieces, cell) else return [cell]
  var stem = stem_below(pieces, parent, steps - 1)
  stem.push(cell)
  stem
}

// The pieces on which a tip keeps the buds asleep.
pub fn Plant.held_by(self, tip: Cell) -> List<Cell> {
  claim every cell: Cell { result.has(cell) == @holds(tip, cell) }

  stem_below(@pieces, tip, tip_reach)
}

fn Plant.held_back(self) -> Set<Cell> {
  claim every cell: Cell { result.has(cell) == @is_held_back(cell) }

  var held = Set<Cell>()
  for tip in @tips {
    invariant every cell: Cell {
      held.has(cell) == any done in @tips {
        not _rest.has(done) and is_below(@pieces, cell, done, tip_reach)
      }
    }

    held.extend(stem_below(@pieces, tip, tip_reach))
  }

  held
}

// Wakes each bud that no living tip holds back. They all wake at once, so that a bud that's waking
// doesn't hold back the next.
pub fn Plant.wake_buds(edit self) {
  claim every cell: Cell {
    @buds.has(cell) == ((old @buds).has(cell) and (old self).is_held_back(cell))
  }

  claim every cell: Cell {
    @tips.has(cell) == ((old @tips).has(cell) or ((old @buds).has(cell) and not @buds.has(cell)))
  }

  claim every bud in @buds { @is_held_back(bud) }
  claim identical(@pieces, old @pieces) and identical(@ties, old @ties)

  held = @held_back()
  @tips.add_all(@buds.difference(held))
  @buds.retain_all(held)
}

// Each piece between the tip and its root thickens by one, and no other changes.
pub spec fn Plant.is_extension(self, before: Plant, tip: Cell, to: Cell) -> Bool {
  before.has(tip)
    and (every cell: Cell { @has(cell) == (before.has(cell) or cell == to) })
    and @pieces[to].parent == tip
    and @pieces[to].girth == 0
    and (every cell, piece in before.pieces {
      @pieces[cell].parent == piece.parent
        and @pieces[cell].depth == piece.depth
        and @pieces[cell].girth == piece.girth + if before.bears(cell, tip) { 1 } else { 0 }
    })
    and (every cell: Cell {
      @tips.has(cell) == (cell == to or (before.tips.has(cell) and cell != tip))
    })
    and (every cell: Cell {
      @buds.has(cell) == (before.buds.has(cell) or (cell == to and @pieces[to].depth % 2 == 0))
    })
    and identical(@ties, before.ties)
}

// Moves a tip on into an empty cell, which thickens the whole stem below it.
pub fn Plant.extend(edit self, tip: Cell, to: Cell) {
  require @tips.has(tip) and tip.touches(to) and not @has(to)

  claim @is_extension(old self, tip, to)

  depth = @pieces[tip].depth + 1
  stem = stem_below(@pieces, tip, depth - 1)
  proof stem_is_in_order(self, tip, depth - 1)
  prove every cell, piece in @pieces {
    if piece.parent is some(parent) and @bears(cell, tip) { @bears(parent, tip) }
  } by {
    if piece.parent is some(parent) and @bears(cell, tip) {
      parent_bears_too(self, cell, parent, tip)
    }
  }

  for at, cell in stem {
    invariant every other: Cell { @pieces.has(other) == (old @pieces).has(other) }
    invariant every other, piece in old @pieces {
      @pieces[other].parent == piece.parent
        and @pieces[other].depth == piece.depth
        and @pieces[other].girth == piece.girth + if stem[..at].has(other) { 1 } else { 0 }
    }

    @pieces[cell].girth += 1
  }

  @pieces[to] = Piece { parent: tip, depth }
  @tips.swap_remove(tip)
  @tips.add(to)
  if depth % bud_spacing == 0 { @buds.add(to) }
}

pub fn Plant.wither(edit self, tip: Cell) {
  claim every cell: Cell { @tips.has(cell) == ((old @tips).has(cell) and cell != tip) }

  @tips.swap_remove(tip)
}

pub fn Plant.tie(edit self, cell: Cell, knot: Knot) {
  require @has(cell)

  @ties[cell] = knot
}

pub fn Plant.untie(edit self, cell: Cell) { @ties.swap_remove(cell) }
pub fn Plant.untie_all(edit self) { @ties.clear() }

// Takes a night off each knot that frays, and removes those that have had their last. Returns how
// many those were.
pub fn Plant.fray_ties(edit self) -> Int {
  claim is_frayed_from(self, old self)
  claim result == (old @ties).size - @ties.size

  tied = @ties.size
  @ties.retain((_, knot) => not knot.is_last_night())
  for _, edit knot in @ties {
    if knot is :fraying(nights) { knot = :fraying(nights - 1) }
  }

  tied - @ties.size
}

// The piece in `cell`, and all that grew from it.
pub fn Plant.growth_from(self, cell: Cell) -> Set<Cell> {
  claim every other: Cell {
    result.has(other) == (@has(other) and is_below(@pieces, cell, other, @pieces[other].depth))
  }

  var growth = Set<Cell>()
  for other, piece in @pieces {
    invariant every done: Cell {
      growth.has(done)
        == (@has(done)
          and not _rest.has(done)
          and is_below(@pieces, cell, done, @pieces[done].depth))
    }

    if stem_below(@pieces, other, piece.depth).has(cell) { growth.add(other) }
  }

  growth
}

// Takes off the piece in `cell`, with all that grew from it. The stump is left with a bud.
pub fn Plant.cut(edit self, cell: Cell) {
  require @has(cell)

  // A piece goes just if it's the one that was cut, or its parent goes. The rest are unchanged.
  claim every other, piece in old @pieces {
    @has(other) != (other == cell or (piece.parent is some(parent) and not @has(parent)))
  }

  claim every other, piece in @pieces { (old @pieces).get(other) == piece }
  claim every other: Cell { @tips.has(other) == ((old @tips).has(other) and @has(other)) }
  claim every other: Cell {
    @ties.get(other) == if @has(other) { (old @ties).get(other) } else { none }
  }

  claim every other: Cell {
    @buds.has(other)
      == (((old @buds).has(other) and @has(other)) or (old @pieces)[cell].parent == other)
  }

  stump = @pieces[cell].parent
  fallen = @growth_from(cell)
  prove every other, piece in @pieces {
    fallen.has(other) == (other == cell or (piece.parent is some(parent) and fallen.has(parent)))
  }

  proof if stump is some(wound) and fallen.has(wound) {
    depth_grows_upward(self, cell, wound, @pieces[wound].depth)
  }

  @pieces.retain((other, _) => not fallen.has(other))
  @tips.remove_all(fallen)
  @buds.remove_all(fallen)
  @ties.retain((other, _) => not fallen.has(other))
  if stump is some(wound) { @buds.add(wound) }
}
