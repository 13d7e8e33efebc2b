// Which cell a point of the picture means. It's the one that the point is in, unless the hand snaps
// to a knot's tag or to a stem.
import ./ahead
import ./hand
import ./pictures/geometry { Point }
import ./pictures/segments { joint_of }
import ./pictures/tags { tag_distance, tag_reach, tag_scale }
import ./rules/cell { Cell }
import ./rules/plant { Knot }
import ./rules/tools { Tool }
import ./season
import ./sky
import ./viewport { point_of }

type Snap = off | to_stems | to_tags | to_tags_or_stems

// A stem is narrow, so the shears and the twine snap to one that's close by. They don't while you
// look ahead, or a click on growth to come would cut something else. A torch goes just where it's
// put.
table snap(tool: Tool, holds_torch: Bool, is_ahead: Bool) -> Snap {
  :shears | false | false => :to_stems
  :twine  | false | false => :to_tags_or_stems
  :twine  | false | true  => :to_tags
  _       | _     | _     => :off
}

// How near a stem's joint is close by, in the picture's own units.
const snap_distance = 32.0

pub fn cell_of(event: PointerEvent) -> Cell {
  // On a later morning, a pale stem may be in any cell. So a click means another cell only where it
  // can't cut or tie: with the twine, at a knot or where the hand is resting.
  claim if ahead.day is not none and result != point_of(event).cell() {
    hand.tool == :twine and (season.game.plant.ties.has(result) or hand.resting_on == result)
  }

  point = point_of(event)
  match snap(hand.tool, holds_torch: hand.lifted is not none, is_ahead: ahead.day is not none) {
    :off => point.cell()
    :to_stems => nearby_stem(point) else point.cell()
    :to_tags => tagged_cell(point) else point.cell()
    :to_tags_or_stems => tagged_cell(point) else nearby_stem(point) else point.cell()
  }
}

// A piece that has just been cut, or a knot that has just been untied, is a target for as long as
// the hand rests on it. Otherwise the rest of a double click would go to the next one.
fn is_stem(cell: Cell) -> Bool { season.game.plant.has(cell) or hand.resting_on == cell }

fn knots_with_tags(drawn: Map<Cell, Knot>) -> List<Cell> {
  var knots = season.game.plant.ties.keys().filter(cell => drawn.has(cell))
  if hand.resting_on is some(cell) { knots.push(cell) }
  knots
}

// The nearest stem, if the point's own cell is empty.
fn nearby_stem(point: Point) -> Cell? {
  cell = point.cell()
  if is_stem(cell) or season.game.dungeon.torches.has(cell) { return none }
  nearby = cell.neighbors()
    .filter(other => is_stem(other) and (joint_of(other) - point).length() < snap_distance)
  nearby.min_by(other => (joint_of(other) - point).length())
}

// The knot whose tag is at a point. Aiming to untie one takes its tag off a later morning, so this
// leaves the aim aside.
fn tagged_cell(point: Point) -> Cell? {
  claim if result is some(cell) { season.game.plant.ties.has(cell) or hand.resting_on == cell }

  drawn = (ahead.unaimed?.morning else season.game).plant.ties
  scale = tag_scale(sky.is_whole)
  under = knots_with_tags(drawn)
    .filter(cell => tag_distance(cell, point) < tag_reach(drawn.get(cell)) * scale)
  under.min_by(cell => tag_distance(cell, point))
}
