// How the shoots grow: each one bends toward its light, and pushes through any crack in its way.
import ./cell { Cell, gap }
import ./dungeon { Dungeon, sky_height }
import ./light { Light, brightest_seen, lights }
import ./plant { Plant, is_below }
import ./step { Step, has_room, is_in_bounds, is_night }

part lemmas/growth

const steps_a_night = 2

// Where a tip is heading, which is straight up if it sees no light.
fn goal(dungeon: Dungeon, shining: [Light], tip: Cell) -> Cell {
  brightest_seen(dungeon, shining, tip)?.cell else tip.offset(0, -10)
}

// How closely a step follows the way that the tip already points. It's negative for a turn of more
// than a right angle. A root points up.
fn straightness(plant: Plant, tip: Cell, to: Cell) -> Int {
  behind = plant.pieces.get(tip)?.parent else tip.offset(0, 1)
  (tip.x - behind.x) * (to.x - tip.x) + (tip.y - behind.y) * (to.y - tip.y)
}

fn can_grow(dungeon: Dungeon, plant: Plant, tip: Cell, to: Cell) -> Bool {
  claim if tip.touches(to) {
    result == (has_room(dungeon, plant, tip, to) and not plant.has(to))
  }

  dungeon.at(to) != :stone
    and to.y >= -sky_height
    and not plant.has(to)
    and not dungeon.cuts_corner(tip, to)
    and straightness(plant, tip, to) >= 0
}

// Of the cells that a tip can bend into, this is the nearest to the brightest light that it sees.
// It's none if the tip is boxed in.
fn next_cell(dungeon: Dungeon, plant: Plant, shining: [Light], tip: Cell) -> Cell? {
  claim (result is none)
    == every to: Cell { not has_room(dungeon, plant, tip, to) or plant.has(to) }
  claim if result is some(chosen) {
    has_room(dungeon, plant, tip, chosen) and not plant.has(chosen)
  }

  claim if result is some(chosen) {
    every to: Cell {
      if has_room(dungeon, plant, tip, to) and not plant.has(to) {
        match brightest_seen(dungeon, shining, tip) {
          some(light) => gap(chosen, light.cell) <= gap(to, light.cell)
          none => chosen.y <= to.y
        }
      }
    }
  }

  target = goal(dungeon, shining, tip)
  choices = tip.neighbors().filter(to => can_grow(dungeon, plant, tip, to))
  prove every to: Cell {
    choices.has(to) == (has_room(dungeon, plant, tip, to) and not plant.has(to))
  }

  chosen = try choices.min_by(to => (to.squared_distance(target), -straightness(plant, tip, to)))
  prove every to in choices { gap(chosen, target) <= gap(to, target) }
  chosen
}

// Every tip that isn't tied grows by one piece, or withers if it's boxed in. Then the buds that
// have been left behind wake.
pub fn grow(edit dungeon: Dungeon, edit plant: Plant) {
  claim Step(old dungeon, old plant, dungeon, plant).keeps_the_rules()

  // These are the harms, worded apart from those rules.
  claim every bud in plant.buds { plant.is_held_back(bud) }
  claim every cell, _ in plant.pieces { (old plant).has(cell) or not dungeon.is_solid(cell) }
  claim every cell, _ in old plant.pieces { plant.has(cell) }
  claim if is_in_bounds(old dungeon, old plant) { is_in_bounds(dungeon, plant) }
  claim identical(plant.ties, old plant.ties)

  // A tied tip stays alive, and nothing new grows from anything that's tied.
  claim every tie, _ in plant.ties {
    if (old plant).tips.has(tie) { plant.tips.has(tie) }
  }

  claim every cell, piece in plant.pieces {
    if not (old plant).has(cell) and piece.parent is some(parent) { not plant.ties.has(parent) }
  }

  // The stonework only changes where a stem has come through a crack.
  claim every cell: Cell {
    dungeon.at(cell) == (old dungeon).at(cell)
      or ((old dungeon).at(cell) == :crack and plant.has(cell))
  }

  shining = lights(dungeon, plant)
  proof step_begins(dungeon, plant)
  growing = plant.growing_tips()
  for tip in growing {
    spec so_far = Step(old dungeon, old plant, dungeon, plant)

    invariant is_under_way(so_far) and identical(plant.ties, old plant.ties)
    invariant every cell: Cell { is_waiting(so_far, cell) == _rest.has(cell) }

    spec early = Step(old dungeon, old plant, dungeon, plant)
    if next_cell(dungeon, plant, shining, tip) is some(to) {
      plant.extend(tip, to)
      dungeon.break_open(to)
      proof tip_grows(early, Step { ..early, now: dungeon, after: plant }, shining, tip, to)
    } else {
      plant.wither(tip)
      proof tip_withers(early, Step { ..early, after: plant }, shining, tip)
    }
  }

  spec moved = Step(old dungeon, old plant, dungeon, plant)
  plant.wake_buds()
  proof {
    step_ends(moved, Step { ..moved, after: plant })
    does_no_harm(Step { ..moved, after: plant })
  }
}

pub fn grow_overnight(edit dungeon: Dungeon, edit plant: Plant) {
  claim is_night(old dungeon, old plant, dungeon, plant)

  for done in 0..steps_a_night {
    invariant if done == 0 {
      identical(dungeon, old dungeon) and identical(plant, old plant)
    }

    invariant if done == 1 {
      Step(old dungeon, old plant, dungeon, plant).keeps_the_rules()
    }

    grow(edit dungeon, edit plant)
  }
}
