// Finds cuts and ties that would open a way. A cut in a doorway takes all that grew beyond it,
// which may have been needed for climbing, so each choice of doors is tried with what it leaves.
import ./cell { Cell }
import ./dungeon { Dungeon }
import ./plant { Plant }
import ./routes { Overgrowth, find_route, is_obstacle, is_route }
import ./way { falls, is_beyond_clearing, is_cleared, is_opened_by, is_pruned, is_shut, is_way }

part lemmas/clearing

pub data Clearing { route: List<Cell>, crosses: List<Cell> }

pub fn find_clearing(dungeon: Dungeon, plant: Plant, from: Cell, to: Cell) -> Clearing? {
  claim if result is some(found) {
    is_opened_by(dungeon, plant, found.crosses, found.route, from, to)
  }

  claim if result is none { is_beyond_clearing(dungeon, plant, from, to) }

  growth = Overgrowth(dungeon, plant)
  jams = growth.obstacles.filter(cell => dungeon.at(cell) == :door)
  cuttable = jams.keys().filter(cell => plant.pieces[cell].parent is not none)
  all_tied = Overgrowth { ..growth, obstacles: jams }
  prove every after: Plant {
    if is_pruned(plant, after) { allows_for(dungeon, all_tied, cuttable, after) }
  }

  (left, direct) = try choose_cuts(dungeon, plant, all_tied, cuttable, from, to)
  spec after_cuts = left
  route = with_detours(dungeon, Overgrowth { ..growth, climbable: left.climbable }, direct)
  crosses = route.filter(cell => growth.obstacles.has(cell))
  proof crosses_open_route(dungeon, plant, after_cuts, crosses, route, from, to)
  Clearing { route, crosses }
}

// Cuts each undecided door only if there's no route with it spared. It returns what's then left of
// the growth, and a route through that.
fn choose_cuts(
  dungeon: Dungeon,
  plant: Plant,
  growth: Overgrowth,
  undecided: [Cell],
  from: Cell,
  to: Cell,
) -> (Overgrowth, List<Cell>)? {
  proved require is_attainable(dungeon, plant, growth)
  proved require every door in undecided {
    plant.has(door) and plant.pieces[door].parent is not none
  }

  claim if result is some((left, route)) {
    is_attainable(dungeon, plant, left) and is_route(dungeon, left, route, from, to)
  }

  claim if result is none {
    every after: Plant {
      if is_pruned(plant, after) and allows_for(dungeon, growth, undecided, after) {
        is_shut(dungeon, after, from, to)
      }
    }
  }

  decreases undecided.size

  door = undecided.first() else {
    if find_route(dungeon, growth, from, to) is some(route) { return (copy growth, route) }
    proof no_route_means_shut(dungeon, growth, from, to)
    return none
  }

  if choose_cuts(dungeon, plant, growth, undecided[1..], from, to) is some(found) { return found }
  after_cut = Overgrowth {
    obstacles: growth.obstacles.filter(cell => cell != door),
    climbable: growth.climbable.difference(plant.growth_from(door)),
  }

  proof door_is_spared_or_cut(dungeon, plant, growth, after_cut, undecided)
  choose_cuts(dungeon, plant, after_cut, undecided[1..], from, to)
}

// Bends a blocked route around each obstacle that has a way past it, so that the player isn't told
// to clear a stem that could be climbed over.
fn with_detours(dungeon: Dungeon, growth: Overgrowth, direct: [Cell]) -> List<Cell> {
  proved require is_detour(dungeon, growth, direct, direct)
  claim is_detour(dungeon, growth, direct, result)

  in_the_way = direct.filter(cell => growth.obstacles.has(cell))
  var trial = Overgrowth { ..growth, obstacles: growth.obstacles.difference(Set.of(in_the_way)) }
  var route = direct.list()
  for cell in in_the_way {
    invariant is_detour(dungeon, growth, direct, route)
    invariant identical(trial.climbable, growth.climbable)
    invariant every other in growth.obstacles { trial.obstacles.has(other) or direct.has(other) }

    trial.obstacles.add(cell)
    if find_route(dungeon, trial, direct[0], direct[direct.size - 1]) is some(detour) {
      route = detour
    } else {
      trial.obstacles.swap_remove(cell)
    }
  }

  route
}
