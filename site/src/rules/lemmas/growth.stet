// Why the tips, moving one at a time, make a step that keeps the rules.
part of growth

spec fn is_waiting(step: Step, tip: Cell) -> Bool {
  step.is_growing(tip) and step.after.tips.has(tip)
}

// What holds between one tip's turn and the next.
spec fn is_under_way(step: Step) -> Bool {
  opaque

  step.shoots_follow_the_light()
    and step.no_tip_grows_twice()
    and step.stems_stay_joined()
    and step.stems_thicken_by_their_shoots()
    and step.only_shoots_break_slabs()
    and (every cell: Cell {
      step.after.tips.has(cell) == (step.is_alive(cell) or is_waiting(step, cell))
    })
    and (every cell: Cell { step.after.buds.has(cell) == step.has_bud(cell) })
    and every tip in step.before.tips {
      if is_waiting(step, tip) {
        not step.has_grown(tip)
      } else {
        not step.is_growing(tip) or step.has_grown(tip) or step.is_boxed_in(tip)
      }
    }
}

spec fn began_alike(early: Step, late: Step) -> Bool {
  identical(early.was, late.was) and identical(early.before, late.before)
}

proof fn step_begins(dungeon: Dungeon, plant: Plant) {
  claim is_under_way(Step(dungeon, plant, dungeon, plant))
}

proof fn tip_grows(early: Step, late: Step, shining: [Light], tip: Cell, to: Cell) {
  require began_alike(early, late) and is_under_way(early) and is_waiting(early, tip)
  require every light: Light {
    shining.has(light) == light.is_shining(early.was, early.before)
  }

  require next_cell(early.now, early.after, shining, tip) == to
  require late.after.is_extension(early.after, tip, to) and late.now.is_broken_from(early.now, to)
  claim is_under_way(late)
  claim every cell: Cell {
    is_waiting(late, cell) == (is_waiting(early, cell) and cell != tip)
  }

  unfold is_under_way(early)
  unfold is_under_way(late)
  prove not early.after.has(to)
  adds_one_shoot(early, late, tip, to)
  thickens_its_stem(early, late, tip, to)
  prove late.only_shoots_break_slabs()
  choice_is_well_aimed(early, shining, tip, to)
  aims_stay_good(early, late)
  prove late.shoots_follow_the_light()
}

spec fn is_one_shoot_on(early: Step, late: Step, tip: Cell, to: Cell) -> Bool {
  began_alike(early, late)
    and early.stems_stay_joined()
    and early.before.tips.has(tip)
    and not early.has_grown(tip)
    and not early.after.has(to)
    and late.after.is_extension(early.after, tip, to)
}

proof fn adds_one_shoot(early: Step, late: Step, tip: Cell, to: Cell) {
  require is_one_shoot_on(early, late, tip, to)
  claim late.stems_stay_joined()
  claim every cell: Cell { late.is_new(cell) == (cell == to or early.is_new(cell)) }
  claim every other: Cell {
    late.has_grown(other) == (other == tip or early.has_grown(other))
  }

  claim if early.no_tip_grows_twice() { late.no_tip_grows_twice() }
  claim every other: Cell {
    if early.is_boxed_in(other) { late.is_boxed_in(other) }
  }

  prove late.is_new(to) and late.after.pieces[to].parent == tip and late.has_grown(tip)
  prove every cell, piece in early.after.pieces {
    if early.is_new(cell) and piece.parent is some(parent) {
      late.after.pieces[cell].parent == parent and late.has_grown(parent)
    }
  }

  prove every cell, piece in late.after.pieces {
    if early.is_new(cell) and piece.parent is some(parent) {
      early.after.pieces[cell].parent == parent and early.has_grown(parent)
    }
  }
}

proof fn thickens_its_stem(early: Step, late: Step, tip: Cell, to: Cell) {
  require is_one_shoot_on(early, late, tip, to) and early.stems_thicken_by_their_shoots()
  require every other: Cell {
    late.has_grown(other) == (other == tip or early.has_grown(other))
  }

  claim late.stems_thicken_by_their_shoots()

  prove every cell, _ in early.before.pieces {
    late.shoots_beyond(cell)
      == early.shoots_beyond(cell) + if early.after.bears(cell, tip) { 1 } else { 0 }
  } by {
    one_more_shoot(early, late, tip, cell)
    same_stem(early, cell, tip, early.before.pieces[tip].depth)
  }

  prove every cell: Cell {
    if early.is_new(cell) { not early.after.bears(cell, tip) }
  } by {
    same_stem(early, cell, tip, early.before.pieces[tip].depth)
  }
}

proof fn tip_withers(early: Step, late: Step, shining: [Light], tip: Cell) {
  require began_alike(early, late) and is_under_way(early) and is_waiting(early, tip)
  require next_cell(early.now, early.after, shining, tip) is none
  require identical(late.now, early.now) and identical(late.after.pieces, early.after.pieces)
  require identical(late.after.buds, early.after.buds)
  require every cell: Cell {
    late.after.tips.has(cell) == (early.after.tips.has(cell) and cell != tip)
  }

  claim is_under_way(late)
  claim every cell: Cell {
    is_waiting(late, cell) == (is_waiting(early, cell) and cell != tip)
  }

  unfold is_under_way(early)
  unfold is_under_way(late)
  same_pieces(early, late)
  room_stays_open(early, tip)
  prove late.is_boxed_in(tip)
}

proof fn step_ends(early: Step, late: Step) {
  require began_alike(early, late) and is_under_way(early)
  require every tip: Cell { not is_waiting(early, tip) }
  require identical(late.after.ties, late.before.ties)
  require identical(late.now, early.now) and identical(late.after.pieces, early.after.pieces)
  require every cell: Cell {
    late.after.buds.has(cell) == (early.after.buds.has(cell) and early.after.is_held_back(cell))
  }

  require every cell: Cell {
    late.after.tips.has(cell)
      == (early.after.tips.has(cell)
        or (early.after.buds.has(cell) and not late.after.buds.has(cell)))
  }

  claim late.keeps_the_rules()

  unfold is_under_way(early)
  unfold late.keeps_the_rules()
  same_pieces(early, late)
  prove every cell: Cell { late.is_held(cell) == early.after.is_held_back(cell) }
}

proof fn same_pieces(early: Step, late: Step) {
  require began_alike(early, late)
    and identical(late.now, early.now)
    and identical(late.after.pieces, early.after.pieces)
  require early.only_shoots_break_slabs()
    and early.shoots_follow_the_light()
    and early.stems_thicken_by_their_shoots()
  claim late.only_shoots_break_slabs()
    and late.shoots_follow_the_light()
    and late.stems_thicken_by_their_shoots()
  claim every tip: Cell { late.has_grown(tip) == early.has_grown(tip) }
  claim every tip: Cell { late.is_boxed_in(tip) == early.is_boxed_in(tip) }

  aims_stay_good(early, late)
  prove every cell: Cell { late.shoots_beyond(cell) == early.shoots_beyond(cell) } by {
    count_same(
      early.before.tips.keys(),
      tip => late.has_grown(tip) and late.before.bears(cell, tip),
      tip => early.has_grown(tip) and early.before.bears(cell, tip),
    )
  }
}

proof fn one_more_shoot(early: Step, late: Step, tip: Cell, cell: Cell) {
  require began_alike(early, late) and early.before.tips.has(tip) and not early.has_grown(tip)
  require every other: Cell {
    late.has_grown(other) == (other == tip or early.has_grown(other))
  }

  claim late.shoots_beyond(cell)
    == early.shoots_beyond(cell) + if early.before.bears(cell, tip) { 1 } else { 0 }

  tips = early.before.tips.keys()
  if tips.find(tip) is some(at) {
    count_differs_at(
      tips,
      at,
      other => late.has_grown(other) and late.before.bears(cell, other),
      other => early.has_grown(other) and early.before.bears(cell, other),
    )
  }
}

proof fn same_stem(step: Step, low: Cell, high: Cell, steps: Int) {
  require step.stems_stay_joined() and step.before.has(high)
  claim is_below(step.after.pieces, low, high, steps)
    == is_below(step.before.pieces, low, high, steps)
  claim if is_below(step.before.pieces, low, high, steps) { step.before.has(low) }
  decreases steps

  if steps > 0 and step.before.pieces[high].parent is some(parent) {
    same_stem(step, low, parent, steps - 1)
  }
}

proof fn room_stays_open(step: Step, tip: Cell) {
  require step.stems_stay_joined() and step.only_shoots_break_slabs() and step.before.has(tip)
  claim every to: Cell {
    has_room(step.now, step.after, tip, to) == has_room(step.now, step.before, tip, to)
  }

  claim every to: Cell {
    if has_room(step.was, step.before, tip, to) { has_room(step.now, step.after, tip, to) }
  }
}

proof fn choice_is_well_aimed(step: Step, shining: [Light], tip: Cell, shoot: Cell) {
  require every light: Light {
    shining.has(light) == light.is_shining(step.was, step.before)
  }

  require step.stems_stay_joined() and step.only_shoots_break_slabs() and step.before.has(tip)
  require next_cell(step.now, step.after, shining, tip) == shoot
  claim step.is_well_aimed(tip, shoot)

  room_stays_open(step, tip)
  prove every light: Light {
    if light.reaches(step.was, tip) { light.reaches(step.now, tip) }
  }

  if brightest_seen(step.now, shining, tip) is some(light) {
    prove step.heads_for(light, tip, shoot)
  } else {
    prove step.heads_up_in_the_dark(tip, shoot)
  }
}

// The tips that move later only take cells and open slabs.
proof fn aims_stay_good(early: Step, late: Step) {
  require began_alike(early, late)
  require every cell, _ in early.after.pieces { late.after.has(cell) }
  require early.only_shoots_break_slabs() and late.only_shoots_break_slabs()
  claim every tip: Cell {
    every shoot: Cell {
      if early.is_well_aimed(tip, shoot) { late.is_well_aimed(tip, shoot) }
    }
  } by {
    unfold early.is_well_aimed(tip, shoot)
    unfold late.is_well_aimed(tip, shoot)
    prove every light: Light {
      if early.heads_for(light, tip, shoot) { late.heads_for(light, tip, shoot) }
    }
  }
}

proof fn does_no_harm(step: Step) {
  require step.keeps_the_rules()
  claim step.only_shoots_break_slabs() and step.stems_stay_joined() and step.buds_wake_by_distance()
  claim every cell, piece in step.after.pieces {
    if step.is_new(cell) {
      piece.parent is some(tip)
        and step.is_growing(tip)
        and not step.now.is_solid(cell)
        and cell.y >= -9
    }
  } by {
    if piece.parent is some(tip) { unfold step.is_well_aimed(tip, cell) }
  }

  claim if is_in_bounds(step.was, step.before) { is_in_bounds(step.now, step.after) }

  unfold step.keeps_the_rules()
}
