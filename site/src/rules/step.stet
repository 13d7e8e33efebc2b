// What a step of growth has to be, in the words that `grow` claims. None of this is run, and none
// of it calls the code that it judges.
import ./cell { Cell, gap }
import ./dungeon { Dungeon }
import ./light { Light }
import ./plant { Plant }

// The stonework and the beanstalk on either side of a step.
pub spec data Step { was: Dungeon, before: Plant, now: Dungeon, after: Plant }

pub spec fn Step.new(was: Dungeon, before: Plant, now: Dungeon, after: Plant) -> Step {
  Step { was, before, now, after }
}

pub spec fn Step.is_growing(self, tip: Cell) -> Bool {
  @before.tips.has(tip) and not @before.ties.has(tip)
}

pub spec fn Step.is_new(self, cell: Cell) -> Bool { @after.has(cell) and not @before.has(cell) }

pub spec fn Step.has_grown(self, tip: Cell) -> Bool {
  any cell, piece in @after.pieces { @is_new(cell) and piece.parent == tip }
}

// A tip turns by at most a right angle, and a root points up. The sky is nine rows high.
pub spec fn has_room(dungeon: Dungeon, plant: Plant, tip: Cell, to: Cell) -> Bool {
  (across, down) = (to.x - tip.x, to.y - tip.y)
  is_ahead = if plant.pieces.get(tip)?.parent is some(behind) {
    (tip.x - behind.x) * across + (tip.y - behind.y) * down >= 0
  } else {
    down <= 0
  }

  tip.touches(to)
    and is_ahead
    and to.y >= -9
    and dungeon.at(to) != :stone
    and not dungeon.clips_corner(tip, to)
}

// Tips move in turn, so one may find that another has just taken a cell or broken a slab. What
// follows holds in any order. It compares a tip's choice with each cell that nobody took, and with
// each light that the tip could see before any of them moved.
pub spec fn Step.was_free(self, tip: Cell, to: Cell) -> Bool {
  has_room(@was, @before, tip, to) and not @after.has(to)
}

pub spec fn Step.could_see(self, light: Light, tip: Cell) -> Bool {
  light.is_shining(@was, @before) and light.reaches(@was, tip)
}

pub spec fn Step.heads_for(self, light: Light, tip: Cell, shoot: Cell) -> Bool {
  light.is_shining(@was, @before)
    and light.reaches(@now, tip)
    and (every other: Light {
      if @could_see(other, tip) { not other.outshines(light, tip) }
    })
    and every to: Cell {
      if @was_free(tip, to) { gap(shoot, light.cell) <= gap(to, light.cell) }
    }
}

pub spec fn Step.heads_up_in_the_dark(self, tip: Cell, shoot: Cell) -> Bool {
  (every light: Light { not @could_see(light, tip) }) and every to: Cell {
    if @was_free(tip, to) { shoot.y <= to.y }
  }
}

pub spec fn Step.is_well_aimed(self, tip: Cell, shoot: Cell) -> Bool {
  opaque

  has_room(@now, @before, tip, shoot)
    and (@heads_up_in_the_dark(tip, shoot) or any light: Light { @heads_for(light, tip, shoot) })
}

pub spec fn Step.shoots_follow_the_light(self) -> Bool {
  every cell, piece in @after.pieces {
    if @is_new(cell) {
      piece.parent is some(tip) and @is_growing(tip) and @is_well_aimed(tip, cell)
    }
  }
}

pub spec fn Step.no_tip_grows_twice(self) -> Bool {
  every a, first in @after.pieces {
    every b, second in @after.pieces {
      if @is_new(a) and @is_new(b) and first.parent == second.parent { a == b }
    }
  }
}

pub spec fn Step.is_boxed_in(self, tip: Cell) -> Bool {
  every to: Cell { not @was_free(tip, to) }
}

pub spec fn Step.every_tip_grows_if_it_can(self) -> Bool {
  every tip in @before.tips {
    if @is_growing(tip) { @has_grown(tip) or @is_boxed_in(tip) }
  }
}

pub spec fn Step.stems_stay_joined(self) -> Bool {
  every cell, piece in @before.pieces {
    @after.has(cell)
      and @after.pieces[cell].parent == piece.parent
      and @after.pieces[cell].depth == piece.depth
  }
}

// How many of the new pieces grew beyond a cell.
pub spec fn Step.shoots_beyond(self, cell: Cell) -> Int {
  @before.tips.keys().count(tip => @has_grown(tip) and @before.bears(cell, tip))
}

pub spec fn Step.stems_thicken_by_their_shoots(self) -> Bool {
  every cell, piece in @after.pieces {
    piece.girth == if @is_new(cell) { 0 } else { @before.pieces[cell].girth + @shoots_beyond(cell) }
  }
}

pub spec fn Step.only_shoots_break_slabs(self) -> Bool {
  @now.torches == @was.torches and every cell: Cell {
    @now.at(cell) == if @was.at(cell) == :crack and @is_new(cell) { :hole } else { @was.at(cell) }
  }
}

// These are the tips once they've all moved, and before any bud wakes.
pub spec fn Step.is_alive(self, cell: Cell) -> Bool {
  @is_new(cell) or (@before.tips.has(cell) and @before.ties.has(cell))
}

pub spec fn Step.has_bud(self, cell: Cell) -> Bool {
  @before.buds.has(cell) or (@is_new(cell) and @after.pieces[cell].depth % 2 == 0)
}

pub spec fn Step.is_held(self, bud: Cell) -> Bool {
  any tip, _ in @after.pieces { @is_alive(tip) and @after.holds(tip, bud) }
}

pub spec fn Step.buds_wake_by_distance(self) -> Bool {
  every cell: Cell {
    @after.buds.has(cell) == (@has_bud(cell) and @is_held(cell))
      and @after.tips.has(cell) == (@is_alive(cell) or (@has_bud(cell) and not @is_held(cell)))
  }
}

pub spec fn Step.keeps_the_rules(self) -> Bool {
  opaque

  @shoots_follow_the_light()
    and @every_tip_grows_if_it_can()
    and @no_tip_grows_twice()
    and @stems_stay_joined()
    and @stems_thicken_by_their_shoots()
    and @only_shoots_break_slabs()
    and @buds_wake_by_distance()
    and identical(@after.ties, @before.ties)
}

// A night is two steps.
pub spec fn is_night(was: Dungeon, before: Plant, now: Dungeon, after: Plant) -> Bool {
  opaque

  any dungeon: Dungeon {
    any plant: Plant {
      Step(was, before, dungeon, plant).keeps_the_rules()
        and Step(dungeon, plant, now, after).keeps_the_rules()
    }
  }
}

pub spec fn is_in_bounds(dungeon: Dungeon, plant: Plant) -> Bool {
  every cell, piece in plant.pieces {
    piece.parent is none or (dungeon.at(cell) is not :stone | :crack and cell.y >= -9)
  }
}
