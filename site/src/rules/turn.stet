// What each move has to do and to leave alone, in the words that `Game.play` claims. None of this
// is run, and none of it calls the code that it judges.
import ./cell { Cell }
import ./game { Game, Move }
import ./plant { Knot, Plant }
import ./step { is_night }

pub spec fn price(game: Game, move: Move) -> Int {
  match move {
    :cut(cell) => if game.plant.pieces.get(cell) is some(piece) and piece.girth >= 6 {
      2
    } else {
      1
    }
    :fraying_tie(_) | :tie(_) | :move_torch(_, _) => 1
    :untie(_) | :end_day => 0
  }
}

// A torch hangs on a bare patch of wall below the ground, which is the plan's third row.
spec fn is_bare_wall(game: Game, cell: Cell) -> Bool {
  cell.y >= 3
    and game.dungeon.at(cell) == :air
    and not game.plant.has(cell)
    and not game.dungeon.torches.has(cell)
}

pub spec fn is_allowed(game: Game, move: Move) -> Bool {
  plant = game.plant
  game.day <= game.level.days and price(game, move) <= game.chores and match move {
    :cut(cell) => plant.pieces.get(cell) is some(piece) and piece.parent is not none
    :fraying_tie(cell) | :tie(cell) =>
      plant.has(cell) and not plant.ties.has(cell) and plant.ties.size < game.level.twine
    :untie(cell) => plant.ties.has(cell)
    :move_torch(from, to) => game.dungeon.torches.has(from) and is_bare_wall(game, to)
    :end_day => true
  }
}

// The day on whose morning a cell's tie will have frayed, if it has one that frays.
pub spec fn morning_gone(game: Game, cell: Cell) -> Int? {
  if game.plant.ties.get(cell) is some(:fraying(nights)) { game.day + nights } else { none }
}

// The game on either side of a move.
pub spec data Turn { before: Game, after: Game }

pub spec fn Turn.new(before: Game, after: Game) -> Turn { Turn { before, after } }

// The pieces that are left are unchanged, and keep their tips, buds and ties. The stump gains a
// bud, and then just those buds wake that none of the remaining tips holds.
spec fn Turn.is_cut_at(self, cut: Cell) -> Bool {
  (before, after) = (@before.plant, @after.plant)
  identical(@after.dungeon, @before.dungeon)
    and (every cell, piece in before.pieces {
      after.has(cell) != (cell == cut or (piece.parent is some(parent) and not after.has(parent)))
    })
    and (every cell, piece in after.pieces { before.pieces.get(cell) == piece })
    and every cell: Cell {
      has_bud =
        (before.buds.has(cell) and after.has(cell)) or before.pieces.get(cut)?.parent == cell
      is_held = any tip in before.tips { after.has(tip) and after.holds(tip, cell) }
      after.buds.has(cell) == (has_bud and is_held)
        and after.tips.has(cell)
          == ((before.tips.has(cell) and after.has(cell)) or (has_bud and not is_held))
        and after.ties.get(cell) == if after.has(cell) { before.ties.get(cell) } else { none }
    }
}

spec fn Turn.changes_one_tie(self, cell: Cell, knot: Knot?) -> Bool {
  (before, after) = (@before.plant, @after.plant)
  identical(@after.dungeon, @before.dungeon)
    and identical(after.pieces, before.pieces)
    and identical(after.tips, before.tips)
    and identical(after.buds, before.buds)
    and every other: Cell {
      after.ties.get(other) == if other == cell { knot } else { before.ties.get(other) }
    }
}

spec fn Turn.moves_one_torch(self, from: Cell, to: Cell) -> Bool {
  (was, now) = (@before.dungeon, @after.dungeon)
  identical(@after.plant, @before.plant)
    and identical(now.tiles, was.tiles)
    and now.torches.size == was.torches.size
    and every cell: Cell {
      now.torches.has(cell) == (cell == to or (was.torches.has(cell) and cell != from))
    }
}

// Each knot that frays has a night less, or is gone if that was its last. Nothing else differs.
pub spec fn is_frayed_from(after: Plant, grown: Plant) -> Bool {
  identical(after.pieces, grown.pieces)
    and identical(after.tips, grown.tips)
    and identical(after.buds, grown.buds)
    and every cell: Cell {
      match grown.ties.get(cell) {
        none | some(:fraying(1)) => not after.ties.has(cell)
        some(:fraying(nights)) =>
          after.ties.get(cell) is some(:fraying(left)) and left == nights - 1
        some(:lasting) => after.ties.get(cell) == :lasting
      }
    }
}

// Every tie holds through the night's growth, and only then frays.
spec fn Turn.passes_a_night(self) -> Bool {
  any grown: Plant {
    is_night(@before.dungeon, @before.plant, @after.dungeon, grown)
      and is_frayed_from(@after.plant, grown)
  }
}

pub spec fn Turn.does_just(self, move: Move) -> Bool {
  match move {
    :cut(cell) => @is_cut_at(cell)
    :fraying_tie(cell) => @changes_one_tie(cell, :fraying(3))
    :tie(cell) => @changes_one_tie(cell, :lasting)
    :untie(cell) => @changes_one_tie(cell, none)
    :move_torch(from, to) => @moves_one_torch(from, to)
    :end_day => @passes_a_night()
  }
}

pub spec fn Turn.keeps_time(self, move: Move) -> Bool {
  if move == :end_day {
    @after.day == @before.day + 1 and @after.chores == 3
  } else {
    @after.day == @before.day and @after.chores == @before.chores - price(@before, move)
  }
}
