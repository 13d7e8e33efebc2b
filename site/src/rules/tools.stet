// What using a tool on a cell means.
import ./cell { Cell }
import ./game { Game, Move }

pub table Tool | label: Str {
  shears       | "Cut"
  twine        | "Tie"
  torch        | "Move torch"
}

pub type Intent = play(Move) | lift_torch(Cell) | put_torch_back

// Any tool lifts a torch that's in the open. It takes the torch tool to reach one behind a stem.
pub fn intent(game: Game, tool: Tool, lifted: Cell?, cell: Cell) -> Intent? {
  if lifted is some(from) {
    return if from == cell { :put_torch_back } else { :play(:move_torch(from, cell)) }
  }

  has_stem = game.plant.has(cell)
  if game.dungeon.torches.has(cell) and (tool == :torch or not has_stem) {
    return :lift_torch(cell)
  }

  match tool {
    :shears if has_stem => :play(:cut(cell))
    :twine if game.plant.ties.has(cell) => :play(:untie(cell))
    :twine if has_stem => :play(:tie(cell))
    else => none
  }
}
