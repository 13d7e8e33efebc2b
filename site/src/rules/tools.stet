// What using a tool on a cell means.
import ./cell { Cell }
import ./game { Game, Move }
import ./turn { is_allowed }

pub table Tool | label: Str {
  shears       | "Cut"
  twine        | "Tie"
  torch        | "Move torch"
}

pub type Intent = play(Move) | lift_torch(Cell) | put_torch_back

// Any tool lifts a torch that's in the open. It takes the torch tool to reach one behind a stem.
pub fn intent(game: Game, tool: Tool, lifted: Cell?, cell: Cell) -> Intent? {
  // A move is always made with the tool in hand, at the cell that's aimed at. It's never a tie
  // that lasts.
  claim if result is some(:play(move)) {
    match move {
      :cut(at) => at == cell and tool == :shears and lifted is none
      :fraying_tie(at) | :untie(at) => at == cell and tool == :twine and lifted is none
      :move_torch(from, to) => lifted == from and to == cell
      :tie(_) | :end_day => false
    }
  }

  // Each chore that the rules allow can be asked for.
  claim if lifted is none and tool == :shears and is_allowed(game, :cut(cell)) {
    result == some(:play(:cut(cell)))
  }

  claim if lifted is none and tool == :twine and is_allowed(game, :fraying_tie(cell)) {
    result == some(:play(:fraying_tie(cell)))
  }

  claim if lifted is none and tool == :twine and is_allowed(game, :untie(cell)) {
    result == some(:play(:untie(cell)))
  }

  claim if lifted is none and tool == :torch and game.dungeon.torches.has(cell) {
    result == some(:lift_torch(cell))
  }

  claim if lifted is some(from) and is_allowed(game, :move_torch(from, cell)) {
    result == some(:play(:move_torch(from, cell)))
  }

  if lifted is some(from) {
    return if from == cell { :put_torch_back } else { :play(:move_torch(from, cell)) }
  }

  has_stem = game.plant.has(cell)
  if game.dungeon.torches.has(cell) and (tool == :torch or not has_stem) {
    return :lift_torch(cell)
  }

  match tool {
    :shears if has_stem => :play(:cut(cell))
    :twine if game.plant.ties.has(cell) => :play(:untie(cell))
    :twine if has_stem => :play(:fraying_tie(cell))
    else => none
  }
}
