// The caretaker's hand: the tool in it, and the cell that it's over.
import ./rules/cell { Cell }
import ./rules/tools { Intent, Tool }
import ./season

pub var tool = Tool.shears
pub var cursor: Cell? = none
var picked_torch: Cell? = none

// A torch may have been moved from under the hand, by Undo or in another tab.
pub live lifted: Cell? = if @picked_torch is some(cell) and season.game.dungeon.torches.has(cell) {
  cell
} else {
  none
}

pub live intent: Intent? = if @cursor is some(cell) {
  tools.intent(season.game, @tool, @lifted, cell)
} else {
  none
}

pub fn choose(tool: Tool) {
  @tool = tool
  @picked_torch = none
}

pub fn aim(cell: Cell?) { @cursor = cell }

pub fn let_go() {
  @cursor = none
  @picked_torch = none
}

// Uses the tool where it's aimed.
pub fn act() {
  match @intent else return {
    :lift_torch(cell) => @picked_torch = cell
    :put_torch_back => @picked_torch = none
    :play(move) => {
      if season.game.refusal(move) is not none { return }
      season.play(move)
      @picked_torch = none
    }
  }
}

pub fn end_day() {
  let_go()
  season.play(:end_day)
}

pub fn undo() {
  let_go()
  season.undo()
}
