// The caretaker's hand: the tool in it, the cell that it's over, and what using it there does.
import ./ahead
import ./evening
import ./pictures/previews { extra_segments }
import ./pictures/segments { Segment }
import ./rules/advice { describe_move, evening_news, suggestion }
import ./rules/cell { Cell }
import ./rules/game { Game, Move }
import ./rules/tools { Intent, Tool }
import ./season
import ./stance { Cue, Stance }

pub var tool = Tool.shears
pub var clippings: List<Segment> = []
var picked_torch: Cell? = none

var is_touch = Window.matches_media("(hover: none)")

pub var stance = Stance.away
pub live cursor = @stance.cell()
pub live resting_on: Cell? = if @stance is :resting(cell, _) { cell } else { none }
pub live is_shown = @stance is :shown(_)

fn follow(cue: Cue) { @stance = @stance.after(cue) }

// Another tab can change the season too.
task ask_afresh {
  restart on season.level_index, season.moves

  follow(:change_season)
}

// A torch may have been moved from under the hand, by Undo or in another tab.
pub live lifted: Cell? = if @picked_torch is some(cell) and season.game.dungeon.torches.has(cell) {
  cell
} else {
  none
}

pub live intent: Intent? = if @cursor is some(cell)
    and @resting_on is none
    and not evening.is_showing {
  tools.intent(season.game, @tool, @lifted, cell)
} else {
  none
}

pub live move: Move? = if @intent is some(:play(move)) { move } else { none }

// The game as that move would leave it.
pub live preview: Game? = if @move is some(move) { season.game.after(move) } else { none }

pub live is_refused = @move is not none and @preview is none

pub live advice: Text = match @intent {
  _ if evening.is_showing => evening_news(season.game)
  some(:play(move)) => describe_move(season.game, move)
  some(:lift_torch(_)) => "Pick up this torch, and hang it where you want the shoots to go."
  _ if @lifted is not none =>
    "Choose a bare patch of wall for the torch, or put it back where it was."
  else => suggestion(season.game, @tool, is_ahead: ahead.day is not none, is_touch: @is_touch)
}

pub fn choose(tool: Tool) {
  @tool = tool
  follow(:change_tool)
  @picked_torch = none
}

pub fn aim(cell: Cell?) {
  claim never uses Storage.set

  follow(if cell is some(reached) { :reach(reached) } else { :leave })
}

// Aims, and lets the next tap there act.
pub fn show(cell: Cell) {
  claim never uses Storage.set

  aim(cell)
  follow(:show)
}

pub fn let_go() {
  aim(none)
  @picked_torch = none
}

// Uses the tool where it's aimed. A hand that's resting only wakes.
pub fn act() {
  if evening.is_showing { return evening.skip() }
  if @resting_on is not none { return follow(:wake) }
  match @intent else return {
    :lift_torch(cell) => @picked_torch = cell
    :put_torch_back => @picked_torch = none
    :play(move) => {
      after = @preview else return
      if move is :cut(_) { drop(extra_segments(season.game.plant, after.plant)) }
      season.play(move)
      @picked_torch = none
      if move is not :move_torch(_, _) { follow(:work) }
    }
  }
}

action drop(fallen: List<Segment>) {
  restart if running

  @clippings = fallen
  await sleep(700ms)
  @clippings = []
}

pub fn sweep_clippings() { @clippings = [] }
