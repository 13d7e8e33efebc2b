// The keyboard: shortcuts that work anywhere on the page, and aiming on the picture.
import widgets/shortcuts { Command }
import ./ahead
import ./controls
import ./hand
import ./rules/cell { Cell }
import ./rules/tools { Tool }
import ./season
import ./sky

pub type Shortcut = choose(Tool) | look(days: Int) | end_day | undo | let_go | help

pub const commands: List<Command<Shortcut>> = [
  Command { id: :choose(:shears), label: "Cut", keys: "1" },
  Command { id: :choose(:twine), label: "Tie", keys: "2" },
  Command { id: :choose(:torch), label: "Move torch", keys: "3" },
  Command { id: :look(1), label: "Look a day later", keys: "." },
  Command { id: :look(-1), label: "Look a day earlier", keys: "," },
  Command { id: :end_day, label: "End the day", keys: "e" },
  Command { id: :undo, label: "Undo", keys: "mod+z" },
  Command { id: :let_go, label: "Put a torch back", keys: "escape" },
  Command { id: :help, label: "How to play", keys: "?" },
]

var listener = shortcuts.Listener()
pub var shows_help = false

pub fn show_help(is_shown: Bool) { @shows_help = is_shown }

// A key that's held down counts once, or it would run through the whole season.
pub fn press(event: KeyEvent) {
  if event.repeat { return }
  match @listener.press(event, commands) else return {
    :choose(tool) => hand.choose(tool)
    :look(days) => ahead.choose(ahead.slider_day + days)
    :end_day => controls.end_day()
    :undo => controls.undo()
    :let_go => hand.let_go()
    :help => show_help(true)
  }
}

// These work only while the picture has the focus.
pub fn press_on_board(event: KeyEvent) {
  match event.key {
    "ArrowLeft" => nudge(-1, 0)
    "ArrowRight" => nudge(1, 0)
    "ArrowUp" => nudge(0, -1)
    "ArrowDown" => nudge(0, 1)
    "Enter" | " " => if not event.repeat { hand.act() }
    else => return
  }

  event.prevent_default()
}

// The first press of an arrow key starts from the bean. The cursor can follow the beanstalk as high
// as it has grown.
fn nudge(across: Int, down: Int) {
  dungeon = season.game.dungeon
  cell = hand.cursor?.offset(across, down) else season.game.plant.pieces.key_at(0)
  row = cell.y.clamp(min(season.game.plant.top_row(), 0), dungeon.height() - 1)
  hand.show(Cell(cell.x.clamp(0, dungeon.width() - 1), row))
  sky.make_room_for(row)
  Window.scroll_into_view("cursor")
}
