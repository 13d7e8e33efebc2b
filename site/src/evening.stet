// Shows the residents running their errands. The day has already been ended and saved by then, so
// this can be cut short at any moment.
import ./pictures/figures { Figure, figures, walkers }
import ./rules/game { Game }
import ./season
import ./stray_clicks

const walking_ms = 2600.0
const quiet_ms = 400.0

var dusk: Game? = none
var progress = 0.0

pub live is_showing = @dusk is not none

// The game that's on the screen, which is still yesterday's until everyone has arrived.
pub live shown = @dusk else season.game

pub live folk: List<Figure> = if @dusk is some(before) {
  walkers(before, season.game, @progress)
} else {
  figures(season.game)
}

pub action show(before: Game) {
  restart if running

  if Window.matches_media("(prefers-reduced-motion: reduce)") { return }
  @dusk = before
  @progress = 0.0
  duration = if season.game.walks_on(before.day).is_empty() { quiet_ms } else { walking_ms }
  start = await Window.next_frame()
  while @progress < 1.0 {
    now = await Window.next_frame()
    @progress = min((now - start) / duration, 1.0)
  }

  bring_morning()
}

pub fn skip() {
  show.stop()
  bring_morning()
}

fn bring_morning() {
  stray_clicks.shield_skip_ahead()
  @dusk = none
}
