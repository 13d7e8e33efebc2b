// What End the day, Undo, Start over and opening a dungeon do, whether by a button or a key.
import widgets/dialog
import ./ahead
import ./evening
import ./hand
import ./rules/level { Level }
import ./season

// During the evening, this only hurries on to the morning.
pub fn end_day() {
  if evening.is_showing { return evening.skip() }
  if season.game.is_over() { return }
  hand.let_go()
  before = copy season.game
  season.play(:end_day)
  evening.show(before)
}

pub fn undo() {
  stop_everything()
  season.undo()
}

pub fn start_over() {
  // Another tab may open a different dungeon while the question is waiting.
  level = copy season.level
  detail = "This season's moves will be forgotten. Your best stars are kept."
  if await dialog.confirm("Start {level.title} over?", detail: detail, accept: "Yes, start over") {
    stop_everything()
    ahead.stop_looking()
    season.start_over(level)
  }
}

pub fn open(level: Level) {
  stop_everything()
  season.open(level)
}

fn stop_everything() {
  hand.let_go()
  evening.skip()
  hand.sweep_clippings()
}
