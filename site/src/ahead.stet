// The later day that this tab is looking at. It isn't saved, and nothing here changes the season.
import ./evening
import ./rules/foresight { Glimpse, day_to_show, glimpse }
import ./season

var chosen: Int? = none

// This is none while the slider is at today.
pub live day: Int? = if @chosen is some(chosen) { day_to_show(evening.shown, chosen) } else { none }
pub live slider_day = @day else evening.shown.day

// That day, leaving aside any move that's aimed at.
pub live unaimed: Glimpse? = if @day is some(day) { glimpse(evening.shown, day) } else { none }

pub fn choose(day: Int) {
  // The season and the best stars are kept in storage, and nowhere else.
  claim never uses Storage.set

  @chosen = day_to_show(evening.shown, day)
}

pub fn stop_looking() { @chosen = none }

// Once a night or Undo has moved the slider, it doesn't spring back. These are tasks because
// another tab can change the day or the dungeon too.
task settle {
  restart on evening.shown.day

  @chosen = @day
}

task leave_dungeon {
  restart on season.level_index

  stop_looking()
}
