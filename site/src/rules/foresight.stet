// Later days, as they'd be if the caretaker did nothing more but end days.
import ./game { Game, Move, replay }

pub const days_ahead = 5

pub fn farthest_day(game: Game) -> Int {
  claim result <= game.day + 5 and result <= game.level.days
  claim result == game.day + 5 or result == game.level.days

  min(game.day + days_ahead, game.level.days)
}

// The later day to show when this one has been chosen, or none for today.
pub fn day_to_show(game: Game, chosen: Int) -> Int? {
  claim (result is none) == (chosen <= game.day or game.level.days <= game.day)
  claim if result is some(day) { game.day < day <= game.day + 5 and day <= game.level.days }
  claim if result is some(day) {
    day == chosen or (day < chosen and (day == game.day + 5 or day == game.level.days))
  }

  day = min(chosen, farthest_day(game))
  if day > game.day { day } else { none }
}

// One day, as it begins and once it has been ended.
pub data Glimpse { morning: Game, next_morning: Game }

// The game once End the day has been played this many times, and nothing else has.
spec fn after_ending(game: Game, days: Int) -> Game? {
  decreases days

  if days <= 0 { return game }
  (try after_ending(game, days - 1)).after(:end_day)
}

pub fn glimpse(game: Game, day: Int) -> Glimpse {
  require game.day <= day <= game.level.days
  claim result.morning.day == day and result.next_morning.day == day + 1
  claim identical(after_ending(game, day - game.day), some(result.morning))
  claim identical(after_ending(game, day - game.day + 1), some(result.next_morning))

  // Nothing that stands today is missing from that morning, and no errand's outcome is rewritten.
  claim every cell, _ in game.plant.pieces { result.morning.plant.has(cell) }
  claim every i, outcome in game.outcomes {
    if outcome != :waiting { result.next_morning.outcomes[i] == outcome }
  }

  var morning = game
  while morning.day < day {
    invariant game.day <= morning.day <= day and identical(morning.level, game.level)
    invariant identical(after_ending(game, morning.day - game.day), some(morning))
    invariant every cell, _ in game.plant.pieces { morning.plant.has(cell) }
    invariant every i, outcome in game.outcomes {
      if outcome != :waiting { morning.outcomes[i] == outcome }
    }

    end_day(edit morning)
  }

  var next_morning = copy morning
  end_day(edit next_morning)
  Glimpse { morning, next_morning }
}

fn end_day(edit game: Game) {
  game.play(:end_day) catch _ { panic("any day of the season can be ended") }
}

// `unaimed` is the same day without the move that's aimed at.
pub fn tally(seen: Glimpse, unaimed: Glimpse) -> Text {
  (missed, otherwise) = (seen.next_morning.missed_count(), unaimed.next_morning.missed_count())
  count = "{missed} missed by the end of day {seen.morning.day}"
  if missed == otherwise { count } else { "{count}, instead of {otherwise}" }
}
