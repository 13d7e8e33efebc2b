import random
import ./cell { Cell }
import ./levels { levels }
import ./random_play { random_season }

fn untended(day: Int) -> Game { replay(levels[0], List.filled(day - 1, :end_day)) }

test "a look goes five days on, but not past the season's last day" {
  expect [1, 5, 6, 10].map(day => farthest_day(untended(day))) == [6, 10, 10, 10]
  expect [3, 4, 5, 9, 10].map(chosen => day_to_show(untended(4), chosen)) == [none, none, 5, 9, 9]
  expect day_to_show(untended(10), 11) is none and day_to_show(untended(11), 12) is none
}

test "the tally takes in the day's own evening, and mentions the other count only if it differs" {
  game = untended(1)
  tied = game.after(:fraying_tie(Cell(7, 11))) else panic("the tip can be tied")
  unaimed = glimpse(game, 6)
  expect unaimed.morning.missed_count() == 2
  expect tally(unaimed, unaimed) == "3 missed by the end of day 6"
  expect tally(glimpse(tied, 6), unaimed) == "1 missed by the end of day 6, instead of 3"
}

test "after any moves, a glimpse is what the saved season becomes once the days are ended" (
  seed: u8,
) {
  set_time_limit(120s)
  attempts =
    random_season(seed, (a, b) => [:cut(a), :tie(a), :untie(a), :move_torch(a, b), :end_day])
  level = attempts[0].before.level
  var rng = random.new(seed)
  today = 1 + rng.below(level.days - 1)

  // The season is stopped just before today is ended.
  count = attempts.count(attempt => attempt.before.day <= today) - 1
  (game, moves) = (attempts[count].before, attempts[..count].map(attempt => attempt.move))
  day = day_to_show(game, today + 1 + rng.below(6)) else panic("there's a day left")
  seen = glimpse(game, day)
  expect seen.morning == replay(level, moves + List.filled(day - today, Move.end_day))
  expect seen.next_morning == replay(level, moves + List.filled(day - today + 1, Move.end_day))
}
