// Plays at random, and checks what the player is told against what then happens.
import ./levels { levels }
import ./random_play { Choice, move_for, random_season }

type LevelIndex = Int where 0 <= it < 3

fn cards_say_open(game: Game) -> List<Text> {
  open = due_errands(game).filter(errand => prospect(game, errand) is :open(_))
  open.map(errand => "{errand.resident.name}").sorted()
}

// Makes a move if it's allowed, and checks what was said about it.
fn play_and_check(edit game: Game, move: Move) {
  said = describe_move(game, move)
  next = game.after(move) else {
    expect game.refusal(move)?.reason == said
    return
  }

  if move == :end_day {
    walkers = next.walks_on(game.day).map(((errand, _)) => "{errand.resident.name}")
    expect walkers.sorted() == cards_say_open(game)
    expect morning_news(next).contains("frayed") == (next.spare_twine() > game.spare_twine())
  }

  for errand in due_errands(next) {
    if prospect(next, errand) is :blocked(_, crosses) {
      expect not crosses.is_empty() and crosses.all(cell => next.plant.has(cell))
    }
  }

  game = next
}

test "those whose way is called open are just those who walk" (
  index: LevelIndex,
  choices: List<Choice>,
) {
  set_time_limit(120s)
  var game = Game(levels[index])
  for choice in choices {
    move = move_for(game, choice)
    play_and_check(edit game, move)
  }
}

// A generated list of choices seldom gets past the first few days.
test "the advice holds to the end of a season, by when every errand is settled" (seed: u8) {
  set_time_limit(120s)
  attempts = random_season(seed, (a, b) => [
    :cut(a),
    :tie(a),
    :untie(a),
    :move_torch(a, b),
    :end_day,
    :end_day,
  ])
  var game = copy attempts[0].before
  for attempt in attempts { play_and_check(edit game, attempt.move) }
  expect game.is_over() and not game.outcomes.has(:waiting)
}
