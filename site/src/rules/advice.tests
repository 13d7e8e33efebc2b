// Plays at random, and checks what the player is told against what then happens.
import random
import ./levels { levels }

type LevelIndex = Int where 0 <= it < 3
pub type Pick = Int where 0 <= it < 1000
pub type Step = cut(Pick) | tie(Pick) | untie(Pick) | move_torch(Pick, Pick) | end_day

pub fn move_for(game: Game, step: Step) -> Move {
  stems = game.plant.pieces.keys()
  torches = game.dungeon.torches
  walls = game.dungeon.cells_where(tile => tile == :air)
  match step {
    :cut(pick) => :cut(stems[pick % stems.size])
    :tie(pick) if pick >= 750 => :tie(stems[pick % stems.size])  // An old season may have these.
    :tie(pick) => :fraying_tie(stems[pick % stems.size])
    :untie(pick) => :untie(game.plant.ties.keys().get(pick % 3) else stems[0])
    :move_torch(torch, wall) => :move_torch(torches[torch % torches.size], walls[wall % walls.size])
    :end_day => :end_day
  }
}

fn cards_say_open(game: Game) -> List<Text> {
  open = due_errands(game).filter(errand => prospect(game, errand) is :open(_))
  open.map(errand => "{errand.resident.name}").sorted()
}

// Makes a move if it's allowed, and checks what was said about it.
fn play_and_check(edit game: Game, step: Step) {
  move = move_for(game, step)
  said = describe_move(game, move)
  next = game.after(move) else {
    expect game.refusal(move)?.reason == said
    return
  }

  if move == :end_day {
    walkers = next.walks_on(game.day).map(((errand, _)) => "{errand.resident.name}")
    expect walkers.sorted() == cards_say_open(game)
    expect morning_news(next).contains("frayed") == (next.spare_twine() > game.spare_twine())
  }

  for errand in due_errands(next) {
    if prospect(next, errand) is :blocked(_, obstacles) {
      expect not obstacles.is_empty() and obstacles.all(cell => next.plant.has(cell))
    }
  }

  game = next
}

test "those whose way is called open are just those who walk" (
  index: LevelIndex,
  steps: List<Step>,
) {
  set_time_limit(120s)
  var game = Game(levels[index])
  for step in steps { play_and_check(edit game, step) }
}

// A generated list of steps seldom gets past the first few days.
test "the advice holds to the end of a season, by when every errand is settled" (seed: u8) {
  set_time_limit(120s)
  var rng = random.new(seed), game = Game(levels[seed % 3])
  while not game.is_over() {
    (a, b) = (rng.below(1000), rng.below(1000))
    steps: List<Step> = [:cut(a), :tie(a), :untie(a), :move_torch(a, b), :end_day, :end_day]
    play_and_check(edit game, steps[rng.below(steps.size)])
  }

  expect not game.outcomes.has(:waiting)
}
