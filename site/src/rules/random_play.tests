// Moves that are drawn at random, for the tests of the rules.
import random
import ./game { Game, Move }
import ./levels { levels }

pub type Pick = Int where 0 <= it < 1000

// A move that fits any game, since it picks its cells from those that the game has.
pub type Choice = cut(Pick) | tie(Pick) | untie(Pick) | move_torch(Pick, Pick) | end_day

// The move may be one that's refused.
pub fn move_for(game: Game, choice: Choice) -> Move {
  stems = game.plant.pieces.keys()
  torches = game.dungeon.torches
  walls = game.dungeon.cells_where(tile => tile == :air)
  match choice {
    :cut(pick) => :cut(stems[pick % stems.size])
    :tie(pick) if pick >= 750 => :tie(stems[pick % stems.size])  // An old season may have these.
    :tie(pick) => :fraying_tie(stems[pick % stems.size])
    :untie(pick) => :untie(game.plant.ties.keys().get(pick % 3) else stems[0])
    :move_torch(torch, wall) => :move_torch(torches[torch % torches.size], walls[wall % walls.size])
    :end_day => :end_day
  }
}

pub data Attempt { before: Game, move: Move }

// Every move that's tried in a whole season. Each is drawn from what `choices` makes of two picks.
pub fn random_season(seed: u8, choices: fn(Pick, Pick) -> List<Choice>) -> List<Attempt> {
  var rng = random.new(seed), game = Game(levels[seed % 3]), attempts = List<Attempt>()
  while not game.is_over() {
    offered = choices(rng.below(1000), rng.below(1000))
    move = move_for(game, offered[rng.below(offered.size)])
    attempts.push(Attempt { before: game, move })
    game.play(move) catch _ { continue }
  }

  attempts
}
