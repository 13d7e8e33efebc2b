// The game in progress. Only its moves are saved, and everything else is worked out from them, so
// Undo just forgets the last one.
import json { Json }
import storage
import ./rules/game { Move, replay }
import ./rules/levels { levels }

data Saved { moves: List<Move> = [] }
Saved is Json

live saved = storage.slot("pruning-the-dungeon", Saved {})

pub live moves = @saved.value.moves
pub live game = replay(levels[0], @moves)

pub fn play(move: Move) {
  if @game.refusal(move) is none { @saved.change(it => it.moves.push(move)) }
}

pub fn undo() { _ = @saved.change(it => it.moves.pop()) }
