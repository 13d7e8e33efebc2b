// The game in progress. Only its moves are saved, and everything else is worked out from them, so
// Undo just forgets the last one.
import json { Json }
import storage
import ./rules/game { Move, replay }
import ./rules/level { Level }
import ./rules/levels { levels }

data Record { moves: List<Move> = [], best_stars: Int where 0 <= it <= 3 = 0 }
Record is Json

// A level is known by its title.
data Saved { title: Text = "", records: Map<Text, Record> = Map() }
Saved is Json

live saved = storage.slot("pruning-the-dungeon", Saved {})

pub live level_index = levels.find_where(level => level.title == @saved.value.title) else 0
pub live level = levels[@level_index]
pub live moves: List<Move> = @saved.value.records.get(@level.title)?.moves else []
pub live game = replay(@level, @moves)

pub fn best_stars(level: Level) -> Int { @saved.value.records.get(level.title)?.best_stars else 0 }

pub fn open(level: Level) { @saved.change(it => it.title = copy level.title) }

pub fn play(move: Move) {
  after = @game.after(move) else return
  title = copy @level.title
  @saved.change(it => {
    edit record = it.records.get_or_insert(title, Record {})
    record.moves.push(move)
    if after.is_over() { record.best_stars = max(record.best_stars, after.stars()) }
  })
}

pub fn undo() {
  title = copy @level.title
  _ = @saved.change(it => it.records.get_or_insert(title, Record {}).moves.pop())
}

pub fn start_over(level: Level) {
  @saved.change(it => it.records.get_or_insert(level.title, Record {}).moves.clear())
}
