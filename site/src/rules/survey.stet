// A look back at a finished season, and on to what comes of the dungeon afterward.
import ./advice { woken }
import ./cell { Cell }
import ./game { Game, Move }
import ./level { Level }

pub const wild_nights = 14

pub data Survey {
  // Each morning of the season, the morning after it, and then one for each night of neglect.
  mornings: List<Game>,
  cuts: Int = 0,
  pieces_cut: Int = 0,
  buds_woken: Int = 0,
}

pub fn Survey.new(level: Level, moves: [Move]) -> Survey {
  var game = Game(level)
  var survey = Survey { mornings: [game] }
  for move in moves {
    after = game.after(move) else continue
    if move == :end_day { survey.mornings.push(after) }
    if move is :cut(_) { survey.count_cut(game, after) }
    game = after
  }

  for _ in 0..wild_nights {
    game.run_wild()
    survey.mornings.push(game)
  }

  survey
}

fn Survey.count_cut(edit self, before: Game, after: Game) {
  @cuts += 1
  @pieces_cut += before.plant.pieces.size - after.plant.pieces.size
  @buds_woken += woken(before, after).size
}

// Something that the cutaway points out, at one or more cells.
pub data Sight { key letter: Text, caption: Text, cells: List<Cell> }

pub fn sights(game: Game) -> List<Sight> {
  (dungeon, plant) = (game.dungeon, game.plant)
  stems = plant.pieces.keys()
  beans = stems.filter(cell => plant.pieces[cell].parent is none)
  holes = dungeon.cells_where(tile => tile == :hole)
  jammed = stems.filter(cell => dungeon.at(cell) == :door)
  smothered = dungeon.torches.filter(cell => plant.has(cell))
  farthest = stems.max_by(cell => plant.pieces[cell].depth) else panic("a bean can't be cut")
  all: List<(Text, List<Cell>)> = [
    (if beans.size == 1 { "The bean that began it" } else { "The beans that began it" }, beans),
    (
      "The end of the longest stem, {plant.pieces[farthest].depth.with_noun("piece")} from its bean",
      [farthest],
    ),
    ("{holes.size.with_noun("ceiling")} broken", holes),
    ("{jammed.size.with_noun("door")} jammed", jammed),
    ("{smothered.size.with_noun("torch", "torches")} smothered", smothered),
  ]
  found = all.filter(((_, cells)) => not cells.is_empty())
  List.filled_by(found.size, i => Sight {
    letter: "ABCDE"[i..i + 1],
    caption: found[i].0,
    cells: found[i].1,
  })
}
