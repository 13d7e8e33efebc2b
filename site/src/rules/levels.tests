import codec
import sha256
import ./cell { Cell }
import ./dungeon { Dungeon, find_marks }
import ./game { Game, Move }
import ./routes { Overgrowth, find_route }

// For each level, a season in which no errand is missed, with a line for each day. The first keeps
// one tip tied. A search found the others, so some of the moves are odd.
const perfect_seasons: List<Text> = [
  """
    fraying_tie 7 11, torch 16 9 12 7, end
    end
    end
    fraying_tie 7 11, end
    end
    end
    fraying_tie 7 11, end
    end
    end
    end
    """,
  """
    cut 13 12, end
    fraying_tie 11 10, cut 12 10, end
    cut 16 13, end
    end
    end
    end
    end
    end
    end
    end
    end
    cut 8 -1, end
    """,
  """
    cut 8 14, cut 15 14, end
    torch 10 4 14 3, cut 17 14, fraying_tie 16 14, end
    end
    cut 17 12, end
    fraying_tie 16 12, end
    end
    end
    end
    torch 14 3 20 12, end
    torch 15 14 18 7, end
    end
    end
    end
    end
    """,
]

// These were perfect before twine frayed, and players may have saved ones like them.
const old_seasons: List<Text> = [
  """
    tie 7 11, tie 12 11, end
    cut 11 7, torch 16 9 15 7, end
    cut 12 11, end
    end
    tie 17 11, end
    end
    tie 13 1, end
    cut 12 8, end
    tie 15 5, cut 16 8, end
    cut 12 0, end
    """,
  """
    cut 10 14, cut 12 10, tie 16 13, end
    untie 16 13, torch 8 8 5 4, cut 15 12, end
    cut 10 15, torch 17 4 7 4, tie 17 15, end
    torch 5 4 17 3, cut 8 15, cut 7 12, end
    tie 12 13, end
    end
    torch 17 3 8 3, end
    cut 9 14, tie 7 8, end
    cut 10 13, end
    torch 7 4 7 3, end
    torch 8 3 15 12, cut 8 15, cut 7 12, end
    cut 8 -1, cut 8 3, end
    """,
  """
    cut 16 12, cut 8 14, end
    tie 16 13, cut 16 13, torch 15 14 11 13, end
    torch 11 13 12 12, cut 17 13, end
    tie 16 15, end
    torch 12 12 15 7, torch 15 8 17 13, tie 10 10, end
    cut 18 14, cut 14 7, end
    cut 12 13, cut 9 13, torch 17 13 2 13, end
    cut 17 13, tie 15 8, torch 15 7 11 3, end
    tie 18 10, torch 11 3 16 12, cut 19 15, end
    untie 15 8, tie 16 5, torch 10 4 22 13, end
    end
    untie 16 5, tie 13 1, end
    cut 18 13, end
    torch 22 13 18 3, cut 18 9, cut 17 5, end
    """,
]

pub fn perfect_moves(level_index: Int) -> List<Move> { parse_season(perfect_seasons[level_index]) }
fn old_moves(level_index: Int) -> List<Move> { parse_season(old_seasons[level_index]) }

fn parse_season(season: Str) -> List<Move> {
  season.replace("\n", ",").split(',').map(text => parse_move(text.trim()))
}

fn parse_move(text: Str) -> Move {
  (verb, rest) = text.cut(' ')
  numbers = (rest else "").words().map(word => word.to_int() else panic("{word} isn't a number"))
  cells = numbers.chunks(2).map(pair => Cell(pair[0], pair[1]))
  match verb {
    "cut" => :cut(cells[0])
    "fraying_tie" => :fraying_tie(cells[0])
    "tie" => :tie(cells[0])
    "untie" => :untie(cells[0])
    "torch" => :move_torch(cells[0], cells[1])
    else => :end_day
  }
}

test "every level can be played without missing an errand, with twine that frays" {
  for index, level in levels {
    expect not perfect_moves(index).any(move => move is :tie(_))
    for moves in [perfect_moves(index), old_moves(index)] {
      var game = Game(level)
      for move in moves { game.play(move) }
      expect game.is_over() and game.outcomes.all(outcome => outcome is :walked(_, _))
    }
  }
}

fn in_any_order(cells: [Cell]) -> Text { cells.map(cell => "{cell.x} {cell.y}").sorted().join(",") }

// A digest of the game after each move.
fn fingerprint(level: Level, moves: [Move]) -> Text {
  var game = Game(level), hash = sha256.Sha256()
  for move in moves {
    game = game.after(move) else continue
    plant = game.plant
    for cell in plant.pieces.keys().sorted_by(cell => (cell.x, cell.y)) {
      piece = plant.pieces[cell]
      hash.add("{in_any_order([cell, piece.parent else cell])} {piece.girth};")
    }

    holes = game.dungeon.cells_where(tile => tile == :hole)
    for cells in [
      plant.tips.keys(),
      plant.buds.keys(),
      plant.ties.keys(),
      game.dungeon.torches,
      holes,
    ] {
      hash.add("{in_any_order(cells)};")
    }

    for outcome in game.outcomes {
      hash.add(if outcome is :walked(day, _) { "walked {day};" } else { "{outcome == :missed};" })
    }

    hash.add("{game.day} {game.chores} {game.spare_twine()} {game.stars()};")
  }

  codec.hex(hash.digest()[..8])
}

// These were recorded before Look ahead was added. If one changes, so do players' saved seasons.
test "a perfect, an untended and a muddled season of each level replay as they always have" {
  set_time_limit(120s)
  var found = List<Text>()
  for index, level in levels {
    perfect = old_moves(index)
    for moves in [perfect, List.filled(level.days, Move.end_day), perfect[1..].list()] {
      found.push(fingerprint(level, moves))
    }
  }

  expect found == [
    "6f4a42618fefa528", "16fa48bea2bea1e5", "a367fbf6a81fcbf3", "9626a046211128aa",
    "66a5c7f1e99221e1", "f4532c409f81d985", "780596c1efd35e4c", "f220a7aa2b5ed9a2",
    "1da7534df23c034a",
  ]
}

// These were recorded when twine began to fray.
test "a perfect and a muddled season of each level, with fraying ties, replay as they always have" {
  set_time_limit(120s)
  var found = List<Text>()
  for index, level in levels {
    muddled =
      old_moves(index).map(move => if move is :tie(cell) { :fraying_tie(cell) } else { move })
    for moves in [perfect_moves(index), muddled] { found.push(fingerprint(level, moves)) }
  }

  expect found == [
    "4604b1ec03c3d9fe", "5ab1930d120a1de0", "02a3d62c3896d367", "0de40517f871b1f2",
    "e3bc16be201cf337", "2da6fe14ec9112a9",
  ]
}

test "no level needs a move above its plan, which the usual picture may not show" {
  for index, level in levels {
    var game = Game(level)
    for move in perfect_moves(index) {
      if move is :cut(cell) | :fraying_tie(cell) | :untie(cell) and cell.y < 0 { continue }
      game.play(move)
    }

    expect game.is_over() and game.stars() == 3
  }
}

test "on any day of a season, snipping a tip leaves every tip that isn't beyond it alive" {
  is_old = each(false, true)
  for index, level in levels {
    var game = Game(level)
    for move in if is_old { old_moves(index) } else { perfect_moves(index) } {
      game.play(move)
      if move != :end_day or game.is_over() { continue }
      for tip in game.plant.tips {
        after = game.after(:cut(tip)) else panic("a tip can be cut in the morning")
        expect game.plant.tips.difference(after.plant.tips)
          == game.plant.tips.intersection(game.plant.growth_from(tip))
      }
    }
  }
}

test "a caretaker who does nothing misses most of the errands" {
  for level in levels {
    var game = Game(level)
    while not game.is_over() { game.play(:end_day) }
    expect game.missed_count() * 2 > level.errands.size
  }
}

test "every level's last errand needs a stem to climb" {
  for level in levels {
    errand = level.errands[level.errands.size - 1]
    (from, to) = (level.cell_of(errand.from), level.cell_of(errand.to))
    bare = Overgrowth { obstacles: Set(), climbable: Set() }
    expect find_route(Game(level).dungeon, bare, from, to) is none
  }
}

test "every plan is a rectangle, and every errand falls within its season" {
  for level in levels {
    expect Set.of(level.plan.lines().map(line => line.size)).size == 1
    expect level.errands.all(errand => 1 <= errand.first_day <= errand.last_day <= level.days)
  }
}

// The claims take each errand's two ends as given.
test "each place that an errand names is marked once, where a resident can stand" {
  for level in levels {
    dungeon = Dungeon(level.plan)
    for place in level.errands.flat_map(errand => [errand.from, errand.to]) {
      expect find_marks(level.plan, place.mark) == [level.cell_of(place)]
      expect dungeon.at(level.cell_of(place).offset(0, 1)) == :stone
    }
  }
}

// The cards and the evening's walks show one errand for each resident.
test "a resident's errands are listed in order, and never overlap" {
  for level in levels {
    for i, errand in level.errands {
      earlier = level.errands[..i].filter(other => other.resident == errand.resident)
      expect earlier.all(other => other.last_day < errand.first_day)
    }
  }
}

// Light would slip between two such blocks, though neither a shoot nor a resident can.
test "no two blocks of stonework meet only at a corner, whichever slabs are broken" {
  for level in levels {
    dungeon = Dungeon(level.plan)
    for cell in dungeon.cells_where(tile => tile.is_solid) {
      for across in [-1, 1] {
        if not dungeon.is_solid(cell.offset(across, 1)) { continue }
        expect dungeon.at(cell.offset(across, 0)) == :stone
          or dungeon.at(cell.offset(0, 1)) == :stone
      }
    }
  }
}

test "tying tips on the first day isn't enough for two stars" {
  for level in levels {
    var game = Game(level)
    for tip in game.plant.tips.keys()[..min(game.plant.tips.size, level.twine)].list() {
      game.play(:fraying_tie(tip))
    }

    while not game.is_over() { game.play(:end_day) }
    expect game.stars() < 2
  }
}
