import ./errands { meals, visit }

// The bean grows up to (4, 4) and leans toward the torch. Left alone, it then heads for the door.
const cellar = Level {
  title: "A cellar",
  story: "",
  plan: """
    ............
    e...........
    #H##########
    #H#........#
    #H#.*..t...#
    #H#........#
    #kD.B.....a#
    ############
    """,
  days: 4,
  twine: 1,
  head_start: 2,
  errands: meals(:troll, :den, [1, 3]) + visit(:knight, :larder, 2, 2),
}

fn played(moves: [Move]) -> Game {
  var game = Game(cellar)
  for move in moves {
    game.play(move) catch e { panic("{e.reason}") }
  }

  game
}

const bean = Cell(4, 6)
const tip = Cell(4, 4)
const torch = Cell(7, 4)

test "the beanstalk has a head start, and grows two pieces a night" {
  expect played([]).plant.pieces.keys() == [bean, Cell(4, 5), tip]
  expect played([]).dungeon.torches == [torch]
  expect played([:end_day]).plant.tips == Set.of([Cell(6, 4)])
}

test "a moved torch draws the shoot another way" {
  expect played([:move_torch(torch, Cell(7, 3)), :end_day]).plant.tips == Set.of([Cell(6, 3)])
}

test "a monster waits a day for its meal, and then misses it" {
  expect played([:end_day]).outcomes == [:waiting, :waiting, :waiting]
  game = played([:end_day, :end_day])
  expect game.outcomes[..2] == [:missed, :waiting] and game.missed_count() == 1
  expect game.outcomes[2] is :walked(2, _)
}

test "a monster eats once, on the first evening that its way is open" {
  game = played([:fraying_tie(bean), :end_day, :end_day])
  expect game.outcomes[0] == :walked(1, List.filled_by(10, i => Cell(10 - i, 6)))
  expect game.outcomes[1] == :waiting
}

test "there are three chores a day, and untying is free" {
  var game = played([:fraying_tie(tip), :untie(tip), :move_torch(torch, Cell(8, 4)), :cut(tip)])
  expect game.chores == 0 and game.refusal(:fraying_tie(bean)) == :no_chores
  game.play(:end_day)
  expect game.chores == 3 and game.day == 2
}

test "a cut gives back the twine that was beyond it" {
  expect played([:fraying_tie(tip)]).refusal(:fraying_tie(bean)) == :no_twine
  expect played([:fraying_tie(tip), :cut(tip)]).spare_twine() == 1
}

test "a new tie holds a tip for three nights, and is then just as if it had been untied" {
  nights = List.filled(3, Move.end_day)
  for done, left in [3, 2, 1] {
    expect played([:fraying_tie(tip)] + nights[..done]).plant.ties[tip] == :fraying(left)
  }

  game = played([:fraying_tie(tip)] + nights)
  expect game.plant.pieces.size == 3 and game.spare_twine() == 1 and game.chores == 3
  expect game == Game { ..played([:tie(tip)] + nights + [:untie(tip)]), frayed: 1 }
  expect game.after(:end_day)?.plant.pieces.size == 5
}

test "a tie lets a resident past on its third evening, and not on the next" {
  level = Level { ..cellar, errands: meals(:troll, :den, [3, 4]), head_start: 0 }
  game = replay(level, [:fraying_tie(bean), :end_day, :end_day, :end_day, :end_day])
  expect game.outcomes[0] is :walked(3, _) and game.outcomes[1] == :waiting
}

test "tying a piece again costs a chore and gives three fresh nights, whichever knot it had" {
  first = each(Move.fraying_tie(tip), Move.tie(tip))
  expect played([first, :end_day]).refusal(:fraying_tie(tip)) == :already_tied
  game = played([first, :end_day, :untie(tip), :fraying_tie(tip)])
  expect game.chores == 2 and game.plant.ties[tip] == :fraying(3)
}

test "a thick stem takes two chores to saw" {
  var game = Game(Level { ..cellar, head_start: 9 })
  trunk = Cell(4, 5)
  expect game.after(:cut(trunk))?.chores == 1
  game.play(:fraying_tie(bean))
  game.play(:move_torch(torch, Cell(10, 3)))
  expect game.refusal(:cut(trunk)) == :too_thick
}

test "a move that makes no sense is refused" {
  game = played([:fraying_tie(tip)])
  expect game.refusal(:cut(bean)) == :root
  expect game.refusal(:cut(torch)) == :no_stem and game.refusal(:fraying_tie(torch)) == :no_stem
  expect game.refusal(:fraying_tie(tip)) == :already_tied
    and game.refusal(:untie(bean)) == :not_tied
  expect game.refusal(:move_torch(tip, Cell(5, 5))) == :no_torch
  for cell in [tip, torch, Cell(2, 6), Cell(1, 4), Cell(2, 4), Cell(5, 1), Cell(99, 4)] {
    expect game.refusal(:move_torch(torch, cell)) == :nowhere_to_hang
  }
}

test "a torch hangs on any bare wall below ground, but not in a slab or in its hole" {
  plan = """
    .....
    .....
    ##.##
    #t..#
    #o~##
    #.B.#
    """
  game = Game(Level { ..cellar, plan, head_start: 0, errands: [] })
  everywhere = game.dungeon.cells_where(_ => true)
  expect everywhere.filter(cell => game.refusal(:move_torch(Cell(1, 3), cell)) is none)
    == [Cell(2, 3), Cell(3, 3), Cell(1, 5), Cell(3, 5)]
}

test "nothing can be done after the last day" {
  expect not played([:end_day, :end_day, :end_day]).is_over()
  game = played([:end_day, :end_day, :end_day, :end_day])
  expect game.is_over() and game.refusal(:end_day) == :season_over
}

test "a replay skips a saved move that's refused, and makes the ones after it" {
  game = replay(cellar, [:cut(bean), :tie(tip), :tie(bean), :end_day])
  expect game.day == 2 and game.plant.ties.keys() == [tip]
}

test "a replay survives any saved moves at all" (moves: List<Move>) {
  expect replay(cellar, moves).day == min(moves.count(move => move == :end_day) + 1, 5)
}

test "the stars go by the share of errands that were missed" {
  for (missed, stars) in [(0, 3), (1, 2), (2, 2), (3, 1), (4, 1), (5, 0), (8, 0)] {
    errands =
      meals(:troll, :den, List.filled(missed, 1)) + visit(:knight, :larder, 1, 1).repeat(8 - missed)
    expect replay(Level { ..cellar, errands }, [:end_day, :end_day]).stars() == stars
  }
}
