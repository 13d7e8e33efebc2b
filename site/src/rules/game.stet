// A season as the caretaker. Each day there are a few chores to spend. In the evening the residents
// run their errands, and at night the beanstalk grows.
import json { Json }
import ./cell { Cell }
import ./dungeon { Dungeon }
import ./errands { Errand, Outcome }
import ./growth { grow_overnight }
import ./level { Level }
import ./plant { Plant, tie_nights }
import ./routes { find_way }
import ./step { is_in_bounds, is_night }
import ./turn { Turn, is_allowed, morning_gone, price }
import ./way { is_safe, is_way }

pub const chores_a_day = 3
pub const saw_cost = 2

// The rows of a plan above this one are out of doors.
pub const ground_row = 2

// Twine makes a `fraying_tie`. A plain `tie` never frays, and is only found in seasons that were
// saved before twine did, which have to replay as they were played.
pub type Move =
  | cut(Cell)
  | fraying_tie(Cell)
  | tie(Cell)
  | untie(Cell)
  | move_torch(from: Cell, to: Cell)
  | end_day

pub Move is Json

pub table Refusal | reason: Str {
  season_over     | "The season is over."
  no_chores       | "You have no chores left. End the day."
  too_thick       | "Sawing a thick stem takes two chores, and you have one."
  no_stem         | "There's no stem there."
  root            | "The bean itself is too tough to cut."
  no_twine        | "All your twine is in use. Untie something first."
  already_tied    | "That's tied already."
  not_tied        | "That isn't tied."
  no_torch        | "There's no torch there."
  nowhere_to_hang | "A torch needs a bare patch of wall."
}

pub type Game {
  pub readonly level: Level,
  pub readonly dungeon: Dungeon,
  pub readonly plant: Plant,
  pub readonly day: Int = 1,
  pub readonly chores: Int = chores_a_day,
  // There's one for each of the level's errands.
  pub readonly outcomes: List<Outcome>,
  // How many ties frayed last night.
  pub readonly frayed: Int = 0,
}
  claim 0 <= @chores <= chores_a_day
  claim @plant.ties.size <= @level.twine
  claim every _, knot in @plant.ties {
    if knot is :fraying(nights) { 1 <= nights <= 3 }
  }
  claim @outcomes.size == @level.errands.size
  // A bud is never left asleep without a living tip near enough to hold it back.
  claim every bud in @plant.buds { @plant.is_held_back(bud) }
  // Nothing that has grown is ever inside the stonework, or above the sky.
  claim is_in_bounds(@dungeon, @plant)
  claim every method { identical(@level, old @level) }

pub fn Game.new(level: Level) -> Game {
  claim result.day == 1 and result.chores == 3 and result.plant.ties.is_empty()
  claim every outcome in result.outcomes { outcome == :waiting }

  (dungeon, plant) = level.first_morning()
  Game { level, dungeon, plant, outcomes: List.filled(level.errands.size, Outcome.waiting) }
}

// Moves come back from the browser's storage, where anything may have been written, so one that's
// refused is skipped.
pub fn replay(level: Level, moves: [Move]) -> Game {
  var game = Game(level)
  for move in moves {
    game.play(move) catch _ { continue }
  }

  game
}

pub fn Game.is_over(self) -> Bool { @day > @level.days }
pub fn Game.spare_twine(self) -> Int { @level.twine - @plant.ties.size }

pub fn Game.cost(self, move: Move) -> Size {
  claim result == price(self, move)

  match move {
    :cut(cell) if @plant.is_thick(cell) => saw_cost
    :cut(_) | :fraying_tie(_) | :tie(_) | :move_torch(_, _) => 1
    :untie(_) | :end_day => 0
  }
}

// Why a move can't be made, or none if it can.
pub fn Game.refusal(self, move: Move) -> Refusal? {
  claim (result is none) == is_allowed(self, move)

  if @is_over() { return :season_over }
  match move {
    :cut(cell) | :fraying_tie(cell) | :tie(cell) if not @plant.has(cell) => :no_stem
    :cut(cell) if @plant.pieces[cell].parent is none => :root
    :fraying_tie(cell) | :tie(cell) if @plant.ties.has(cell) => :already_tied
    :fraying_tie(_) | :tie(_) if @spare_twine() == 0 => :no_twine
    :untie(cell) if not @plant.ties.has(cell) => :not_tied
    :move_torch(from, _) if not @dungeon.torches.has(from) => :no_torch
    :move_torch(_, to) if not @can_hang_torch(to) => :nowhere_to_hang
    _ if @cost(move) > @chores => if @chores == 0 { :no_chores } else { :too_thick }
    else => none
  }
}

pub fn Game.can_hang_torch(self, cell: Cell) -> Bool {
  cell.y > ground_row
    and @dungeon.at(cell) == :air
    and not @plant.has(cell)
    and not @dungeon.torches.has(cell)
}

pub fn Game.play(edit self, move: Move) {
  claim fails == ((old self).refusal(move) is not none)
  claim succeeds == is_allowed(old self, move)
  claim if fails { identical(self, old self) }
  claim if succeeds { Turn(old self, self).does_just(move) }
  claim if succeeds { Turn(old self, self).keeps_time(move) }

  // Those say exactly what each move does. The claims below say what a player counts on, across
  // all moves and in other words. Where they overlap, as on cuts and chores, it's on purpose: a
  // slip that's made in both turn.stet and the code would pass the claims above, but not these.

  // No chore kills a tip that it leaves standing, or puts a woken bud back to sleep.
  claim if move != :end_day {
    every tip in old @plant.tips { @plant.tips.has(tip) == @plant.has(tip) }
  }

  // A cut takes the piece that it's made at and each piece whose parent goes. No other move takes
  // any.
  claim if succeeds {
    every cell, piece in old @plant.pieces {
      @plant.has(cell)
        != (move == :cut(cell) or (piece.parent is some(parent) and not @plant.has(parent)))
    }
  }

  // A new tie is due to go in three mornings, and no move brings that nearer or puts it off. It's
  // gone just when that morning comes, or it's untied or cut away. An old tie has no such morning.
  claim if succeeds and move is :fraying_tie(cell) {
    @plant.ties.has(cell) and morning_gone(self, cell) == some(@day + 3)
  }

  claim if succeeds {
    every cell, _ in old @plant.ties {
      due = morning_gone(old self, cell)
      is_due = due is some(morning) and @day >= morning
      @plant.ties.has(cell) == (not is_due and move != :untie(cell) and @plant.has(cell))
        and (if @plant.ties.has(cell) { morning_gone(self, cell) == due })
    }
  }

  // A night gives back one length of twine for each tie that frayed, and the count lasts all day.
  claim if succeeds and move == :end_day { @spare_twine() == (old self).spare_twine() + @frayed }
  claim if move != :end_day { @frayed == old @frayed }

  // Work uses up chores, and only a new day brings them back.
  claim if succeeds and move is :cut(_) | :fraying_tie(_) | :tie(_) | :move_torch(_, _) {
    @chores < old @chores
  }

  claim if move is :untie(_) { @chores == old @chores }

  // Errands are settled only when a day ends, and by the dungeon as it stood before the night.
  claim if succeeds {
    every i, outcome in @outcomes {
      outcome == if move == :end_day { (old self).outcome_tonight(i) } else { (old @outcomes)[i] }
    }
  }

  if @refusal(move) is some(refusal) { fail refusal }
  @chores -= @cost(move)
  match move {
    :cut(cell) => {
      @plant.cut(cell)
      prove every bud: Cell {
        @plant.is_held_back(bud)
          == any tip in old @plant.tips { @plant.has(tip) and @plant.holds(tip, bud) }
      }

      @plant.wake_buds()
    }
    :fraying_tie(cell) => @plant.tie(cell, :fraying(tie_nights))
    :tie(cell) => @plant.tie(cell, :lasting)
    :untie(cell) => @plant.untie(cell)
    :move_torch(from, to) =>
      @dungeon.torches = @dungeon.torches.map(torch => if torch == from { to } else { torch })
    :end_day => @end_day()
  }
}

// The game as a move would leave it, or none if the move is refused.
pub fn Game.after(self, move: Move) -> Game? {
  claim (result is not none) == is_allowed(self, move)
  claim if result is some(next) {
    Turn(self, next).does_just(move) and Turn(self, next).keeps_time(move)
  }

  var next = self
  next.play(move) catch _ { return none }
  next
}

fn Game.end_day(edit self) {
  @outcomes = List.filled_by(@outcomes.size, i => @outcome_tonight(i))
  grow_overnight(edit @dungeon, edit @plant)
  @frayed = @plant.fray_ties()
  @day += 1
  @chores = chores_a_day
}

// A night with no caretaker, and no twine left to hold anything.
pub fn Game.run_wild(edit self) {
  claim any untied: Plant {
    untied.ties.is_empty()
      and identical(untied.pieces, old @plant.pieces)
      and identical(untied.tips, old @plant.tips)
      and identical(untied.buds, old @plant.buds)
      and is_night(old @dungeon, untied, @dungeon, @plant)
  }

  claim identical(@outcomes, old @outcomes)

  @plant.untie_all()
  grow_overnight(edit @dungeon, edit @plant)
}

pub fn Game.route_for(self, errand: Errand) -> List<Cell>? {
  find_way(@dungeon, @plant, @level.cell_of(errand.from), @level.cell_of(errand.to))
}

pub spec fn Game.is_open(self, errand: Errand, route: [Cell]) -> Bool {
  is_way(@dungeon, @plant, route, @level.cell_of(errand.from), @level.cell_of(errand.to))
}

// Where an errand would stand if the day ended now.
fn Game.outcome_tonight(self, index: Int) -> Outcome {
  require 0 <= index < @outcomes.size
  spec is_tried = @outcomes[index] == :waiting
    and @level.errands[index].first_day <= @day <= @level.errands[index].last_day
  claim if not is_tried { result == @outcomes[index] }

  // Whoever has an open route takes one, and nobody takes any other.
  claim if is_tried and result is :walked(day, route) {
    day == @day and @is_open(@level.errands[index], route)
  }

  claim if is_tried and result is not :walked(_, _) {
    every route: List<Cell> { not @is_open(@level.errands[index], route) }
  }

  claim if is_tried and result is not :walked(_, _) {
    (result == :missed) == (@day == @level.errands[index].last_day)
  }

  // Nobody walks through stone, a tangle or a jammed door, or hangs from a stem that's too thin.
  claim if is_tried and result is :walked(_, route) {
    every cell in route { is_safe(@dungeon, @plant, cell) }
  }

  errand = @level.errands[index]
  if @outcomes[index] != :waiting or not errand.is_due(@day) { return @outcomes[index] }
  if @route_for(errand) is some(route) { return :walked(@day, route) }
  if @day == errand.last_day { :missed } else { :waiting }
}

pub fn Game.missed_count(self) -> Size { @outcomes.count(outcome => outcome == :missed) }

// The errands that were run on one evening, each with the route that was taken.
pub fn Game.walks_on(self, day: Int) -> List<(Errand, List<Cell>)> {
  claim every walk: (Errand, List<Cell>) {
    result.has(walk) == any i, outcome in @outcomes {
      outcome == :walked(day, walk.1) and @level.errands[i] == walk.0
    }
  }

  var walks = List<(Errand, List<Cell>)>()
  for i, outcome in @outcomes {
    if outcome is :walked(walked_day, route) and walked_day == day {
      walks.push((@level.errands[i], route))
    }
  }

  walks
}

// Three stars for missing nothing, two for missing up to a quarter, and one for up to half.
pub fn Game.stars(self) -> Int {
  spec missed_errands = @outcomes.count(outcome => outcome == :missed)

  claim 0 <= result <= 3
  claim (result == 3) == not @outcomes.has(:missed)
  claim (result >= 2) == (missed_errands <= @level.errands.size / 4)
  claim (result >= 1) == (missed_errands <= @level.errands.size / 2)

  (missed, total) = (@missed_count(), @outcomes.size)
  if missed == 0 {
    3
  } else if missed * 4 <= total {
    2
  } else if missed * 2 <= total {
    1
  } else {
    0
  }
}
