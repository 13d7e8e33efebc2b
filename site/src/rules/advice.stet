// The line under the picture, which says what a move would do before it's made.
import ./cell { Cell }
import ./game { Game, Move }
import ./light { brightest_seen, lights }
import ./plant { tie_nights }
import ./prospects { due_errands, prospect }
import ./tools { Tool }

// The buds that are asleep in one game and awake in the next, with the stump's if that wakes too.
pub fn woken(before: Game, after: Game) -> Set<Cell> {
  after.plant.tips.difference(before.plant.tips)
}

pub fn describe_move(game: Game, move: Move) -> Text {
  if game.refusal(move) is some(refusal) { return refusal.reason }
  after = game.after(move) else panic("a move that isn't refused can be made")
  effect = match move {
    :cut(cell) => describe_cut(game, after, cell)
    :fraying_tie(cell) => "{describe_tie(game, cell)} {how_long_it_holds(game)}"
    :tie(cell) => describe_tie(game, cell)
    :untie(_) => "Untie this, and have the twine back. It takes no chore."
    :move_torch(_, to) => "Hang the torch here. It will be the brightest light for {shoots_drawn(after, to).with_noun("shoot")}."
    :end_day => "End the day."
  }

  effect + changed_ways(game, after)
}

fn describe_cut(game: Game, after: Game, cell: Cell) -> Text {
  pieces = (game.plant.pieces.size - after.plant.pieces.size).with_noun("piece")
  buds = woken(game, after).size
  opening = if game.plant.is_thick(cell) {
    "Saw off {pieces}, for two chores."
  } else {
    "Cut off {pieces}."
  }

  if buds == 0 {
    "{opening} No buds will wake."
  } else {
    "{opening} {buds.with_noun("bud")} will wake."
  }
}

fn describe_tie(game: Game, cell: Cell) -> Text {
  held = game.plant.held_by(cell).count(piece => piece != cell and game.plant.buds.has(piece))
  if game.plant.tips.has(cell) {
    "Tie this tip. It will stop growing, and still hold back {held.with_noun("bud")}."
  } else if game.dungeon.at(cell) == :door {
    "Tie this stem. It will still jam the door."
  } else if game.plant.is_thick(cell) {
    "Tie this stem, though it's already thick enough to climb over."
  } else {
    "Tie this stem back, so that residents can squeeze past."
  }
}

fn how_long_it_holds(game: Game) -> Text {
  morning = game.day + tie_nights
  if morning > game.level.days {
    "It will hold for the rest of the season."
  } else {
    "It will hold until the morning of day {morning}."
  }
}

fn shoots_drawn(after: Game, torch: Cell) -> Int {
  shining = lights(after.dungeon, after.plant)
  after.plant.growing_tips()
    .count(tip => brightest_seen(after.dungeon, shining, tip)?.cell == torch)
}

fn changed_ways(before: Game, after: Game) -> Text {
  var text = ""
  for errand in due_errands(before) {
    (was_open, is_open) =
      (before.route_for(errand) is not none, after.route_for(errand) is not none)
    if is_open and not was_open { text += " {errand.resident.title} will get through." }
    if was_open and not is_open { text += " {errand.resident.title} will be shut out." }
  }

  text
}

// What to say when nothing is aimed at. A later day's crosses and dashes aren't today's, and may be
// on stems that haven't grown.
pub fn suggestion(game: Game, tool: Tool, is_ahead: Bool, is_touch: Bool) -> Text {
  aim_at = if is_touch { "Tap" } else { "Point at" }
  if game.chores == 0 { return "That's all your chores. End the day, or undo one." }
  if is_ahead and tool != :torch {
    return "Pale stems haven't grown yet. {aim_at} one of today's to see what your tool would change."
  }

  if due_errands(game).any(errand => prospect(game, errand) is :blocked(_, _)) and tool != :torch {
    return "The stems with a red cross are in someone's way. {aim_at} one to see what your tool would do."
  }

  match tool {
    :shears => "The dashed shoots are tonight's growth. {aim_at} a stem to see what a cut would do."
    :twine => "Tie a tip to stop it without waking its buds, or tie a stem out of the way."
    :torch => "Pick up a torch. Shoots bend toward the brightest light that they can see."
  }
}

// What happened yesterday evening, and then in the night.
pub fn morning_news(game: Game) -> Text {
  evening = evening_news(game)
  if game.frayed == 0 { evening } else { "{evening} {game.frayed.with_noun("tie")} frayed." }
}

// What happened yesterday evening.
pub fn evening_news(game: Game) -> Text {
  var lines = List<Text>()
  for i, errand in game.level.errands {
    who = errand.resident
    match game.outcomes[i] {
      :walked(day, _) if day == game.day - 1 => lines.push(
        if who.is_monster {
          "{who.title} had dinner."
        } else {
          "{who.title} reached the {errand.to.name}."
        }
      )
      :missed if errand.last_day == game.day - 1 => lines.push(
        if who.is_monster {
          "{who.title} went hungry."
        } else {
          "{who.title} gave up and went home."
        }
      )
      :waiting if errand.is_due(game.day - 1) => lines.push("{who.title} couldn't get through.")
      else => continue
    }
  }

  if lines.is_empty() { "It was a quiet evening." } else { lines.join(" ") }
}
