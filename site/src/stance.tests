const here = Cell(7, 11)

fn reached_and_then(cues: [Cue]) -> Stance {
  var stance = Stance.away.after(:reach(here))
  for cue in cues { stance = stance.after(cue) }
  stance
}

test "a cell stays shown until the hand leaves it, or the tool or the season changes" {
  expect reached_and_then([]) == :unshown(here)
  expect reached_and_then([:show, :reach(here)]) == :shown(here)
  for cue in [Cue.change_tool, Cue.change_season] {
    expect reached_and_then([:show, cue]) == :unshown(here)
  }

  expect reached_and_then([:show, :reach(Cell(8, 11))]) == :unshown(Cell(8, 11))
  expect reached_and_then([:show, :leave, :show]) == :away
}

test "a resting hand wakes with its cell shown only if you've asked since the move" {
  expect reached_and_then([:show, :work, :change_season, :wake]) == :unshown(here)
  expect reached_and_then([:show, :work, :change_season, :show]) == :resting(here, true)
  expect reached_and_then([:show, :work, :change_season, :show, :wake]) == :shown(here)
  expect reached_and_then([:work, :show, :change_tool]) == :unshown(here)
}
