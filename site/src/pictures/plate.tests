import ../rules/game { replay }
import ../rules/levels { levels }

test "the picture shrinks only when the beanstalk would leave its frame" {
  expect zoom(Game(levels[0]), 690) == 1.0

  // The stalk reaches row -6, and with 13 rows below and 2 to spare, that's 840 units.
  expect zoom(replay(levels[0], List.filled(10, :end_day)), 690) == 0.821
}
