import ../rules/plant { straight_stem }

test "each curve runs from its parent's joint to its own" {
  all = segments(straight_stem(8))
  for i in 1..all.size {
    expect all[i].path.starts_with("M{all[i - 1].joint.coordinates()}C")
    expect all[i].path.ends_with(" {all[i].joint.coordinates()}")
    expect all[i].joint.cell() == Cell(i, 0)
  }
}

test "a stem that can be climbed is drawn far wider than any that can't" {
  widths = segments(straight_stem(8)).map(segment => segment.width)
  expect widths[..3].all(width => width >= 12.0) and widths[3..].all(width => width <= 6.5)
}
