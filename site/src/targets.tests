// Which cell a click means. tags.tests has the knots' tags, and pale_stems.tests a later morning.
import test_tabs { open_tab }
import ./playing {
  click, click_here, count_at, cursor, end_day, has_chores, has_torch, pieces, point, said,
}

with test_tabs

test "a click cuts the piece under the pointer, in a window of any shape" {
  tab = open_tab("/")
  for (width, height) in [(1280, 800), (1900, 620), (1000, 1100)] {
    tab.resize(width, height)
    click(tab, 7, 9)
    expect count_at(tab, 7, 9, "") == 0 and count_at(tab, 7, 8, "") == 1
    tab.click("Undo")
  }
}

test "the shears snap to a stem that's close by, and Move torch doesn't" {
  tab = open_tab("/")
  click(tab, 8, 11)
  expect pieces(tab) == 15
  click(tab, 8, 11, across: -16.0)
  expect cursor(tab) == Cell(7, 11) and pieces(tab) == 14 and has_chores(tab, 2)
  tab.click("Undo")
  tab.click("Move torch")
  point(tab, 8, 11, across: -16.0)
  expect cursor(tab) == Cell(8, 11)
}

test "only Move torch reaches a torch that a stem has smothered" {
  tab = open_tab("/")
  for _ in 0..2 { end_day(tab) }
  point(tab, 16, 9)
  expect said(tab) == "Cut off 1 piece. 2 buds will wake."
  tab.press("3")
  expect said(tab) == "Pick up this torch, and hang it where you want the shoots to go."
  click_here(tab)
  click(tab, 20, 8)
  expect has_torch(tab, 20, 8) and not has_torch(tab, 16, 9)
  expect has_chores(tab, 2) and pieces(tab) == 27
}
