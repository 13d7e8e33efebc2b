// Growth that's still to come, on a later morning: how it's drawn, and what the tools make of it.
import test_tabs { BrowserTab, css, open_blank_tab, open_tab }
import ./playing {
  aim_at, click, count_at, cursor, has_chores, has_torch, look_at, pale_pieces, pieces, point, tap,
  visit_untended,
}
import ./rules/cell { Cell }

with test_tabs

test "an aimed cut still shows what it takes today, and what would grow back there is pale" {
  tab = open_tab("/")
  look_at(tab, 6)
  aim_at(tab, 7, 9)
  expect tab.count(css(".doomed")) == 3 and tab.count(css(".waking")) == 4
  expect pieces(tab) - pale_pieces(tab) == 12 and count_at(tab, 7, 11, ".pale") == 1
}

test "growth to come can't be cut or tied, and a torch hangs where it will be" {
  tab = open_tab("/")
  look_at(tab, 6)
  for tool in ["Cut", "Tie"] {
    tab.click(tool)
    click(tab, 18, 11)
    expect count_at(tab, 18, 11, ".pale") == 1 and has_chores(tab, 3) and tab.is_disabled("Undo")
  }

  expect count_at(tab, 15, 9, ".pale") == 1
  click(tab, 16, 9)
  click(tab, 15, 9)
  expect has_torch(tab, 15, 9) and not has_torch(tab, 16, 9) and has_chores(tab, 2)
}

test "a click on a pale stem doesn't snap to one of today's beside it" {
  tab = open_tab("/")
  point(tab, 6, 11, across: 16.0)
  expect cursor(tab) == Cell(7, 11)
  look_at(tab, 6)
  click(tab, 6, 11, across: 17.0)
  expect count_at(tab, 6, 11, ".pale") == 1 and has_chores(tab, 3)
}

fn todays_pieces(tab: BrowserTab) -> Int {
  look_at(tab, 1)
  pieces(tab)
}

test "a click or a tap on a pale stem that an aimed cut would bring cuts nothing" {
  set_time_limit(120s)
  (title, x, y, pale_y, down, standing, pieces_left) = each(
    ("The Dragon's Keep", 14, 13, 14, -10.0, 20, 17),
    ("The Root Cellar", 8, 10, 9, 12.0, 15, 13),
  )
  tab = open_blank_tab()
  visit_untended(tab, title, 1)
  for is_finger in [true, false] {
    look_at(tab, 2)
    if is_finger { tap(tab, x, y) } else { point(tab, x, y) }
    expect count_at(tab, x, pale_y, ".pale") == 1
    if is_finger { tap(tab, x, pale_y, down: down) } else { click(tab, x, pale_y, down: down) }
    expect todays_pieces(tab) == standing and has_chores(tab, 3)
  }

  look_at(tab, 2)
  click(tab, x, y)
  expect todays_pieces(tab) == pieces_left and has_chores(tab, 2)
}
