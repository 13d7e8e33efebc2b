// These use a real pointer. The first dungeon's tips are at (7, 11) and (12, 11), and there's a
// torch at (16, 9).
import test_tabs { css, open_blank_tab, open_tab, wait }
import ./playing {
  click, click_here, count_at, drag, has_chores, has_torch, has_twine, laptop, pieces, point, said,
  tap, touch_screen,
}

with test_tabs

test "a press that slides off its stem cuts nothing" {
  tab = open_tab("/")
  drag(tab, (7, 9), (7, 8))
  expect pieces(tab) == 15 and has_chores(tab, 3)
}

test "a torch moves by a drag or by two clicks, and not into stone" {
  tab = open_tab("/")
  drag(tab, (16, 9), (15, 7))
  expect has_torch(tab, 15, 7) and not has_torch(tab, 16, 9)
  click(tab, 15, 7)
  click(tab, 18, 8)
  expect has_chores(tab, 2)
  click(tab, 20, 8)
  expect has_torch(tab, 20, 8) and has_chores(tab, 1)
}

test "a finger's first tap aims, and its second cuts" {
  tab = touch_screen(laptop)
  tab.visit("/")
  for pieces_left in [15, 12] {
    tap(tab, 7, 9)
    expect pieces(tab) == pieces_left
  }
}

test "a double click makes one move" {
  tab = open_tab("/")
  point(tab, 7, 9, down: -18.0)
  tab.double_click(css("#board"))
  expect pieces(tab) == 12 and has_chores(tab, 2)
  tab.click("Tie")
  point(tab, 12, 11)
  tab.double_click(css("#board"))
  expect count_at(tab, 12, 11, ".tied") == 1
}

test "a mouse's aim goes when it leaves the picture" {
  tab = open_tab("/")
  point(tab, 7, 9)
  expect tab.count(css(".doomed")) == 3
  tab.hover("End the day")
  expect tab.count(css(".doomed, .cursor")) == 0
}

test "a right click cuts nothing" {
  tab = open_tab("/")
  point(tab, 7, 9)
  tab.right_click(css("#board"))
  expect has_chores(tab, 3)
}

test "clicks on one stem tie it, offer to untie it and then untie it, and taps show it first" {
  is_finger = each(false, true)
  tab = if is_finger { touch_screen(laptop) } else { open_blank_tab() }
  tab.visit("/")
  tab.click("Tie")
  if is_finger {
    tap(tab, 12, 11)
    expect said(tab).starts_with("Tie this tip.") and has_twine(tab, 2) and has_chores(tab, 3)
  } else {
    point(tab, 12, 11)
  }

  offer = "Untie this, and have the twine back. It takes no chore."
  for press, knots in [1, 1, 0] {
    wait(1s)
    if is_finger { tap(tab, 12, 11) } else { click_here(tab) }
    expect count_at(tab, 12, 11, ".tied") == knots and has_chores(tab, 2)
    if press == 1 {
      expect said(tab) == if is_finger { "{offer} Tap again to do it." } else { offer }
    }
  }
}
