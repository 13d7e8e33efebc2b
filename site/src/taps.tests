// A first tap never makes a move. These use a finger, and test/stylus.py has a stylus. The first
// dungeon has a thick stem at (11, 10), and a torch at (16, 9).
import test_tabs { BrowserTab, css, open_blank_tab }
import ./playing { has_chores, has_torch, tap }

with test_tabs

const phone = (390, 800)

fn touch_screen(window: (Int, Int)) -> BrowserTab {
  tab = open_blank_tab()
  tab.add_touch_screen()
  tab.resize(window.0, window.1)
  tab.visit("/")
  tab
}

// Touches a point of the picture, and slides some way before lifting. Both are in its own units.
fn slide(tab: BrowserTab, from: (F64, F64), across: F64, down: F64) {
  tab.finger_down(css("#board"), from.0, from.1)
  tab.finger_move(css("#board"), from.0 + across, from.1 + down)
  tab.finger_up()
}

test "a tap that slips off the top of a torch's flame only lifts it" {
  tab = touch_screen(phone)
  slide(tab, (660.0, 364.0), 0.0, -6.0)
  expect has_torch(tab, 16, 9) and has_chores(tab, 3) and tab.count(css(".lifted")) == 1
}

test "a swipe that scrolls the picture doesn't count as a first tap" {
  tab = touch_screen(phone)
  slide(tab, (476.0, 420.0), -50.0, 0.0)
  tap(tab, 11, 10)
  expect tab.count(css(".piece")) == 15 and has_chores(tab, 3)
}
