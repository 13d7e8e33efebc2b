import test_tabs { BrowserTab, css, open_tab, role, wait }
import ./playing {
  aim_at, count_at, cursor, days, end_day, has_chores, has_torch, pieces, use_at, view_box,
}
import ./rules/cell { Cell }
import ./rules/game { replay }
import ./rules/levels { levels }

with test_tabs

test "a whole day can be played by keys" {
  tab = open_tab("/")
  tab.press("2")
  use_at(tab, 7, 11)
  expect count_at(tab, 7, 11, ".tied") == 1
  use_at(tab, 16, 9)
  tab.press("up")
  tab.press("escape")
  expect has_torch(tab, 16, 9) and has_chores(tab, 2)
  tab.press("e")
  wait(3s)
  expect tab.is_visible("Day 2 of 10")
  tab.press("ctrl+z")
  expect tab.is_visible("Day 1 of 10")
}

test "a key for each direction moves the slider between its ends, and keeps the aim and the torch" {
  tab = open_tab("/")
  use_at(tab, 16, 9)
  aim_at(tab, 12, 7)
  for (key, stops) in [(".", [2, 3, 4, 5, 6, 6]), (",", [5, 4, 3, 2, 1, 1])] {
    for day in stops {
      tab.press(key)
      expect days(tab) == (1, day) and cursor(tab) == Cell(12, 7) and has_torch(tab, 12, 7)
    }
  }

  tab.press(".")
  tab.press("enter")
  expect days(tab) == (1, 2) and has_torch(tab, 12, 7) and has_chores(tab, 2)
}

test "the help explains Look ahead, and lists its keys" {
  tab = open_tab("/")
  tab.click("How to play")
  expect tab.has_text(css("dialog p"), "Look ahead shows a morning up to 5 days on")
  tab.click("Keys")
  expect tab.is_visible("Look a day later") and tab.is_visible("Look a day earlier")
}

test "the help says how long a tie lasts" {
  tab = open_tab("/")
  tab.click("How to play")
  expect tab.has_text(css("dialog p"), "A new tie lasts 3 nights, and its knot counts them down.")
}

test "the game's keys do nothing while the help is open" {
  tab = open_tab("/")
  tab.click("How to play")
  expect tab.texts(css("dialog h3")) == ["Cut", "Tie", "Lure", "Climb"]
  tab.press("e")
  tab.click("Back to the dungeon")
  expect tab.count(css("dialog h3")) == 0 and tab.is_disabled("Undo")
}

test "the key that ends a day does nothing once the season is over" {
  tab = open_tab("/")
  for _ in 0..21 { tab.press("e") }
  expect tab.is_visible("The season's end")
  tab.press("ctrl+z")
  expect tab.is_visible("Day 10 of 10")
}

test "the arrows follow the beanstalk into the sky, and the picture makes room for them" {
  tab = open_tab("/")
  aim_at(tab, 0, 0)
  tab.press("up")
  expect cursor(tab) == Cell(0, 0)

  for _ in 0..9 { end_day(tab) }
  stems = replay(levels[0], List.filled(9, :end_day)).plant.pieces.keys()
  top = stems.min_by(cell => cell.y) else panic("there's no beanstalk")
  expect top.y < 0
  aim_at(tab, top.x, top.y)
  tab.press("up")
  expect cursor(tab) == top
  expect view_box(tab) == "0 {top.y * 40} 920 {520 - top.y * 40}"
  tab.press("enter")
  expect count_at(tab, top.x, top.y, "") == 0 and has_chores(tab, 2)
  aim_at(tab, top.x, 0)
  expect view_box(tab) == "0 0 920 520"
}

test "in a narrow window, the picture scrolls to follow the arrows" {
  tab = open_tab("/")
  tab.resize(420, 800)
  aim_at(tab, 20, 11)
  expect tab.bounding_box(css(".cursor")).overlaps(tab.bounding_box(css(".stage")))
}

// Whether the whole cursor is inside both the picture's frame and the window.
fn is_cursor_in_sight(tab: BrowserTab, window_height: Int) -> Bool {
  (mark, frame) = (tab.bounding_box(css(".cursor")), tab.bounding_box(css(".stage")))
  frame.x <= mark.x
    and mark.x + mark.width <= frame.x + frame.width
    and max(frame.y, 0.0) <= mark.y
    and mark.y + mark.height <= min(frame.y + frame.height, F64(window_height))
}

test "the arrows reach every edge with the cursor in sight, in a window of any shape" {
  set_time_limit(120s)
  (width, height) = each((1280, 800), (850, 400), (640, 360), (360, 740))
  has_resting_mouse = each(false, true)
  tab = open_tab("/")
  tab.resize(width, height)
  for _ in 0..9 { end_day(tab) }
  if has_resting_mouse { tab.hover(css("#board")) }
  aim_at(tab, 10, 11)

  // By now the beanstalk is three rows into the sky.
  for (key, across, down, count) in [
    ("down", 0, 1, 1), ("left", -1, 0, 10), ("up", 0, -1, 15), ("right", 1, 0, 22),
    ("down", 0, 1, 15),
  ] {
    edge = cursor(tab).offset(across * count, down * count)
    for _ in 0..count { tab.press(key) }
    expect cursor(tab) == edge and is_cursor_in_sight(tab, height)
  }
}

test "the aim outlasts a change of tool, the space bar acts, and ? opens the help" {
  tab = open_tab("/")
  tab.press("2")
  aim_at(tab, 11, 10)
  tab.press("1")
  tab.press("space")
  expect pieces(tab) == 1 and has_chores(tab, 1) and tab.count(role(:dialog)) == 0
  tab.press("?")
  expect tab.is_visible(role(:dialog, "How to play"))
}
