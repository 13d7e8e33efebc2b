// Show the sky, and the tools above the plan.
import test_tabs { css, open_blank_tab, open_tab }
import ./playing {
  aim_at, click, count_at, cursor, end_day, fits_phone, has_chores, has_twine, look_at, phone,
  pieces, point, tap, touch_screen, view_box, visit_untended,
}
import ./rules/cell { Cell }
import ./rules/game { replay }
import ./rules/levels { levels }

with test_tabs

const usual_gaol = "0 0 1080 680"

test "the pointer still aims true once the arrows have brought the sky into the picture" {
  set_time_limit(120s)
  tab = open_tab("/")
  tab.resize(1900, 620)
  for _ in 0..9 { end_day(tab) }
  aim_at(tab, 0, -1)
  for (x, y) in [(1, -1), (21, 3), (1, 12)] {
    point(tab, x, y)
    expect cursor(tab) == Cell(x, y)
  }
}

test "a click cuts a tip that's four rows into the sky" {
  tab = open_blank_tab()
  tab.resize(1366, 800)
  visit_untended(tab, "The Old Gaol", 12)
  (standing, tips) = (pieces(tab), tab.count(css(".tip")))
  tab.click("Show the sky")
  click(tab, 11, -4)
  expect count_at(tab, 11, -4, "") == 0 and pieces(tab) == standing - 1
  expect tab.count(css(".tip")) == tips - 1 + 5 and has_chores(tab, 2)
}

test "a mouse or a finger can aim at every row of the beanstalk, in a window of any shape" {
  set_time_limit(120s)
  window = each((1366, 800), (1900, 620), (640, 360), (390, 800))
  level = levels[each(0, 1)]
  tab = open_blank_tab()
  tab.resize(window.0, window.1)
  visit_untended(tab, level.title, level.days)
  if tab.is_visible("Show the sky") { tab.click("Show the sky") }
  stems = replay(level, List.filled(level.days - 1, :end_day)).plant.pieces.keys()
  for row, cell in Map.of(stems, stem => (stem.y, stem)) {
    // In a small window, the player has to scroll to it first.
    piece = tab.bounding_box(css(".piece[data-cell='{cell.x} {cell.y}']"))
    tab.scroll_by(css(".stage"), piece.x - F64(window.0 / 2), 0.0)
    tab.scroll_by(css(".stage"), 0.0, piece.y - F64(window.1 / 2))
    if row % 2 == 0 { point(tab, cell.x, cell.y) } else { tap(tab, cell.x, cell.y) }
    expect cursor(tab) == cell
  }

  frame = tab.bounding_box(css(".stage"))
  expect tab.bounding_boxes(css(".piece, .forecast")).all(drawn => drawn.y >= frame.y)
}

test "a finger ties a tip in the sky, and showing the sky isn't a move" {
  tab = touch_screen(phone)
  visit_untended(tab, "The Old Gaol", 12)
  tab.tap("Show the sky")
  tab.tap("Tie")
  for _ in 0..2 { tap(tab, 11, -4) }
  expect has_twine(tab, 1)
  tab.tap("Show the sky")
  expect view_box(tab) == usual_gaol and count_at(tab, 11, -4, ".tied") == 1
  tab.tap("Undo")
  expect count_at(tab, 11, -4, ".tied") == 0 and tab.is_visible("Day 12 of 12")
}

test "Show the sky comes with the first piece above the plan, and covers or shifts nothing" {
  set_time_limit(120s)
  window = each((1366, 800), (1024, 700), (390, 900))
  tab = open_blank_tab()
  tab.resize(window.0, window.1)
  visit_untended(tab, "The Old Gaol", 10)
  expect not tab.is_visible("Show the sky")
  others = css("header button, .toolbar button, .stage")
  places = tab.bounding_boxes(others)
  end_day(tab)
  button = tab.bounding_box("Show the sky")
  expect tab.bounding_boxes(others) == places and not places.any(place => place.overlaps(button))
}

test "the sky stays overnight and under the arrows, but not after a reload or another dungeon" {
  set_time_limit(120s)
  tab = open_blank_tab()
  visit_untended(tab, "The Old Gaol", 11)
  tab.click("Show the sky")
  with_sky = view_box(tab)
  end_day(tab)
  aim_at(tab, 9, -4)
  expect view_box(tab) == with_sky and with_sky != usual_gaol
  tab.reload()
  expect view_box(tab) == usual_gaol
  tab.click("Show the sky")
  tab.click("The Root Cellar")
  expect not tab.is_visible("Show the sky")
  for _ in 0..9 { end_day(tab) }
  tab.click("Show the sky")
  tab.click("The Old Gaol")
  expect view_box(tab) == usual_gaol and tab.attribute("Show the sky", "aria-pressed") == "false"
}

test "a cut that empties the sky doesn't move the picture, until it's asked to or the day changes" {
  set_time_limit(120s)
  tab = open_blank_tab()
  visit_untended(tab, "The Old Gaol", 11)
  tab.click("Show the sky")
  with_sky = view_box(tab)
  point(tab, 7, 0)
  tab.double_click(css("#board"))
  expect view_box(tab) == with_sky and has_chores(tab, 2)
  if each(true, false) {
    tab.click("Show the sky")
  } else {
    for _ in 0..2 { tab.click("Undo") }
  }

  expect view_box(tab) == usual_gaol and not tab.is_visible("Show the sky")
}

test "Show the sky is offered for a later morning, whose tips can't be cut" {
  set_time_limit(120s)
  tab = open_blank_tab()
  visit_untended(tab, "The Old Gaol", 7)
  for day in [7, 10, 11, 12] {
    look_at(tab, day)
    expect tab.is_visible("Show the sky") == (day >= 11) and view_box(tab) == usual_gaol
  }

  tab.click("Show the sky")
  with_sky = view_box(tab)
  click(tab, 11, -4)
  expect count_at(tab, 11, -4, ".pale .tip") == 1 and has_chores(tab, 3)
  end_day(tab)
  expect view_box(tab) == with_sky
  look_at(tab, 8)
  expect view_box(tab) == with_sky
  end_day(tab)
  expect view_box(tab) == usual_gaol and not tab.is_visible("Show the sky")
}

test "an aimed move doesn't take Show the sky away, until it's made" {
  set_time_limit(120s)
  tab = open_blank_tab()
  visit_untended(tab, "The Root Cellar", 5)
  look_at(tab, 9)
  tab.click("Tie")
  point(tab, 15, 5)
  expect tab.count(css(".piece[data-cell*='-']")) == 0 and tab.is_visible("Show the sky")
  click(tab, 15, 5)
  expect not tab.is_visible("Show the sky")
}

test "with the sky showing, a phone has every control on screen, and can tie a tip there" {
  tab = touch_screen(phone)
  visit_untended(tab, "The Old Gaol", 12)
  tab.tap("Show the sky")
  expect tab.is_disabled("Look ahead") and fits_phone(tab)
  tab.tap("Tie")
  for _ in 0..2 { tap(tab, 11, -4) }
  expect count_at(tab, 11, -4, ".tied") == 1 and fits_phone(tab)
}
