// What the page shows of a later day.
import test_tabs { BrowserTab, css, open_blank_tab, open_tab }
import ./playing {
  aim_at, card, count_at, days, end_day, fits_phone, has_chores, has_torch, has_twine, look_at,
  pale_pieces, phone, pieces, placed_at, play_area, point, saved_text, tally_line, tap,
  touch_screen, use_at, visit_season, visit_untended,
}
import ./rules/cell { Cell }

with test_tabs

// Where each drawn thing of some kinds is, and what the cards and knots say, with today named by
// its number.
fn morning(tab: BrowserTab) -> List<Text> {
  today = "day {days(tab).0}"
  var found = tab.texts(css(".roster p, .knot")).map(line => line.replace("today", today))
  for kind in [
    ".piece", ".piece.thick", ".piece.tied", ".tip", ".bud", ".hole", ".lamp.out", ".sconce",
    ".sconce.out", ".glow", ".forecast", ".trail.open", ".trail.shut", ".cross", ".figure",
    ".bubble", ".knot", ".twine.frayed", ".errand.walked", ".errand.missed", "li.due",
  ] {
    if tab.count(css(kind)) == 0 { continue }
    found.extend(tab.bounding_boxes(css(kind)).map(box => "{kind} {box.x.round()} {box.y.round()}"))
  }

  found.sorted()
}

test "day 6 of a new Root Cellar is what ending five days gives" {
  set_time_limit(120s)
  tab = open_tab("/")
  tab.set_reduced_motion(true)
  expect pale_pieces(tab) == 0 and tab.count(css(".tally")) == 0
  tab.press_in("Look ahead", "end")
  expect days(tab) == (1, 6) and pieces(tab) == 59 and pale_pieces(tab) == 44
  expect tab.count(css(".stems .pale")) == 44 and tab.count(css(".pale.thick.piece")) > 0
  expect count_at(tab, 6, 11, "") == 1 and count_at(tab, 18, 11, "") == 1
  expect tab.count(css(".lamp.out")) == 2
  expect tab.count(css(".hole[transform='{placed_at(15, 6)}']")) == 1
  expect card(tab, "troll")[1] == "4 stems in the way" and tab.count(css(".cross")) == 4
  expect tally_line(tab) == "3 missed by the end of day 6"
    and tab.count(css(".look-ahead .stars")) == 0
  expect tab.is_visible("Day 1 of 10") and has_chores(tab, 3) and tab.is_disabled("Undo")
  expect saved_text(tab) is none
  foreseen = morning(tab)
  for _ in 0..5 { tab.click("End the day") }
  expect days(tab) == (6, 6) and morning(tab) == foreseen and pale_pieces(tab) == 0
}

test "a tie is tried ahead, and frays on the way" {
  tab = open_tab("/")
  look_at(tab, 6)
  tab.click("Tie")
  aim_at(tab, 7, 11)
  expect pieces(tab) == 33 and tally_line(tab) == "1 missed by the end of day 6, instead of 3"
  expect has_twine(tab, 2) and has_chores(tab, 3)
  tab.press("enter")
  expect pieces(tab) == 33 and tally_line(tab) == "1 missed by the end of day 6"
}

// This needs a tie that holds all season, so it starts from one that's saved.
test "a torch is tried ahead, and the chosen day follows the season" {
  set_time_limit(120s)
  tab = open_blank_tab()
  visit_season(tab, "The Root Cellar", [:tie(Cell(7, 11))])
  look_at(tab, 6)
  expect pieces(tab) == 25 and tally_line(tab) == "1 missed by the end of day 6"
  use_at(tab, 16, 9)
  aim_at(tab, 12, 7)
  expect tally_line(tab) == "0 missed by the end of day 6, instead of 1"
  expect card(tab, "knight")[1] == "The stem is too thin to climb"
  tab.press("enter")

  for _ in 0..4 { end_day(tab) }
  expect days(tab) == (5, 6)
  look_at(tab, 9)
  expect card(tab, "knight")[1] == "The way is open"
  look_at(tab, 10)
  expect card(tab, "knight") == ["Reached the treasury"]
  expect tally_line(tab) == "0 missed by the end of day 10"
  expect tab.count(css(".look-ahead .earned")) == 3 and tab.count(css("nav .earned")) == 0

  tab.click("Undo")
  expect days(tab) == (4, 9)
  look_at(tab, 5)
  end_day(tab)
  expect days(tab) == (5, 5)
  tab.click("Undo")
  expect days(tab) == (4, 4)
  look_at(tab, 8)
  tab.reload()
  expect days(tab) == (4, 4) and tab.count(css("nav .earned")) == 0
}

test "a refused move previews nothing" {
  tab = open_tab("/")
  look_at(tab, 6)
  aim_at(tab, 10, 11)
  expect tab.is_visible("The bean itself is too tough to cut.") and pale_pieces(tab) == 44
  expect pieces(tab) == 59 and tally_line(tab) == "3 missed by the end of day 6"
  use_at(tab, 16, 9)
  aim_at(tab, 18, 8)
  expect tab.is_visible("A torch needs a bare patch of wall.") and has_torch(tab, 16, 9)
  expect pieces(tab) == 59 and tally_line(tab) == "3 missed by the end of day 6"
}

test "an aimed move's morning, tally and stars are what making it and ending days gives" {
  set_time_limit(120s)
  (title, today, day, tool, cells) = each(
    ("The Root Cellar", 1, 5, "Cut", [(7, 9)].list()),
    ("The Root Cellar", 5, 10, "Move torch", [(6, 4), (20, 4)].list()),
    ("The Old Gaol", 7, 12, "Cut", [(9, 14)].list()),
    ("The Dragon's Keep", 2, 4, "Tie", [(18, 15)].list()),
    ("The Dragon's Keep", 2, 7, "Tie", [(18, 15)].list()),
  )
  tab = open_blank_tab()
  tab.set_reduced_motion(true)
  visit_untended(tab, title, today)
  look_at(tab, day)
  unaimed = morning(tab)
  tab.click(tool)
  for i, (x, y) in cells {
    if i > 0 { tab.press("enter") }
    aim_at(tab, x, y)
  }

  (foreseen, count) = (morning(tab), tally_line(tab))
  stars = tab.count(css(".look-ahead .earned"))
  expect foreseen != unaimed
  tab.press("enter")
  for _ in today..day { tab.click("End the day") }
  expect days(tab) == (day, day) and morning(tab) == foreseen
  tab.click("End the day")
  expect tab.count(css(".rating .earned")) == stars
  missed = if tab.is_visible("The season's end") {
    shares = tab.texts(css("dd"))[..2].map(share => share.words().filter_map(word => word.to_int()))
    shares.sum(share => share[1] - share[0])
  } else {
    tab.count(css(".errand.missed"))
  }

  expect count.starts_with("{missed} missed by the end of day {day}")
}

test "a finger keeps its aim while it slides, and one more tap makes the cut" {
  tab = touch_screen(phone)
  visit_untended(tab, "The Root Cellar", 1)
  look_at(tab, 6)
  tap(tab, 7, 9)
  expect tally_line(tab) == "2 missed by the end of day 6, instead of 3" and fits_phone(tab)
  track = tab.bounding_box("Look ahead")
  tab.finger_down("Look ahead", track.width - 8.0, track.height / 2.0)
  tab.finger_move("Look ahead", track.width * 0.22, track.height / 2.0)
  tab.finger_up()
  expect tally_line(tab) == "0 missed by the end of day 2, instead of 1"
  tap(tab, 7, 9)
  expect pieces(tab) - pale_pieces(tab) == 12 and has_chores(tab, 2)
}

test "a phone has the controls and the longest tally on screen in every dungeon" {
  set_time_limit(120s)
  (title, last_day, x, y) = each(
    ("The Root Cellar", 10, 12, 8),
    ("The Old Gaol", 12, 11, 11),
    ("The Dragon's Keep", 14, 16, 14),
  )
  tab = touch_screen(phone)
  visit_untended(tab, title, last_day - 5)
  expect fits_phone(tab)
  look_at(tab, last_day)
  if tab.is_visible("Show the sky") { tab.tap("Show the sky") }
  tap(tab, x, y)
  expect fits_phone(tab)

  // By then no cut changes the count in the Keep.
  expect tally_line(tab).contains("instead of") == (last_day < 14)
}

test "neither aiming nor sliding shifts the picture or a control, even at the foot of the page" {
  set_time_limit(120s)
  (width, height) = each((1366, 800), (1024, 560), (700, 1100), (390, 1000), (360, 900))
  tab = open_blank_tab()
  tab.resize(width, height)
  visit_untended(tab, "The Root Cellar", 5)
  aim_at(tab, 11, 6)
  tab.scroll_by(css(".advice"), 0.0, 2000.0)
  fixed = css("#board, header button, {play_area}")
  places = tab.bounding_boxes(fixed)
  for key in [".", ".", ".", ".", ".", "down", "down", ",", "up", ",", ",", ",", ","] {
    tab.press(key)
    expect tab.bounding_boxes(fixed) == places
  }

  expect not tab.overflows_horizontally(css("html"))
}

test "the slider stays in its place on the last day" {
  set_time_limit(120s)
  (width, height) = each((1366, 800), (390, 800))
  tab = open_blank_tab()
  tab.resize(width, height)
  visit_untended(tab, "The Root Cellar", 9)
  look_at(tab, 10)
  place = tab.bounding_box("Look ahead")
  end_day(tab)
  tab.press(".")
  expect tab.is_disabled("Look ahead") and tab.bounding_box("Look ahead") == place
  expect days(tab) == (10, 10)
}

test "a resting mouse keeps its aim while the keys change the day, and looking saves nothing" {
  tab = open_blank_tab()
  visit_untended(tab, "The Root Cellar", 5)
  saved = saved_text(tab)
  point(tab, 12, 8)
  doomed = tab.count(css(".doomed"))
  for day in 6..=10 {
    tab.press(".")
    expect tab.is_visible("Looking at day {day}") and tab.count(css(".doomed")) == doomed
  }

  expect doomed > 0 and tally_line(tab).contains("instead of")
  expect saved_text(tab) == saved
}
