// Whatever the page foretells, these tests then make happen.
import test_tabs { css, open_blank_tab, open_tab }
import ./playing {
  aim_at, click, click_here, count_at, end_day, has_chores, has_torch, laptop, look_at, pieces,
  point, said, touch_screen, use_at, visit_untended,
}

with test_tabs

test "aiming the shears shows what would fall and which buds would wake" {
  tab = open_tab("/")
  aim_at(tab, 7, 9)
  expect said(tab) == "Cut off 3 pieces. 4 buds will wake. Mungo the troll will get through."
  expect tab.count(css(".doomed")) == 3 and tab.count(css(".waking")) == 4
  expect pieces(tab) == 15 and has_chores(tab, 3)
  tab.press("enter")
  expect pieces(tab) == 12 and tab.count(css(".tip")) == 5
  expect tab.count(css(".doomed")) == 0
}

test "a thick stem is sawn, and a refused move says why and changes nothing" {
  tab = open_tab("/")
  use_at(tab, 10, 11)
  expect said(tab) == "The bean itself is too tough to cut." and has_chores(tab, 3)
  aim_at(tab, 10, 7)
  expect said(tab).starts_with("Saw off 7 pieces, for two chores. 2 buds will wake.")
  tab.press("enter")
  use_at(tab, 11, 7)
  expect said(tab) == "Sawing a thick stem takes two chores, and you have one."
  expect pieces(tab) == 8 and has_chores(tab, 1)
}

test "aiming the twine at a tip shows the buds that it holds" {
  tab = open_tab("/")
  tab.click("Tie")
  aim_at(tab, 7, 11)
  expect said(tab).starts_with("Tie this tip. It will stop growing, and still hold back 5 buds.")
  expect tab.count(css(".held")) == 5
  tab.press("enter")
  use_at(tab, 12, 11)
  aim_at(tab, 7, 11)
  expect said(tab).ends_with("It takes no chore. Mungo the troll will be shut out.")
}

test "aiming the twine says which morning the tie will hold until, if the season has it" {
  (title, day, x, y, words) = each(
    ("The Root Cellar", 1, 7, 11, "It will hold until the morning of day 4."),
    ("The Root Cellar", 7, 6, 11, "It will hold until the morning of day 10."),
    ("The Root Cellar", 8, 10, 11, "It will hold for the rest of the season."),
    ("The Old Gaol", 9, 9, 15, "It will hold until the morning of day 12."),
    ("The Old Gaol", 12, 9, 15, "It will hold for the rest of the season."),
  )
  tab = open_blank_tab()
  visit_untended(tab, title, day)
  tab.click("Tie")
  tab.press(".")
  aim_at(tab, x, y)
  expect said(tab).contains(words)
  tab.press("enter")
  aim_at(tab, x, y)
  expect said(tab).starts_with("Untie this") and not said(tab).contains("will hold")
}

test "the forecast is just what grows in the night, and warns of a door" {
  tab = open_tab("/")

  // Each tip grows twice, and a bud that wakes in between grows once.
  cells = [(6, 11), (5, 11), (13, 11), (14, 10), (14, 9)]
  expect tab.count(css(".forecast")) == 5 and tab.count(css(".jams[data-grows='6 11']")) == 1
  for (x, y) in cells { expect tab.count(css("[data-grows='{x} {y}']")) == 1 }
  end_day(tab)
  expect pieces(tab) == 20
  for (x, y) in cells { expect count_at(tab, x, y, "") == 1 }
}

test "a lifted torch follows the cursor, and the forecast follows the torch" {
  tab = open_tab("/")
  use_at(tab, 16, 9)
  aim_at(tab, 9, 11)
  expect said(tab) == "Hang the torch here. It will be the brightest light for 2 shoots."
  expect has_torch(tab, 9, 11) and tab.count(css("[data-grows='11 11']")) == 1
  use_at(tab, 16, 9)
  expect has_torch(tab, 16, 9) and has_chores(tab, 3) and tab.count(css(".lifted")) == 0
}

test "a torch isn't said to draw a tied tip, and twine isn't said to clear a door" {
  tab = open_tab("/")
  tab.click("Tie")
  use_at(tab, 12, 11)
  use_at(tab, 16, 9)
  aim_at(tab, 9, 11)
  expect said(tab).ends_with("the brightest light for 1 shoot.")
  end_day(tab)
  aim_at(tab, 6, 11)
  expect said(tab)
    == "Tie this stem. It will still jam the door. It will hold until the morning of day 5."
}

test "while a later day is chosen, the advice names neither its crosses nor its dashes" {
  tab = open_tab("/")
  for mark in ["red cross", "dashed shoots"] {
    expect said(tab).contains(mark)
    look_at(tab, 6)
    expect said(tab).starts_with("Pale stems haven't grown yet. Point at one of today's")
    look_at(tab, 1)
    use_at(tab, 7, 11)
  }
}

test "a finger is told to tap, and never to point" {
  tab = touch_screen(laptop)
  tab.visit("/")
  expect said(tab).contains("in someone's way. Tap one to see")
  use_at(tab, 7, 11)
  expect said(tab).contains("tonight's growth. Tap a stem to see")
  look_at(tab, 6)
  expect said(tab).contains("grown yet. Tap one of today's")
}

// An SVG is painted in the order of its markup.
test "no stem, torch or resident is painted over a mark that foretells something" {
  (button, x, y, mark) = each(
    ("Cut", 0, 0, ".way"),
    ("Cut", 0, 0, ".forecast"),
    ("Cut", 7, 9, ".doomed"),
    ("Cut", 7, 9, ".waking"),
    ("Tie", 7, 11, ".held"),
    ("Move torch", 16, 9, ".lifted"),
  )
  tab = open_tab("/")
  tab.click(button)
  aim_at(tab, x, y)
  if mark == ".lifted" { tab.press("enter") }
  for thing in [".piece", ".sconce", ".figure"] {
    expect tab.count(css("{thing} ~ {mark}")) > 0 and tab.count(css("{mark} ~ {thing}")) == 0
  }
}

test "the advice says what a tie is good for, and when the twine or the chores have run out" {
  tab = open_tab("/")
  tab.click("Tie")
  point(tab, 11, 10)
  expect said(tab).starts_with("Tie this stem, though it's already thick enough to climb over.")
  click_here(tab)
  point(tab, 8, 10)
  expect said(tab).starts_with("Tie this stem back, so that residents can squeeze past.")
  click_here(tab)
  click(tab, 12, 11)
  expect said(tab) == "All your twine is in use. Untie something first."
  tab.click("Cut")
  click(tab, 12, 11)
  expect said(tab) == "That's all your chores. End the day, or undo one."
  click(tab, 7, 11)
  expect said(tab) == "You have no chores left. End the day."
  expect pieces(tab) == 14 and tab.count(css(".knot")) == 2
}
