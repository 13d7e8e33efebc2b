import test_tabs { css, open_tab, wait }
import ./playing {
  card, click_here, count_at, end_day, has_chores, has_torch, has_twine, news, pieces, placed_at,
  said, use_at,
}

with test_tabs

test "README.md's example, Mungo's first dinner, goes as it says" {
  tab = open_tab("/")
  expect tab.is_visible("Day 1 of 10") and card(tab, "troll")[1] == "1 stem in the way"
  tab.click("Tie")
  tab.hover(css(".cross"))
  expect said(tab).ends_with("Mungo the troll will get through.")
  click_here(tab)
  expect tab.texts(css(".knot")) == ["3"] and card(tab, "troll")[1] == "The way is open"
  tab.click("End the day")
  wait(3s)
  expect tab.is_visible("Day 2 of 10") and news(tab) == "Mungo the troll had dinner."
}

test "the first dungeon is drawn with its doors, torches and cracks" {
  tab = open_tab("/")
  expect tab.count(css(".door")) == 2 and tab.count(css(".crack")) == 2
  expect tab.count(css(".sconce[transform='{placed_at(16, 9)}'] .flame")) == 1
}

test "the beanstalk is drawn with its tips, its sleeping buds and its thick stems" {
  tab = open_tab("/")
  expect pieces(tab) == 15 and tab.count(css(".piece.thick")) == 8
  expect tab.count(css(".tip")) == 2 and tab.count(css("[data-cell='7 11'] .tip")) == 1

  // The main tip is the 13th piece, so the buds on the 4th, 6th, 8th, 10th and 12th are asleep.
  expect tab.count(css(".bud")) == 5
}

test "snipping a tip wakes the buds behind it, and Undo puts it all back" {
  tab = open_tab("/")
  expect tab.is_disabled("Undo")
  use_at(tab, 7, 11)
  expect pieces(tab) == 14 and has_chores(tab, 2)
  expect tab.count(css(".tip")) == 6 and tab.count(css(".bud")) == 0
  tab.click("Undo")
  expect tab.count(css(".tip")) == 2 and has_chores(tab, 3)
}

test "a tied tip doesn't grow in the night, and the twine comes back when it's untied" {
  tab = open_tab("/")
  tab.click("Tie")
  use_at(tab, 7, 11)
  end_day(tab)
  expect count_at(tab, 7, 11, ".tied .tip") == 1 and pieces(tab) == 17
  expect has_twine(tab, 1)
  use_at(tab, 7, 11)
  expect has_twine(tab, 2) and has_chores(tab, 3)
}

test "a lifted torch stays where it was if the tool is changed or the day ends" {
  tab = open_tab("/")
  use_at(tab, 16, 9)
  tab.click("Tie")
  use_at(tab, 16, 7)
  use_at(tab, 16, 9)
  end_day(tab)
  use_at(tab, 17, 7)
  expect has_torch(tab, 16, 9) and has_chores(tab, 3)
}

test "the season outlasts a reload, and so does Undo" {
  tab = open_tab("/")
  end_day(tab)
  tab.reload()
  expect tab.is_visible("Day 2 of 10")
  tab.click("Undo")
  expect tab.is_visible("Day 1 of 10")
}

test "the game and the cutaway fit a phone, where only the picture scrolls sideways" {
  set_time_limit(120s)
  tab = open_tab("/")
  tab.resize(360, 740)
  expect not tab.overflows_horizontally(css("html")) and tab.overflows_horizontally(css(".stage"))
  for _ in 0..10 { end_day(tab) }
  expect tab.is_visible("The season's end") and not tab.overflows_horizontally(css("html"))
}

test "pressing things at random breaks nothing" {
  set_time_limit(120s)
  open_tab("/").run_random_steps(80)
}
