import test_tabs { css, open_tab, wait }
import ./playing { count_at, has_chores, has_torch, use_at }

with test_tabs

test "a whole day can be played by keys" {
  tab = open_tab("/")
  tab.press("2")
  use_at(tab, 7, 11)
  expect count_at(tab, 7, 11, ".tied") == 1
  use_at(tab, 16, 9)
  tab.press("up")
  tab.press("escape")
  expect has_torch(tab, 16, 9) and has_chores(tab, 2)
  tab.press("e")
  wait(3s)
  expect tab.is_visible("Day 2 of 10")
  tab.press("ctrl+z")
  expect tab.is_visible("Day 1 of 10")
}

test "the game's keys do nothing while the help is open" {
  tab = open_tab("/")
  tab.click("How to play")
  expect tab.texts(css("dialog h3")) == ["Cut", "Tie", "Lure", "Climb"]
  tab.press("e")
  tab.click("Back to the dungeon")
  expect tab.count(css("dialog h3")) == 0 and tab.is_disabled("Undo")
}

test "the key that ends a day does nothing once the season is over" {
  tab = open_tab("/")
  for _ in 0..21 { tab.press("e") }
  expect tab.is_visible("The season's end")
  tab.press("ctrl+z")
  expect tab.is_visible("Day 10 of 10")
}
