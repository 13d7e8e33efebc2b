import test_tabs { BrowserTab, css, open_blank_tab, open_tab, wait }
import ./playing {
  end_day, has_chores, is_on_screen, look_at, pieces, play_all, save_text, saved_text, use_at,
  visit_untended,
}
import ./rules/cell { Cell }
import ./rules/levels { levels, perfect_moves }

with test_tabs

fn stars_for(tab: BrowserTab, title: Str) -> Int {
  tab.count(css("[aria-label='{title}'] .earned"))
}

test "each dungeon keeps its own season" {
  tab = open_tab("/")
  tab.click("End the day")
  tab.click("The Old Gaol")
  expect tab.is_visible("Day 1 of 12") and tab.is_disabled("Undo")
  tab.reload()
  expect tab.is_visible("Day 1 of 12")
  tab.click("The Root Cellar")
  expect tab.is_visible("Day 2 of 10")
}

test "starting over asks first" {
  tab = open_tab("/")
  end_day(tab)
  tab.click("Start over")
  tab.press("escape")
  expect tab.is_visible("Day 2 of 10")
  tab.click("Start over")
  tab.click("Yes, start over")
  expect tab.is_visible("Day 1 of 10") and tab.is_disabled("Start over")
}

test "a perfect season earns three stars, which a worse one doesn't take away" {
  set_time_limit(120s)
  tab = open_tab("/")
  play_all(tab, perfect_moves(0))
  expect stars_for(tab, "The Root Cellar") == 3 and stars_for(tab, "The Old Gaol") == 0
  tab.click("Start over")
  tab.click("Yes, start over")
  for _ in 0..10 { end_day(tab) }
  expect stars_for(tab, "The Root Cellar") == 3
}

test "two tabs share a season, and a torch that one has moved drops from the other's hand" {
  (first, second) = (open_tab("/"), open_tab("/"))
  use_at(first, 16, 9)
  use_at(second, 16, 9)
  use_at(second, 16, 7)
  wait(1s)
  use_at(first, 17, 7)
  expect has_chores(first, 2) and has_chores(second, 2)
}

test "starting over forgets the season that it asked about, though another tab has moved on" {
  set_time_limit(120s)
  (first, second) = (open_tab("/"), open_tab("/"))
  for title in ["The Old Gaol", "The Root Cellar"] {
    first.click(title)
    end_day(first)
  }

  first.click("Start over")
  second.click("The Old Gaol")
  wait(1s)
  expect first.is_visible("Start The Root Cellar over?")
  first.click("Yes, start over")
  expect first.is_visible("Day 2 of 12")
  first.click("The Root Cellar")
  expect first.is_visible("Day 1 of 10")
}

test "Undo takes back one move, even in a tab that hasn't yet heard of the latest" {
  tab = open_tab("/")
  for _ in 0..4 { end_day(tab) }
  on_day_five = saved_text(tab)
  for _ in 0..3 { tab.click("Undo") }
  save_text(tab, on_day_five, is_heard: false)
  tab.click("Undo")
  expect tab.is_visible("Day 4 of 10")
}

test "a saved move that can't be made is skipped" {
  tab = open_tab("/")
  use_at(tab, 7, 9)
  saved = saved_text(tab) else panic("nothing was saved")
  save_text(tab, saved.replace("7", "9223372036854775807"))
  tab.reload()
  expect pieces(tab) == 15 and has_chores(tab, 3) and not tab.is_disabled("Undo")
}

// The text has no colors, so it's what a high-contrast theme leaves.
test "a season that earns no stars shows none, and nor does a dungeon that was never played" {
  set_time_limit(120s)
  tab = open_tab("/")
  for _ in 0..10 { end_day(tab) }
  expect tab.texts(css("nav .stars, .rating .stars")) == ["☆☆☆", "☆☆☆", "☆☆☆", "☆☆☆"]

  tab.click("Play again")
  tab.click("Yes, start over")
  for day in 1..=10 {
    if day is 1 | 4 | 7 {
      play_all(tab, [:fraying_tie(Cell(7, 11)), :fraying_tie(Cell(12, 11))])
    }

    if day == 7 {
      look_at(tab, 10)
      expect tab.texts(css(".look-ahead .stars")) == ["★★☆"]
    }

    end_day(tab)
  }

  expect tab.texts(css("nav .stars, .rating .stars")) == ["★★☆", "☆☆☆", "☆☆☆", "★★☆"]
}

test "at 320 by 568, each dungeon's whole name and its stars are on screen" {
  tab = open_tab("/")
  tab.resize(320, 568)
  expect is_on_screen(tab, css("nav button, nav .stars"), (320, 568))
  expect not tab.overflows_horizontally(css("html, nav button"))
}

test "no control or name runs off the side at any width from 320, in a dungeon or its cutaway" {
  set_time_limit(120s)
  level = levels[each(0..3)]
  tab = open_blank_tab()
  for day in [level.days, level.days + 1] {
    visit_untended(tab, level.title, day)
    for width in [320, 330, 345, 360, 390, 512, 513, 896, 897, 1216, 1217] {
      tab.resize(width, 2000)
      expect is_on_screen(tab, css("h1, h2, h3, button, input, .stars, .supply"), (width, 2000))
      expect not tab.overflows_horizontally(css("html, button"))
    }
  }
}
