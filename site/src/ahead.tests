// Which day the slider is at, as the season goes on.
import test_tabs { css, open_blank_tab, open_tab, wait }
import ./playing { days, end_day, look_at, pieces, said, use_at, visit_untended }

with test_tabs

test "the slider runs five days on, stops at the last day, and is disabled on it" {
  tab = open_blank_tab()
  for (today, farthest) in [(1, 6), (5, 10), (9, 10), (10, 10)] {
    visit_untended(tab, "The Root Cellar", today)
    expect days(tab) == (today, today) and tab.is_disabled("Look ahead") == (today == 10)
    expect tab.attribute("Look ahead", "min") == "{today}"
    expect tab.attribute("Look ahead", "max") == "{farthest}"
  }
}

test "the chosen day stays through chores, Undo and nights, until today reaches it" {
  set_time_limit(120s)
  tab = open_tab("/")
  look_at(tab, 3)
  use_at(tab, 7, 9)
  expect days(tab) == (1, 3)
  tab.click("Undo")
  end_day(tab)
  expect days(tab) == (2, 3)
  end_day(tab)
  expect days(tab) == (3, 3)
  tab.click("Undo")
  expect days(tab) == (2, 2)
  end_day(tab)
  expect days(tab) == (3, 3)
}

test "a day that Undo has brought nearer stays there" {
  tab = open_blank_tab()
  visit_untended(tab, "The Root Cellar", 4)
  look_at(tab, 9)
  for _ in 0..2 { tab.click("Undo") }
  expect days(tab) == (2, 7)
  end_day(tab)
  expect days(tab) == (3, 7)
}

test "the evening shows what really happens, and the chosen day comes back in the morning" {
  tab = open_tab("/")
  look_at(tab, 6)
  tab.click("End the day")
  look_at(tab, 5)
  expect pieces(tab) == 15 and tab.count(css(".looking, .ahead")) == 0
  expect said(tab) == "Mungo the troll couldn't get through."
  wait(1s)
  expect days(tab) == (2, 5) and pieces(tab) == 47
}

test "a reload, a new start or another dungeon goes back to today, and nothing less does" {
  set_time_limit(120s)
  tab = open_blank_tab()
  visit_untended(tab, "The Root Cellar", 2)
  look_at(tab, 4)
  tab.click("The Root Cellar")
  tab.click("Start over")
  tab.press("escape")
  expect days(tab) == (2, 4)
  tab.reload()
  expect days(tab) == (2, 2)
  look_at(tab, 4)
  tab.click("Start over")
  tab.click("Yes, start over")
  expect days(tab) == (1, 1)
  for title in ["The Old Gaol", "The Root Cellar"] {
    look_at(tab, 4)
    tab.click(title)
    expect days(tab) == (1, 1)
  }
}

test "each tab has its own day, which follows what the other does to the season" {
  set_time_limit(120s)
  (first, second) = (open_tab("/"), open_tab("/"))
  look_at(first, 2)
  look_at(second, 6)
  wait(1s)
  expect days(first) == (1, 2) and days(second) == (1, 6)
  end_day(second)
  wait(1s)
  expect days(first) == (2, 2) and days(second) == (2, 6)
  first.click("Undo")
  wait(1s)
  expect days(first) == (1, 1) and days(second) == (1, 6)
  first.click("The Old Gaol")
  wait(1s)
  expect days(second) == (1, 1)
}
