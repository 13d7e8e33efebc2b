import test_tabs { becomes_true, css, open_blank_tab, open_tab, role, wait }
import ./playing {
  click_here, end_day, has_chores, news, phone, point, save_seasons, saved_text, scroll_to_foot,
  touch_screen, visit_untended,
}

with test_tabs

test "a double click ends one day, and one on Skip ahead doesn't end the next" {
  tab = open_tab("/")
  tab.double_click("End the day")
  wait(3s)
  expect tab.is_visible("Day 2 of 10")
  tab.click("Undo")
  tab.click("End the day")
  tab.double_click("Skip ahead")
  wait(3s)
  expect tab.is_visible("Day 2 of 10")
}

test "a double click that leaves the cutaway uses no tool on the dungeon that comes under it" {
  set_time_limit(120s)
  tab = open_blank_tab()
  for window in [(800, 600), (800, 450), (700, 500)] {
    for (button, day) in [("Back to the last day", 10), ("On to The Old Gaol", 12)] {
      tab.resize(window.0, window.1)
      save_seasons(tab, [("The Root Cellar", 11), ("The Old Gaol", 12)])
      tab.visit("/")
      scroll_to_foot(tab)
      tab.double_click(button)
      expect tab.is_visible("Day {day} of {day}") and has_chores(tab, 3)
      expect tab.count(css(".lifted")) == 0
    }
  }

  // The next click is meant for the dungeon.
  point(tab, 8, 14)
  tab.double_click(css("#board"))
  expect has_chores(tab, 1)
}

test "a click that comes too late for Skip ahead doesn't end another day" {
  tab = open_tab("/")
  tab.click("End the day")
  tab.point_at("Skip ahead", 40.0, 12.0)
  wait(700ms)
  click_here(tab)
  wait(3s)
  expect tab.is_visible("Day 2 of 10") and has_chores(tab, 3)
  expect news(tab) == "Mungo the troll couldn't get through."
  tab.click("Undo")
  expect tab.is_visible("Day 1 of 10")
}

test "a click that comes too late for Skip ahead doesn't forget the season" {
  set_time_limit(120s)
  tab = open_tab("/")
  tab.resize(1024, 700)
  for _ in 0..9 { end_day(tab) }
  tab.click("End the day")
  tab.point_at("Skip ahead", tab.bounding_box("Skip ahead").width - 8.0, 12.0)
  wait(3s)
  click_here(tab)
  tab.reload()
  expect tab.is_visible("The season's end")
}

type Ending = by_itself | by_button | by_key

test "for a second after any evening, a click where Skip ahead was changes nothing" {
  set_time_limit(120s)
  (width, height) = each((1366, 800), (1024, 700), (390, 800), (640, 360))
  day = each(10, 1)
  tab = open_blank_tab()
  tab.resize(width, height)
  for (ending, across, delay) in [
    (Ending.by_itself, 0.9, 500ms),
    (Ending.by_button, 0.1, 0ms),
    (Ending.by_key, 0.5, 1s),
  ] {
    visit_untended(tab, "The Root Cellar", day)
    tab.click("End the day")
    button = tab.bounding_box("Skip ahead")
    tab.point_at("Skip ahead", button.width * across, button.height * across)
    match ending {
      :by_itself => {}
      :by_button => click_here(tab)
      :by_key => tab.press("e")
    }

    expect becomes_true(3s, () => not tab.is_visible("Skip ahead"))
    expect tab.is_visible(if day == 10 { "The season's end" } else { "Day 2 of 10" })
    (screen, saved) = (tab.screen(), saved_text(tab))
    wait(delay)
    click_here(tab)
    expect saved_text(tab) == saved and tab.screen() == screen
  }
}

test "a control that has come to where Skip ahead was works once the second is up" {
  set_time_limit(120s)
  tab = open_blank_tab()
  tab.resize(1024, 700)
  visit_untended(tab, "The Root Cellar", 10)
  tab.click("End the day")
  tab.point_at("Skip ahead", tab.bounding_box("Skip ahead").width - 8.0, 30.0)
  for _ in 0..2 {
    click_here(tab)
    expect tab.is_visible("The season's end") and tab.count(role(:dialog)) == 0
    wait(700ms)
  }

  click_here(tab)
  expect tab.is_visible("Day 1 of 12")
}

// The first morning's news is shorter than the story, so a page that's scrolled to its end shifts.
test "a late tap does nothing, though the picture has slid to where Skip ahead was" {
  set_time_limit(120s)
  tab = touch_screen(phone)
  tab.visit("/")
  tab.scroll_by(css(".advice"), 0.0, 2000.0)
  tab.tap("End the day")
  place = tab.bounding_box("Skip ahead")
  wait(700ms)
  expect tab.bounding_box(css(".stage")).overlaps(place)
  expect tab.bounding_box(css(".shield")) == place
  for _ in 0..2 { tab.tap(css(".shield")) }
  expect tab.is_visible("Day 2 of 10") and has_chores(tab, 3) and tab.count(css(".cursor")) == 0
}
