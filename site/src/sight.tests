// What's in the window when one picture takes another's place.
import test_tabs { BrowserTab, css, wait }
import ./playing {
  end_day, is_on_screen, laptop, phone, save_seasons, scroll_to_foot, touch_screen, visit_untended,
}

with test_tabs

// A control can be clicked only once the late click's shield has gone.
fn end_season(tab: BrowserTab) {
  end_day(tab)
  wait(2s)
}

test "the season ends with the whole cutaway on screen, and the rest below it" {
  set_time_limit(120s)
  window = each((800, 600), (860, 900), (844, 390), (390, 800), (1280, 800))
  tab = touch_screen(window)
  visit_untended(tab, "The Root Cellar", 10)
  end_season(tab)
  expect is_on_screen(tab, css(".cutaway > .frame"), window)
  expect tab.is_focused(css("aside h2"))
  for words in ["The beanstalk's dungeon now", "A beanstalk of 108 pieces", "On to The Old Gaol"] {
    target = css("aside *", text: words)
    tab.scroll_by(target, 0.0, tab.bounding_box(target).y - F64(window.1 / 2))
    expect is_on_screen(tab, target, window)
  }
}

test "each way out of the cutaway shows the picture and the controls on a phone" {
  set_time_limit(120s)
  (buttons, day) = each(
    (["On to The Old Gaol"].list(), "Day 1 of 12"),
    (["Play again", "Yes, start over"].list(), "Day 1 of 10"),
    (["Back to the last day"].list(), "Day 10 of 10"),
  )
  tab = touch_screen(phone)
  visit_untended(tab, "The Root Cellar", 10)
  end_season(tab)
  scroll_to_foot(tab)
  for button in buttons { tab.tap(button) }
  expect tab.is_visible(day)
  expect is_on_screen(tab, css("nav button, .day, .stage, .toolbar button"), phone)
}

// Each thing that can put another picture on the page.
table Change             | day_before: Int {
  end_by_button          | 10
  end_by_key             | 10
  end_by_waiting         | 10
  end_in_another_tab     | 10
  on_to_finished_dungeon | 11
  open_new_dungeon       | 11
  play_again             | 11
  back_to_last_day       | 11
  undo_by_key            | 11
  undo_in_another_tab    | 11
}

fn make(tab: BrowserTab, change: Change) {
  match change {
    :end_by_button => end_day(tab)
    :end_by_key => for _ in 0..2 { tab.press("e") }
    :end_by_waiting => tab.press("e")
    :end_in_another_tab => save_untended(tab, 11)
    :on_to_finished_dungeon => tab.click("On to The Old Gaol")
    :open_new_dungeon => tab.click("The Dragon's Keep")
    :play_again => for button in ["Play again", "Yes, start over"] { tab.click(button) }
    :back_to_last_day => tab.click("Back to the last day")
    :undo_by_key => tab.press("ctrl+z")
    :undo_in_another_tab => save_untended(tab, 10)
  }

  wait(1s)
}

// The Root Cellar is open on this day, and the Old Gaol's season is over.
fn save_untended(tab: BrowserTab, day: Int) {
  save_seasons(tab, [("The Root Cellar", day), ("The Old Gaol", 13)])
}

test "however the picture changes, the page goes to its top, on a phone held either way" {
  set_time_limit(120s)
  window = each((390, 664), (932, 430))
  tab = touch_screen(window)
  visit_untended(tab, "The Root Cellar", 1)
  tab.set_frame_rate(10)
  drawing = css("main > .frame svg[role]")
  for change in Change.all {
    save_untended(tab, change.day_before)
    tab.visit("/")
    scroll_to_foot(tab)
    expect tab.bounding_box(css("html")).y < 0.0
    old_picture = tab.name_of(drawing)
    make(tab, change)
    expect tab.name_of(drawing) != old_picture and tab.bounding_box(css("html")).y == 0.0
  }
}

test "the top of the page has the whole cutaway, in a window of any size" {
  set_time_limit(120s)
  tab = touch_screen(laptop)
  visit_untended(tab, "The Root Cellar", 11)
  for width in [320, 390, 568, 844, 896, 897, 1024, 1220, 1900] {
    for height in [320, 430, 543, 600, 900] {
      tab.resize(width, height)
      expect is_on_screen(tab, css(".cutaway > .frame, .daylight"), (width, height))
    }
  }
}

test "ending a day that isn't the last leaves the page where it's scrolled to" {
  tab = touch_screen((844, 390))
  visit_untended(tab, "The Root Cellar", 5)
  scroll_to_foot(tab)
  tab.press("e")
  wait(3s)
  expect tab.is_visible("Day 6 of 10") and tab.bounding_box(css("html")).y < 0.0
}
