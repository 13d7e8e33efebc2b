// What's in the window when one picture takes another's place. The numbered cases are from the
// ticket about keeping the picture in sight.
import test_tabs { BrowserTab, css, open_blank_tab, wait }
import ./playing { end_day, is_on_screen }
import ./season { visit_untended }

with test_tabs

fn root_cellar(window: (Int, Int), day: Int) -> BrowserTab {
  tab = open_blank_tab()
  tab.add_touch_screen()
  tab.resize(window.0, window.1)
  visit_untended(tab, "The Root Cellar", day)
  tab
}

// A control can be clicked only once the late click's shield has gone.
fn end_season(tab: BrowserTab) {
  end_day(tab)
  wait(2s)
}

fn scroll_to_foot(tab: BrowserTab) { tab.scroll_by(css("aside h2"), 0.0, 5000.0) }

test "case 1: the season ends with the whole cutaway on screen, and the rest below it" {
  set_time_limit(120s)
  window = each((800, 600), (860, 900), (844, 390), (390, 800), (1280, 800))
  tab = root_cellar(window, 10)
  end_season(tab)
  expect is_on_screen(tab, css(".cutaway > .frame"), window)
  expect tab.is_focused("The beanstalk's dungeon now")
  for words in ["The beanstalk's dungeon now", "A beanstalk of 108 pieces", "On to The Old Gaol"] {
    target = css("aside *", text: words)
    tab.scroll_by(target, 0.0, tab.bounding_box(target).y - F64(window.1 / 2))
    expect is_on_screen(tab, target, window)
  }
}

test "case 5: each way out of the cutaway shows the picture and the controls on a phone" {
  set_time_limit(120s)
  (buttons, day) = each(
    (["On to The Old Gaol"].list(), "Day 1 of 12"),
    (["Play again", "Yes, start over"].list(), "Day 1 of 10"),
    (["Back to the last day"].list(), "Day 10 of 10"),
  )
  tab = root_cellar((390, 800), 10)
  end_season(tab)
  scroll_to_foot(tab)
  for button in buttons { tab.tap(button) }
  expect tab.is_visible(day)
  expect is_on_screen(tab, css("nav button, .day, .stage, .toolbar button"), (390, 800))
}
