import test_tabs { BrowserTab, becomes_true, css, open_blank_tab, open_tab, role, wait }
import ./playing {
  click_here, count_at, end_day, has_chores, has_twine, news, phone, pieces, placed_at, position,
  said, saved_text, touch_screen, use_at, visit_untended,
}

with test_tabs

fn troll(tab: BrowserTab) -> (F64, F64) { position(tab, ".figure[data-resident=troll]") }

// Ties the stem by the door, which leaves the troll a way over the trunk, and ends the day.
fn dinner_time() -> BrowserTab {
  tab = open_tab("/")
  tab.click("Tie")
  use_at(tab, 7, 11)
  tab.click("End the day")
  tab
}

test "the troll climbs over the trunk to the larder and back, and only then does the stalk grow" {
  tab = dinner_time()
  expect said(tab) == "Mungo the troll had dinner."
  wait(500ms)
  expect 460.0 < troll(tab).0 < 540.0 and troll(tab).1 == 420.0
  wait(800ms)
  expect troll(tab) == (60.0, 460.0)
  expect tab.is_visible("Day 1 of 10") and pieces(tab) == 15
  wait(1500ms)
  expect troll(tab) == (820.0, 460.0)
  expect tab.is_visible("Day 2 of 10") and pieces(tab) == 17
}

test "a troll whose way is shut stays at home, and the news says so" {
  tab = open_tab("/")
  tab.click("End the day")
  wait(200ms)
  expect troll(tab) == (820.0, 460.0)
  wait(1s)
  expect news(tab) == "Mungo the troll couldn't get through."
  end_day(tab)
  expect news(tab) == "Mungo the troll went hungry."
}

test "a knot and its twine stay through its last evening, and go in the morning" {
  tab = dinner_time()
  tab.click("Skip ahead")
  end_day(tab)
  tab.click("End the day")
  expect count_at(tab, 7, 11, ".tied") == 1 and has_twine(tab, 1)
  expect tab.texts(css(".advice, .news"))
    == ["Mungo the troll had dinner.", "It was a quiet evening."]
  tab.click("Skip ahead")
  expect count_at(tab, 7, 11, ".tied") == 0 and has_twine(tab, 2)
  expect news(tab) == "Mungo the troll had dinner. 1 tie frayed."
  use_at(tab, 7, 11)
  expect news(tab) == "Mungo the troll had dinner. 1 tie frayed."
  end_day(tab)
  expect news(tab) == "Wizard Fennel reached the library."
}

test "Undo in the middle of the evening brings back the day" {
  tab = dinner_time()
  wait(500ms)
  tab.click("Undo")
  expect troll(tab) == (820.0, 460.0)
  wait(3s)
  expect tab.is_visible("Day 1 of 10") and has_chores(tab, 2)
}

test "using a tool in the evening only skips to the morning" {
  tab = dinner_time()
  use_at(tab, 7, 9)
  expect tab.is_visible("Day 2 of 10") and has_chores(tab, 3)
}

test "a double click ends one day, and one on Skip ahead doesn't end the next" {
  tab = open_tab("/")
  tab.double_click("End the day")
  wait(3s)
  expect tab.is_visible("Day 2 of 10")
  tab.click("Undo")
  tab.click("End the day")
  tab.double_click("Skip ahead")
  wait(3s)
  expect tab.is_visible("Day 2 of 10")
}

test "a visitor walks one way, down the ladder and along to the library" {
  tab = dinner_time()
  tab.click("Skip ahead")
  for _ in 0..2 { end_day(tab) }
  tab.click("End the day")
  wizard = css(".figure[data-resident=wizard]")
  wait(1s)
  expect tab.attribute(wizard, "transform")?.starts_with("translate(140 1") == true
  wait(1500ms)
  expect tab.attribute(wizard, "transform") == placed_at(7, 5)
}

test "a click that comes too late for Skip ahead doesn't end another day" {
  tab = open_tab("/")
  tab.click("End the day")
  tab.point_at("Skip ahead", 40.0, 12.0)
  wait(700ms)
  click_here(tab)
  wait(3s)
  expect tab.is_visible("Day 2 of 10") and has_chores(tab, 3)
  expect news(tab) == "Mungo the troll couldn't get through."
  tab.click("Undo")
  expect tab.is_visible("Day 1 of 10")
}

type Ending = by_itself | by_button | by_key

test "for a second after any evening, a click where Skip ahead was changes nothing" {
  set_time_limit(120s)
  (width, height) = each((1366, 800), (1024, 700), (390, 800), (640, 360))
  day = each(10, 1)
  tab = open_blank_tab()
  tab.resize(width, height)
  for (ending, across, delay) in [
    (Ending.by_itself, 0.9, 500ms),
    (Ending.by_button, 0.1, 0ms),
    (Ending.by_key, 0.5, 1s),
  ] {
    visit_untended(tab, "The Root Cellar", day)
    tab.click("End the day")
    button = tab.bounding_box("Skip ahead")
    tab.point_at("Skip ahead", button.width * across, button.height * across)
    match ending {
      :by_itself => {}
      :by_button => click_here(tab)
      :by_key => tab.press("e")
    }

    expect becomes_true(3s, () => not tab.is_visible("Skip ahead"))
    expect tab.is_visible(if day == 10 { "The season's end" } else { "Day 2 of 10" })
    (screen, saved) = (tab.screen(), saved_text(tab))
    wait(delay)
    click_here(tab)
    expect saved_text(tab) == saved and tab.screen() == screen
  }
}

test "End the day stays put, only hurries the evening, and works as soon as it's morning" {
  set_time_limit(120s)
  (width, height) = each((1024, 700), (390, 900))
  tab = open_tab("/")
  tab.resize(width, height)
  place = tab.bounding_box("End the day")
  for day in 1..=2 {
    expect not tab.is_visible("Skip ahead")
    tab.click("End the day")
    expect tab.bounding_box("End the day") == place and tab.is_visible("Skip ahead")
    tab.click("End the day")
    expect tab.is_visible("Day {day + 1} of 10")
  }
}

test "a control that has come to where Skip ahead was works once the second is up" {
  set_time_limit(120s)
  tab = open_blank_tab()
  tab.resize(1024, 700)
  visit_untended(tab, "The Root Cellar", 10)
  tab.click("End the day")
  tab.point_at("Skip ahead", tab.bounding_box("Skip ahead").width - 8.0, 30.0)
  for _ in 0..2 {
    click_here(tab)
    expect tab.is_visible("The season's end") and tab.count(role(:dialog)) == 0
    wait(700ms)
  }

  click_here(tab)
  expect tab.is_visible("Day 1 of 12")
}

// The first morning's news is shorter than the story, so a page that's scrolled to its end shifts.
test "a late tap does nothing, though the picture has slid to where Skip ahead was" {
  set_time_limit(120s)
  tab = touch_screen(phone)
  tab.visit("/")
  tab.scroll_by(css(".advice"), 0.0, 2000.0)
  tab.tap("End the day")
  place = tab.bounding_box("Skip ahead")
  wait(700ms)
  expect tab.bounding_box(css(".stage")).overlaps(place)
  expect tab.bounding_box(css(".shield")) == place
  for _ in 0..2 { tab.tap(css(".shield")) }
  expect tab.is_visible("Day 2 of 10") and has_chores(tab, 3) and tab.count(css(".cursor")) == 0
}
