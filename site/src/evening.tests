import test_tabs { BrowserTab, css, open_tab, wait }
import ./playing {
  count_at, end_day, has_chores, has_twine, news, pieces, placed_at, position, said, use_at,
}

with test_tabs

fn troll(tab: BrowserTab) -> (F64, F64) { position(tab, ".figure[data-resident=troll]") }

// Ties the stem by the door, which leaves the troll a way over the trunk, and ends the day.
fn dinner_time() -> BrowserTab {
  tab = open_tab("/")
  tab.click("Tie")
  use_at(tab, 7, 11)
  tab.click("End the day")
  tab
}

test "the troll climbs over the trunk to the larder and back, and only then does the stalk grow" {
  tab = dinner_time()
  expect said(tab) == "Mungo the troll had dinner."
  wait(500ms)
  expect 460.0 < troll(tab).0 < 540.0 and troll(tab).1 == 420.0
  wait(800ms)
  expect troll(tab) == (60.0, 460.0)
  expect tab.is_visible("Day 1 of 10") and pieces(tab) == 15
  wait(1500ms)
  expect troll(tab) == (820.0, 460.0)
  expect tab.is_visible("Day 2 of 10") and pieces(tab) == 17
}

test "a troll whose way is shut stays at home, and the news says so" {
  tab = open_tab("/")
  tab.click("End the day")
  wait(200ms)
  expect troll(tab) == (820.0, 460.0)
  wait(1s)
  expect news(tab) == "Mungo the troll couldn't get through."
  end_day(tab)
  expect news(tab) == "Mungo the troll went hungry."
}

test "a knot and its twine stay through its last evening, and go in the morning" {
  tab = dinner_time()
  tab.click("Skip ahead")
  end_day(tab)
  tab.click("End the day")
  expect count_at(tab, 7, 11, ".tied") == 1 and has_twine(tab, 1)
  expect tab.texts(css(".advice, .news"))
    == ["Mungo the troll had dinner.", "It was a quiet evening."]
  tab.click("Skip ahead")
  expect count_at(tab, 7, 11, ".tied") == 0 and has_twine(tab, 2)
  expect news(tab) == "Mungo the troll had dinner. 1 tie frayed."
  use_at(tab, 7, 11)
  expect news(tab) == "Mungo the troll had dinner. 1 tie frayed."
  end_day(tab)
  expect news(tab) == "Wizard Fennel reached the library."
}

test "Undo in the middle of the evening brings back the day" {
  tab = dinner_time()
  wait(500ms)
  tab.click("Undo")
  expect troll(tab) == (820.0, 460.0)
  wait(3s)
  expect tab.is_visible("Day 1 of 10") and has_chores(tab, 2)
}

test "using a tool in the evening only skips to the morning" {
  tab = dinner_time()
  use_at(tab, 7, 9)
  expect tab.is_visible("Day 2 of 10") and has_chores(tab, 3)
}

test "a visitor walks one way, down the ladder and along to the library" {
  tab = dinner_time()
  tab.click("Skip ahead")
  for _ in 0..2 { end_day(tab) }
  tab.click("End the day")
  wizard = css(".figure[data-resident=wizard]")
  wait(1s)
  expect tab.attribute(wizard, "transform")?.starts_with("translate(140 1") == true
  wait(1500ms)
  expect tab.attribute(wizard, "transform") == placed_at(7, 5)
}

test "End the day stays put, only hurries the evening, and works as soon as it's morning" {
  set_time_limit(120s)
  (width, height) = each((1024, 700), (390, 900))
  tab = open_tab("/")
  tab.resize(width, height)
  place = tab.bounding_box("End the day")
  for day in 1..=2 {
    expect not tab.is_visible("Skip ahead")
    tab.click("End the day")
    expect tab.bounding_box("End the day") == place and tab.is_visible("Skip ahead")
    tab.click("End the day")
    expect tab.is_visible("Day {day + 1} of 10")
  }
}
