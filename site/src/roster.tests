import test_tabs { BrowserTab, css, open_blank_tab, open_tab }
import ./pictures/geometry { at }
import ./playing { card, end_day, look_at, news, placed_at, play_all, use_at, visit_untended }
import ./rules/dungeon { Dungeon, Tile }
import ./rules/game { replay }
import ./rules/levels { levels }

with test_tabs

fn standing_at(tab: BrowserTab, resident: Str) -> Text? {
  figure = css(".figure[data-resident={resident}]")
  if tab.count(figure) == 0 { none } else { tab.attribute(figure, "transform") }
}

test "each card says where its resident is going, and what's in the way" {
  tab = open_tab("/")
  expect card(tab, "troll") == ["To the larder, by day 2", "1 stem in the way"]
  expect card(tab, "wizard") == ["To the library, days 4 to 5", "The way is open"]
  expect card(tab, "knight")
    == ["To the treasury, days 8 to 10", "Needs a stem through a crack or hole"]
  expect tab.count(css(".way")) == 1 and tab.count(css(".cross")) == 1
  expect tab.count(css(".cross[transform='{placed_at(7, 11)}']")) == 1
  expect tab.attribute(css("[data-resident=knight] .errand"), "x") == "71"
  expect tab.attribute(css("[data-resident=knight] .errand"), "width") == "28"
}

test "tying back a stem opens the troll's way, and he eats that evening" {
  tab = open_tab("/")
  tab.click("Tie")
  use_at(tab, 7, 11)
  expect card(tab, "troll")[1] == "The way is open"
  expect tab.count(css(".trail.open[d*='L500 420L']")) == 1  // He climbs over the other shoot.
  use_at(tab, 12, 11)
  along_the_floor = List.filled_by(20, i => "{820 - i * 40} 460").join("L")
  expect tab.attribute(css(".trail.open"), "d") == "M{along_the_floor}"
  expect tab.count(css(".bubble")) == 1
  end_day(tab)
  expect card(tab, "troll")[0] == "To the larder, days 3 to 4"
  expect tab.count(css(".errand.walked")) == 1 and tab.count(css(".bubble")) == 0
}

test "a meal that's blocked on its last day is marked as missed" {
  tab = open_tab("/")
  end_day(tab)
  expect card(tab, "troll")[0] == "To the larder, today or never"
  expect tab.count(css(".errand.missed")) == 0
  end_day(tab)
  expect tab.count(css("[data-resident=troll] .errand.missed")) == 1
}

test "a later day's card names an errand's last day, and only today's calls it today" {
  tab = open_tab("/")
  look_at(tab, 2)
  expect card(tab, "troll")[0] == "To the larder, day 2 or never"
  end_day(tab)
  expect card(tab, "troll")[0] == "To the larder, today or never"
  look_at(tab, 5)
  expect card(tab, "troll")[0] == "To the larder, by day 6"
  look_at(tab, 6)
  expect card(tab, "troll")[0] == "To the larder, day 6 or never"
}

test "a visitor turns up on their day, and stays where they were going" {
  tab = open_tab("/")
  tab.click("Tie")
  use_at(tab, 7, 11)
  for _ in 0..3 {
    expect standing_at(tab, "wizard") is none
    end_day(tab)
  }

  expect standing_at(tab, "wizard") == placed_at(1, 1)
  end_day(tab)
  expect card(tab, "wizard") == ["Reached the library"]
  expect standing_at(tab, "wizard") == "translate(326 220)"
}

test "a visitor who can't get through gives up, and a starved monster's card says so" {
  set_time_limit(120s)
  tab = open_tab("/")
  tab.click("The Old Gaol")
  for _ in 0..5 { end_day(tab) }
  expect news(tab).ends_with("Morel the pedlar gave up and went home.")
  expect card(tab, "pedlar") == ["Never reached the pool"] and standing_at(tab, "pedlar") is none
  tab.click("The Dragon's Keep")
  for _ in 0..13 { end_day(tab) }
  expect card(tab, "skeleton") == ["Ate 0 of 2 meals"]
}

test "the cross on a stem that has grown into the troll's den isn't hidden behind him" {
  set_time_limit(120s)
  tab = open_tab("/")
  tab.click("The Dragon's Keep")
  for _ in 0..10 { end_day(tab) }
  expect standing_at(tab, "troll") == placed_at(24, 15)

  // This step fails if anything else is on top at that point.
  tab.point_at(css(".cross[transform='{placed_at(24, 15)}']"), 5.0, 5.0)
}

test "clearing the wizard's crosses opens his way, though a cut takes a stem that he'd climb" {
  set_time_limit(120s)
  tab = open_blank_tab()
  visit_untended(tab, "The Old Gaol", 10)
  gaol = Dungeon(levels[1].plan)
  crosses = gaol
    .cells_where(_ => true)
    .filter(cell => tab.count(css("[data-resident=wizard] .cross[transform='{at(cell)}']")) > 0)
  expect card(tab, "wizard")[1] == "{crosses.size.with_noun("stem")} in the way"
  play_all(tab, crosses.map(cell => if gaol.at(cell) == :door {
    :cut(cell)
  } else {
    :fraying_tie(cell)
  }))

  expect card(tab, "wizard")[1] == "The way is open"
}

test "a card offers a hole once both slabs are broken" {
  tab = open_blank_tab()
  visit_untended(tab, "The Root Cellar", 8)
  use_at(tab, 16, 8)
  expect tab.count(css(".crack")) == 0 and tab.count(css(".way[data-resident=knight] *")) == 0
  expect card(tab, "knight")[1] == "Needs a stem through a crack or hole"
}

test "after any cut on any day, a card that asks for a stem names an opening that's there" (
  dungeon: u8,
  days: u8,
  pick: u8,
) {
  set_time_limit(120s)
  level = levels[dungeon % 3]
  morning = replay(level, List.filled(days % level.days, :end_day))
  stems = morning.plant.pieces.keys()
  game = morning.after(:cut(stems[pick % stems.size])) else morning
  openings = [Tile.crack, Tile.hole].filter(tile => game.dungeon.tiles.any(row => row.has(tile)))
  for errand in level.errands {
    words = describe(prospect(game, errand))
    expect not words.starts_with("Needs") or openings.any(tile => words.contains(tile.name))
  }
}
