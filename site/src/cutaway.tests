import test_tabs { BrowserTab, css, open_blank_tab, open_tab, wait }
import ./playing { end_day, has_chores, pieces, placed_at, play_all, visit_untended }
import ./rules/cell { Cell }
import ./rules/game { Move }
import ./rules/levels { perfect_moves }

with test_tabs

// Makes some moves on the first day, and then does nothing for the rest of the season.
fn finished(first_day: [Move]) -> BrowserTab {
  tab = open_tab("/")
  play_all(tab, first_day)
  for _ in 0..10 { end_day(tab) }
  tab
}

// Plays a season in which both tips are tied on these days, and nothing else is done.
fn tied_on(days: [Int]) -> BrowserTab {
  tab = open_tab("/")
  for day in 1..=10 {
    if days.has(day) {
      play_all(tab, [:fraying_tie(Cell(7, 11)), :fraying_tie(Cell(12, 11))])
    }

    end_day(tab)
  }

  tab
}

// With both tips tied again as they fray, nothing grows. Mungo always eats, and the knight has
// nothing to climb.
fn kept_tied() -> BrowserTab { tied_on([1, 4, 7, 10]) }

test "the season ends with a cutaway, and a count of how it went" {
  set_time_limit(120s)
  tab = kept_tied()
  expect tab.is_visible("A few grumbles") and tab.count(css(".rating .earned")) == 2
  expect tab.texts(css("dd")) == ["5 of 5", "1 of 2", "0", "0", "0"]
  expect tab.is_visible("A beanstalk of 15 pieces") and pieces(tab) == 15
  expect tab.texts(css("aside li span"))
    == ["The bean that began it", "The end of the longest stem, 13 pieces from its bean"]
  expect tab.attribute(css(".callout[data-letter=B]"), "transform") == placed_at(7, 11)
}

test "the cuts are counted, with what they took and what they woke" {
  expect finished([:cut(Cell(7, 9))]).texts(css("dd"))[2..] == ["1", "3", "4"]
}

test "a neglected dungeon has its broken ceilings, jammed doors and smothered torches pointed out" {
  tab = finished([])
  expect tab.is_visible("The beanstalk's dungeon now") and pieces(tab) == 108
  expect tab.texts(css("aside li span"))[2..]
    == ["2 ceilings broken", "2 doors jammed", "2 torches smothered"]
  expect tab.count(css(".hole")) == 2
    and tab.count(css(".lamp.out")) == 2
    and tab.count(css(".sconce.out")) == 2
}

test "the slider shows any morning, and takes over from a replay" {
  tab = finished([])
  tab.click("Replay the season")
  expect tab.is_visible("Day 1") and pieces(tab) == 15
  wait(700ms)
  expect tab.is_visible("Day 2") and pieces(tab) == 20
  tab.type("Time", "0")
  wait(3s)
  expect tab.is_visible("Day 1") and tab.is_visible("A beanstalk of 15 pieces")
}

test "running wild grows the beanstalk on, and leaves the verdict alone" {
  set_time_limit(120s)
  tab = kept_tied()
  tab.click("Let it run wild")
  wait(700ms)
  expect tab.is_visible("1 night after you left") and pieces(tab) == 20
  wait(10s)
  expect tab.is_visible("14 nights after you left") and tab.texts(css("dd"))[0] == "5 of 5"
}

test "the cutaway leads back to the last day, to a new season or on to the next dungeon" {
  tab = finished([])
  tab.click("Back to the last day")
  expect tab.is_visible("Day 10 of 10")
  end_day(tab)
  tab.click("On to The Old Gaol")
  expect tab.is_visible("Day 1 of 12")
  tab.click("The Root Cellar")
  tab.type("Time", "24")
  tab.click("Play again")
  tab.click("Cancel")
  expect tab.is_visible("14 nights after you left")
  tab.click("Play again")
  tab.click("Yes, start over")
  expect tab.is_visible("Day 1 of 10") and has_chores(tab, 3)
}

test "the gaol can be won on the page, with a cut above the top of its plan" {
  set_time_limit(120s)
  tab = open_tab("/")
  tab.click("The Old Gaol")
  moves = perfect_moves(1)
  expect moves.has(:cut(Cell(8, -1)))
  play_all(tab, moves)
  expect tab.is_visible("Nobody went without")
  cuts = moves.count(move => move is :cut(_))
  expect tab.texts(css("dd"))[..3] == ["10 of 10", "3 of 3", "{cuts}"]
}

test "the last dungeon can be won on the page" {
  set_time_limit(120s)
  tab = open_tab("/")
  tab.click("The Dragon's Keep")
  play_all(tab, perfect_moves(2))
  expect tab.is_visible("Nobody went without")
    and tab.texts(css("dd"))[..2] == ["12 of 12", "1 of 1"]
  expect tab.texts(css(".onward button")) == ["Play again", "Back to the last day"]
}

test "tying both tips on days 1 and 4 earns one star" {
  set_time_limit(120s)
  tab = tied_on([1, 4])
  expect tab.is_visible("More jungle than dungeon") and tab.count(css(".rating .earned")) == 1
  expect tab.texts(css("dd"))[..2] == ["3 of 5", "1 of 2"]
  expect tab.is_visible("A beanstalk of 47 pieces")
}

test "the key to an untended Old Gaol begins with both of its beans" {
  tab = open_blank_tab()
  visit_untended(tab, "The Old Gaol", 12)
  end_day(tab)
  expect tab.is_visible("A beanstalk of 192 pieces")
  expect tab.texts(css("aside li span"))[0] == "The beans that began it"
}
