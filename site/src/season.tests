import test_tabs { css, open_blank_tab, open_tab, wait }
import ./playing {
  count_at, end_day, has_torch, pieces, play_all, save_text, saved_text, visit_season,
  visit_with_old_ties,
}
import ./rules/cell { Cell }

with test_tabs

test "a season that was saved before Look ahead opens as it was left" {
  text = `{"title":"The Root Cellar","records":{"The Root Cellar":{"moves":[{"tie":{"x":7,"y":11}},{"untie":{"x":7,"y":11}},{"cut":{"x":7,"y":9}},{"move_torch":[{"x":16,"y":9},{"x":12,"y":7}]},"end_day"],"best_stars":2}}}`
  tab = open_blank_tab()
  save_text(tab, text)
  tab.visit("/")
  expect tab.is_visible("Day 2 of 10") and has_torch(tab, 12, 7) and count_at(tab, 7, 11, "") == 0
  expect pieces(tab) == 22 and tab.count(css(".earned")) == 2
}

test "ties that were saved before twine frayed still hold, to the end of their season" {
  tab = open_blank_tab()
  visit_with_old_ties(tab)
  expect tab.is_visible("Day 5 of 10") and pieces(tab) == 15
  for _ in 0..6 { end_day(tab) }
  expect tab.is_visible("A beanstalk of 15 pieces") and tab.count(css(".piece.tied")) == 2
  expect tab.texts(css("dd"))[..2] == ["5 of 5", "1 of 2"] and tab.count(css("nav .earned")) == 2
}

test "a tie that's made in an old season frays, even where an old one was" {
  tab = open_blank_tab()
  visit_with_old_ties(tab)
  play_all(tab, [:untie(Cell(7, 11)), :fraying_tie(Cell(7, 11)), :end_day, :end_day])
  tab.reload()
  expect count_at(tab, 7, 11, ".tied") == 1
  end_day(tab)
  expect count_at(tab, 7, 11, ".tied") == 0 and count_at(tab, 12, 11, ".tied") == 1
}

test "a save that's cut short gives a new game with no message, and that game is saved" {
  tab = open_tab("/")
  first_visit = tab.screen()
  visit_season(tab, "The Root Cellar", List.filled(3, Move.end_day), best_stars: 2)
  expect tab.is_visible("Day 4 of 10") and tab.count(css(".earned")) == 2
  text = saved_text(tab) else panic("nothing was saved")
  save_text(tab, text[..text.size - 10], is_heard: false)
  tab.reload()
  expect tab.is_visible("Day 1 of 10") and pieces(tab) == 15 and tab.count(css(".earned")) == 0
  expect tab.screen() == first_visit
  end_day(tab)
  tab.reload()
  expect tab.is_visible("Day 2 of 10")
}

type LevelIndex = Int where 0 <= it < 3
type Days = Int where 1 <= it <= 4
type Control = end_day | undo | start_over | open(LevelIndex)

// The dungeon that's open, and how many days have been ended in each.
data Progress { open: LevelIndex, days: [Days; 3] }

fn as_saved(progress: Progress) -> Saved {
  var seasons = Saved { title: levels[progress.open].title }
  for i, days in progress.days {
    seasons.records[levels[i].title] = Record { moves: List.filled(days, :end_day), best_stars: i }
  }

  seasons
}

test "a control changes just what it names, whatever another tab has saved meanwhile" (
  ours: Progress,
  theirs: Progress,
  is_heard: Bool,
  control: Control,
) {
  set_time_limit(120s)
  tab = open_blank_tab()
  save_text(tab, json.encode(as_saved(ours)))
  tab.visit("/")
  if control == :start_over { tab.click("Start over") }
  save_text(tab, json.encode(as_saved(theirs)), is_heard: is_heard)
  wait(1s)

  asked_about = levels[ours.open].title
  on_screen = levels[if is_heard { theirs.open } else { ours.open }].title
  var expected = as_saved(theirs)
  match control {
    :end_day => {
      tab.click("End the day")
      expected.records[on_screen].moves.push(:end_day)
    }
    :undo => {
      tab.click("Undo")
      _ = expected.records[on_screen].moves.pop()
    }
    :start_over => {
      tab.click("Yes, start over")
      expected.records[asked_about].moves.clear()
    }
    :open(index) => {
      tab.click(levels[index].title)
      expected.title = levels[index].title
    }
  }

  expect saved_text(tab) == json.encode(expected)
}
