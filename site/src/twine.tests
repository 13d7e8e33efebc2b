// Knots and their nights, on the page.
import test_tabs { BrowserTab, css, open_blank_tab, open_tab }
import ./playing {
  aim_at, card, count_at, end_day, has_chores, has_twine, look_at, news, phone, pieces, placed_at,
  play_all, said, tally_line, touch_screen, use_at, visit_season, visit_with_old_ties,
}
import ./rules/cell { Cell }
import ./rules/game { Move }

with test_tabs

const left_tip = Cell(7, 11)
const right_tip = Cell(12, 11)

// What each knot's tag says. The twine has to be drawn to match, and frayed just if it says 1.
fn knots(tab: BrowserTab) -> List<Text> {
  tags = tab.texts(css(".knot"))
  frayed = tags.count(tag => tag == "1")
  expect tab.count(css(".twine")) == tags.size
  expect tab.count(css(".twine.frayed")) == frayed and tab.count(css(".knot.frayed")) == frayed
  tags
}

fn knot_at(tab: BrowserTab, x: Int, y: Int) -> Text {
  expect count_at(tab, x, y, ".tied") == 1
  tab.texts(css(".knot[transform^='{placed_at(x, y)}']"))[0]
}

fn both_tied() -> BrowserTab {
  tab = open_tab("/")
  play_all(tab, [:fraying_tie(left_tip), :fraying_tie(right_tip)])
  tab
}

test "two knots count down, fray on the fourth morning, and come back with Undo" {
  tab = open_tab("/")
  tab.click("Tie")
  aim_at(tab, 7, 11)
  expect said(tab).contains("It will hold until the morning of day 4.") and knots(tab).is_empty()
  tab.press("enter")
  use_at(tab, 12, 11)
  for nights in ["3", "2", "1"] {
    expect knots(tab) == [nights, nights] and not news(tab).contains("frayed")
    end_day(tab)
  }

  expect tab.is_visible("Day 4 of 10") and pieces(tab) == 15 and knots(tab).is_empty()
  expect has_chores(tab, 3) and has_twine(tab, 2)
  expect news(tab) == "Mungo the troll had dinner. 2 ties frayed."
  expect card(tab, "troll")[1] == "1 stem in the way"
  tab.click("Undo")
  expect tab.is_visible("Day 3 of 10") and knots(tab) == ["1", "1"]
}

test "tying both tips once earns no stars" {
  set_time_limit(120s)
  tab = both_tied()
  for _ in 0..4 { end_day(tab) }
  expect tab.is_visible("Day 5 of 10") and pieces(tab) == 20
  for _ in 0..6 { end_day(tab) }
  expect tab.is_visible("A beanstalk of 78 pieces") and tab.count(css(".rating .earned")) == 0
  expect tab.texts(css("dd"))[..2] == ["2 of 5", "1 of 2"]
}

test "Look ahead shows that morning's knots, and one that's gone by then can be untied" {
  tab = both_tied()
  look_at(tab, 3)
  expect knots(tab) == ["1", "1"]
  look_at(tab, 4)
  expect knots(tab).is_empty() and not news(tab).contains("frayed")
  look_at(tab, 6)
  expect pieces(tab) == 27 and card(tab, "troll")[0] == "To the larder, day 6 or never"
  expect tally_line(tab) == "1 missed by the end of day 6" and has_twine(tab, 0)
  use_at(tab, 12, 11)
  expect has_twine(tab, 1) and has_chores(tab, 1)
  look_at(tab, 1)
  expect knots(tab) == ["3"] and knot_at(tab, 7, 11) == "3"
}

test "a knot that's tied again has three fresh nights, after a reload too" {
  set_time_limit(120s)
  tab = both_tied()
  play_all(tab, [:end_day, :end_day, :untie(left_tip), :fraying_tie(left_tip)])
  expect has_chores(tab, 2) and knot_at(tab, 7, 11) == "3" and knot_at(tab, 12, 11) == "1"
  end_day(tab)
  for _ in 0..2 {
    expect news(tab).ends_with(" 1 tie frayed.") and knots(tab) == ["2"]
    expect tab.is_visible("Day 4 of 10") and knot_at(tab, 7, 11) == "2"
    tab.reload()
  }

  for _ in 0..2 { end_day(tab) }
  expect tab.is_visible("Day 6 of 10") and knots(tab).is_empty() and pieces(tab) == 19
}

test "a tie that's cut away leaves nothing behind to fray the next one there" {
  tab = open_tab("/")
  play_all(tab, [:fraying_tie(left_tip), :end_day, :cut(left_tip)])
  expect has_twine(tab, 2) and knots(tab).is_empty()
  play_all(tab, [:end_day, :fraying_tie(left_tip)])
  expect knot_at(tab, 7, 11) == "3"
  end_day(tab)
  expect tab.is_visible("Day 4 of 10") and knots(tab) == ["2"] and not news(tab).contains("fray")
}

test "coming back to one knot wins the Root Cellar" {
  set_time_limit(120s)
  tab = open_tab("/")
  play_all(tab, [:fraying_tie(left_tip), :move_torch(Cell(16, 9), Cell(12, 7))])
  tab.click("Tie")
  for morning in [7, 10] {
    for _ in 0..3 { end_day(tab) }
    aim_at(tab, 7, 11)
    expect said(tab).contains("It will hold until the morning of day {morning}.")
    tab.press("enter")
  }

  end_day(tab)
  aim_at(tab, 8, 10)
  expect tab.is_visible("Day 8 of 10")
    and said(tab).contains("It will hold for the rest of the season.")
  for _ in 0..3 { end_day(tab) }
  expect tab.is_visible("A beanstalk of 53 pieces") and tab.count(css(".rating .earned")) == 3
}

test "an aimed tie shows on a later morning with the nights that it would have left" {
  tab = open_tab("/")
  tab.click("Tie")
  look_at(tab, 2)
  aim_at(tab, 7, 11)
  expect knots(tab) == ["2"] and has_twine(tab, 2)
}

test "a knot from before twine frayed shows that it lasts, today and ahead" {
  tab = open_blank_tab()
  visit_with_old_ties(tab)
  expect knots(tab) == ["∞", "∞"] and news(tab) == "Wizard Fennel reached the library."
  look_at(tab, 10)
  expect knots(tab) == ["∞", "∞"] and pieces(tab) == 15
}

test "the cutaway counts a knot's nights on the season's days, but not once it's over" {
  tab = open_blank_tab()
  visit_season(
    tab,
    "The Root Cellar",
    List.filled(8, Move.end_day) + [Move.fraying_tie(left_tip), :end_day, :end_day],
  )
  expect count_at(tab, 7, 11, ".tied") == 1 and tab.count(css(".knot")) == 0
  tab.type("Time", "9")
  expect tab.is_visible("Day 10") and knots(tab) == ["2"]
}

test "a knot's number is big enough to read on a phone, even with the sky showing" {
  tab = touch_screen(phone)
  visit_season(tab, "The Old Gaol", List.filled(11, Move.end_day) + [Move.fraying_tie(Cell(9, 14))])
  expect tab.bounding_box(css(".knot text")).height >= 14.0
  tab.tap("Show the sky")
  expect tab.bounding_box(css(".knot text")).height >= 14.0
}

test "a tie's advice stays clear of the picture and the controls, even if it lets two through" {
  set_time_limit(120s)
  (width, height) = each((360, 740), (390, 800), (900, 700), (1366, 800))
  gaol: List<Move> = [
    :cut(Cell(7, 13)), :end_day, :end_day, :cut(Cell(9, 14)), :end_day, :end_day,
    :cut(Cell(17, 14)),
  ]
  tab = touch_screen((width, height))
  for (title, moves, x, y, ending) in [
    ("The Root Cellar", List<Move>(), 7, 11, "day 4. Mungo the troll will get through."),
    ("The Old Gaol", gaol, 6, 15, "will get through. Morel the pedlar will get through."),
  ] {
    visit_season(tab, title, moves)
    tab.tap("Tie")
    aim_at(tab, x, y)
    expect said(tab).contains("{ending} Tap again to do it.")
    words = tab.bounding_box(css(".advice"))
    expect not tab.bounding_boxes(css(".stage, .toolbar, .look-ahead"))
      .any(box => box.overlaps(words))
  }
}
