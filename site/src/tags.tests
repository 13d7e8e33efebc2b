// With Tie in hand, a knot's number means that knot, though its tag reaches into the cells beside
// it.
import test_tabs { BoundingBox, BrowserTab, css, open_blank_tab, open_tab }
import ./playing {
  click, count_at, cursor, has_chores, has_twine, look_at, phone, point, said, tap, touch_screen,
  use_at, visit_season,
}
import ./rules/cell { Cell }
import ./rules/game { Move }

with test_tabs

fn tap_number_twice(tab: BrowserTab, across: F64) {
  (stage, number) = (tab.bounding_box(css(".stage")), tab.bounding_box(css(".knot text")))
  for _ in 0..2 {
    tab.finger_down(
      css(".frame"),
      number.x + number.width / 2.0 + across - stage.x,
      number.y + number.height / 2.0 - stage.y,
    )
    tab.finger_up()
  }
}

test "two taps on the right of a knot's number untie it, and the next stem can still be tied" {
  tab = touch_screen(phone)
  tab.visit("/")
  tab.tap("Tie")
  for _ in 0..2 { tap(tab, 11, 10) }
  tap_number_twice(tab, 3.0)
  expect tab.count(css(".knot")) == 0 and has_chores(tab, 2) and has_twine(tab, 2)
  tab.tap("Undo")
  for _ in 0..2 { tap(tab, 12, 10) }
  expect tab.count(css(".knot")) == 2 and count_at(tab, 12, 10, ".tied") == 1 and has_chores(tab, 1)
}

// By day 11 the Old Gaol has a stem in every cell around this one, and some in the sky.
const knot = Cell(9, 14)

// Tied on day 9 its tag is ragged, and on day 10 it's round today and ragged tomorrow.
fn visit_knot(tab: BrowserTab, tied_on: Int) {
  (before, after) =
    (List.filled(tied_on - 1, Move.end_day), List.filled(11 - tied_on, Move.end_day))
  visit_season(tab, "The Old Gaol", before + [Move.fraying_tie(knot)] + after)
  tab.click("Tie")
}

// Where the tag is in the frame, which stays true if the page scrolls.
fn tag_box(tab: BrowserTab) -> BoundingBox {
  (tag, frame) = (tab.bounding_box(css(".knot > :not(text)")), tab.bounding_box(css(".frame")))
  BoundingBox { ..tag, x: tag.x - frame.x, y: tag.y - frame.y }
}

// Points in that box, whose edges are at -1 and 1.
fn point_in(tab: BrowserTab, tag: BoundingBox, across: F64, down: F64) {
  tab.point_at(
    css(".frame"),
    tag.x + tag.width * (1.0 + across) / 2.0,
    tag.y + tag.height * (1.0 + down) / 2.0,
  )
}

test "all of a tag means its knot, at each size that it's drawn, and no cell's middle is lost" {
  set_time_limit(120s)
  (width, shows_sky) = each((897, true), (896, false), (896, true), (390, false))
  tab = open_blank_tab()
  tab.resize(width, 1000)
  for (tied_on, day) in [(9, 11), (10, 11), (10, 12)] {
    visit_knot(tab, tied_on)
    look_at(tab, day)
    if shows_sky { tab.click("Show the sky") }
    tag = tag_box(tab)
    for way in Cell(0, 0).neighbors() {
      reach = if way.x == 0 or way.y == 0 { 0.95 } else { 0.65 }
      point_in(tab, tag, F64(way.x) * reach, F64(way.y) * reach)
      expect cursor(tab) == knot and said(tab).contains("Untie this")
    }

    for beside in [knot.offset(1, 0), knot.offset(1, 1), knot.offset(0, 1)] {
      point(tab, beside.x, beside.y, across: 2.0)
      expect cursor(tab) == beside
    }
  }
}

test "a double click on a tag only unties, though the tag goes with the first click" {
  set_time_limit(120s)
  tab = open_blank_tab()
  for day in [11, 12] {
    visit_knot(tab, 10)
    look_at(tab, day)
    point_in(tab, tag_box(tab), 0.8, 0.0)
    tab.double_click(css(".frame"))
    expect has_twine(tab, 2) and has_chores(tab, 3)
  }
}

type Exception = shears | lifted_torch | frayed_by_then

test "a tag means nothing to the shears or a lifted torch, or on a morning that hasn't got it" {
  set_time_limit(120s)
  tab = open_blank_tab()
  for exception in Exception.all {
    visit_season(tab, "The Root Cellar", [:fraying_tie(Cell(11, 10))])
    tab.click("Tie")
    tag = tag_box(tab)
    match exception {
      :shears => tab.click("Cut")
      :lifted_torch => use_at(tab, 16, 9)
      :frayed_by_then => look_at(tab, 4)
    }

    point_in(tab, tag, 0.8, 0.0)
    expect cursor(tab) == Cell(12, 10)
  }
}

test "the tag of a tie that's only aimed at isn't a knot, until the tie is made" {
  tab = open_tab("/")
  tab.click("Tie")
  look_at(tab, 2)
  point(tab, 11, 10)
  expect tab.texts(css(".knot")) == ["2"]
  point(tab, 11, 10, across: 24.0, down: 11.0)
  expect cursor(tab) == Cell(12, 10)
  click(tab, 11, 10)
  point(tab, 3, 3)
  point(tab, 11, 10, across: 24.0, down: 11.0)
  expect cursor(tab) == Cell(11, 10) and said(tab).starts_with("Untie this")
}

test "a tag reaches farther once the window is made narrow, and no longer once it's wide again" {
  tab = open_blank_tab()
  visit_season(tab, "The Root Cellar", [:fraying_tie(Cell(11, 10))])
  tab.click("Tie")
  for (width, cell) in [(897, Cell(12, 10)), (896, Cell(11, 10)), (897, Cell(12, 10))] {
    tab.hover("Tie")  // The picture is about to move from under the pointer.
    tab.resize(width, 1000)
    point(tab, 11, 10, across: 31.0, down: 11.0)
    expect cursor(tab) == cell
  }
}
