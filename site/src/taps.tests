// A first tap never makes a move. These use a finger, and test/stylus.py has a stylus. The first
// dungeon has a thick stem at (11, 10), and a torch at (16, 9).
import test_tabs { BrowserTab, css, wait }
import ./playing {
  cursor, has_chores, has_torch, phone, pieces, said, save_seasons, saved_text, slide, spot, tablet,
  tap, touch, touch_screen, visit_untended,
}
import ./rules/cell { Cell }

with test_tabs

test "a tap that slips off the top of a torch's flame only lifts it" {
  tab = touch_screen(phone)
  tab.visit("/")
  slide(tab, spot(16, 9, down: -16.0), 0.0, -6.0)
  expect has_torch(tab, 16, 9) and has_chores(tab, 3) and tab.count(css(".lifted")) == 1
}

test "a swipe that scrolls the picture doesn't count as a first tap" {
  tab = touch_screen(phone)
  tab.visit("/")
  slide(tab, spot(11, 10, across: 16.0), -50.0, 0.0)
  tap(tab, 11, 10)
  expect pieces(tab) == 15 and has_chores(tab, 3)
}

// Things that can leave the hand over a stem, without your having tapped to see this move.
type Prelude =
  | nothing
  | swipe_from_it
  | slide_onto_it
  | interrupted_touch
  | other_finger_on_it
  | tap_with_other_tool
  | move_with_other_tool
  | tap_to_skip_evening
  | tap_before_other_tab_moves

fn begin_with(tab: BrowserTab, prelude: Prelude) {
  match prelude {
    :nothing => {}
    :swipe_from_it => slide(tab, spot(11, 10, across: 16.0), -50.0, 0.0)
    :slide_onto_it => slide(tab, spot(11, 8), 0.0, 80.0)
    :interrupted_touch => {
      touch(tab, spot(11, 10))
      tab.cancel_touch()
    }
    :other_finger_on_it => touch(tab, spot(11, 10, across: -10.0), finger: 2)
    :tap_with_other_tool | :move_with_other_tool => {
      tab.tap("Tie")
      tap(tab, 11, 10)
      if prelude == :move_with_other_tool { tap(tab, 11, 10) }
      tab.tap("Cut")
    }
    :tap_to_skip_evening => {
      tab.tap("End the day")
      slide(tab, spot(11, 10, down: -20.0), 0.0, 30.0)
    }
    :tap_before_other_tab_moves => {
      tap(tab, 11, 10)
      save_seasons(tab, [("The Root Cellar", 2)])
    }
  }

  wait(100ms)
}

test "whatever came before, a first tap only shows, and the second does what it showed" {
  set_time_limit(120s)
  tab = touch_screen(each(phone, tablet))
  tab.visit("/")
  for prelude in Prelude.all {
    visit_untended(tab, "The Root Cellar", 1)
    begin_with(tab, prelude)
    before = saved_text(tab)
    expect (prelude, said(tab).contains("Tap again")) == (prelude, false)
    tap(tab, 11, 10)
    if prelude == :other_finger_on_it { tab.finger_up(finger: 2) }
    expect (prelude, saved_text(tab)) == (prelude, before)
    expect said(tab).contains("Saw off") and said(tab).contains("Tap again")
    tap(tab, 11, 10)
    expect (prelude, pieces(tab)) == (prelude, 1)
  }
}

test "a tap that slips out of any side or corner of a cell counts where it landed" {
  set_time_limit(120s)
  tab = touch_screen(each(phone, tablet))
  tab.visit("/")
  for way in Cell(0, 0).neighbors() {
    (across, down) = (F64(way.x), F64(way.y))

    // Each pair of taps lifts the torch and puts it back, or shows a cut and makes it.
    for (x, y) in [(16, 9), (11, 10)] {
      (before, near_edge) = (saved_text(tab), spot(x, y, across * 17.0, down * 17.0))
      slide(tab, near_edge, across * 12.0, down * 12.0)
      expect saved_text(tab) == before and cursor(tab) == Cell(x, y)
      slide(tab, near_edge, across * 12.0, down * 12.0)
      expect has_torch(tab, 16, 9) and tab.count(css(".lifted")) == 0
    }

    expect pieces(tab) == 1
    tab.tap("Undo")
  }
}

test "a swipe leaves the aim and the torch as they were" {
  tab = touch_screen(phone)
  tab.visit("/")
  tap(tab, 11, 10)
  slide(tab, spot(16, 9), -80.0, 0.0)
  expect cursor(tab) == Cell(11, 10) and tab.count(css(".lifted")) == 0
  tap(tab, 16, 9)
  tap(tab, 15, 8)
  slide(tab, spot(13, 8), 80.0, 0.0)
  tap(tab, 15, 8)
  expect has_torch(tab, 15, 8) and has_chores(tab, 2)
}

test "a finger drags a torch on a wide screen, even to the next cell" {
  tab = touch_screen(tablet)
  tab.visit("/")
  slide(tab, spot(16, 9), 0.0, -40.0)
  expect has_torch(tab, 16, 8) and has_chores(tab, 2)
  slide(tab, spot(16, 8), -160.0, -40.0)
  expect has_torch(tab, 12, 7) and has_chores(tab, 1)
}

test "one finger's lifting doesn't hang the torch that another is on" {
  tab = touch_screen(tablet)
  tab.visit("/")
  touch(tab, spot(14, 8), finger: 2)
  touch(tab, spot(16, 9))
  tab.finger_up(finger: 2)
  tab.finger_up()
  expect has_torch(tab, 16, 9) and has_chores(tab, 3)
}
