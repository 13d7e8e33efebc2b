// With Tie in hand, a knot's number means that knot, though its tag reaches into the cells beside
// it.
import test_tabs { BrowserTab, css, open_blank_tab }
import ./playing { count_at, has_chores, has_twine, tap }

with test_tabs

fn tap_number_twice(tab: BrowserTab, across: F64) {
  (stage, number) = (tab.bounding_box(css(".stage")), tab.bounding_box(css(".knot text")))
  for _ in 0..2 {
    tab.finger_down(
      css(".workplace > .frame"),
      number.x + number.width / 2.0 + across - stage.x,
      number.y + number.height / 2.0 - stage.y,
    )
    tab.finger_up()
  }
}

test "two taps on the right of a knot's number untie it, and the next stem can still be tied" {
  tab = open_blank_tab()
  tab.add_touch_screen()
  tab.resize(390, 800)
  tab.visit("/")
  tab.tap("Tie")
  for _ in 0..2 { tap(tab, 11, 10) }
  tap_number_twice(tab, 3.0)
  expect tab.count(css(".knot")) == 0 and has_chores(tab, 2) and has_twine(tab, 2)
  tab.tap("Undo")
  for _ in 0..2 { tap(tab, 12, 10) }
  expect tab.count(css(".knot")) == 2 and count_at(tab, 12, 10, ".tied") == 1 and has_chores(tab, 1)
}
