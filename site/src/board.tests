import test_tabs { BoundingBox, css, open_blank_tab }

with test_tabs

test "arrows show at each edge that has more of the picture beyond it" {
  tab = open_blank_tab()
  tab.resize(390, 800)
  tab.visit("/")
  for (distance, left, right) in [(0.0, true, true), (-900.0, false, true), (900.0, true, false)] {
    tab.scroll_by(css(".stage"), distance, 0.0)
    (stage, picture) = (tab.bounding_box(css(".stage")), tab.bounding_box(css("#board")))
    unclipped = BoundingBox { ..picture, x: picture.x + 27.0, width: picture.width - 54.0 }
    arrows = tab.bounding_boxes(css(".more"))
    expect arrows.map(arrow => arrow.overlaps(stage) and arrow.overlaps(unclipped)) == [left, right]
  }

  tab.resize(1366, 800)
  expect not tab.is_visible(css(".more"))
}
