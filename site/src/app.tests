import test_tabs { css, open_tab }

with test_tabs

test "the first dungeon is drawn with its doors, torches and cracks" {
  tab = open_tab("/")
  expect tab.count(css(".door")) == 2 and tab.count(css(".crack")) == 2
  expect tab.count(css(".sconce[transform='translate(660 380)'] .flame")) == 1
}

test "the beanstalk is drawn with its tips, its sleeping buds and its thick stems" {
  tab = open_tab("/")
  expect tab.count(css(".piece")) == 15 and tab.count(css(".piece.thick")) == 8
  expect tab.count(css(".tip")) == 2 and tab.count(css("[data-cell='7 11'] .tip")) == 1

  // The main tip is the 13th piece, so the buds on the 4th, 6th, 8th, 10th and 12th are asleep.
  expect tab.count(css(".bud")) == 5
}
