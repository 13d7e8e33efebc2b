import test_tabs { css, open_tab }

with test_tabs

test "the first dungeon is drawn with its doors, torches and cracks" {
  tab = open_tab("/")
  expect tab.count(css(".door")) == 2 and tab.count(css(".crack")) == 2
  expect tab.count(css(".sconce[transform='translate(660 380)'] .flame")) == 1
}
