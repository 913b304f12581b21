import test_tabs { css, open_tab }

with test_tabs

test "the page opens on a cat whose ears and tail are gilded" {
  tab = open_tab("/")
  expect tab.title() == "Pack the China Cat"
  expect tab.count(css("#board .gilding.ear")) == 2
  expect tab.count(css("#board .gilding.tail")) == 1
}
