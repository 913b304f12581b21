import test_tabs { css, open_tab, wait }
import ./player

with test_tabs

test "the page opens on a cat whose ears and tail are gilded" {
  tab = open_tab("/")
  expect tab.title() == "Pack the China Cat"
  expect tab.count(css("#board .gilding.ear")) == 2
  expect tab.count(css("#board .gilding.tail")) == 1
}

test "a newcomer is told what to do, until they've placed a wedge" {
  tab = open_tab("/")
  expect tab.is_visible("Drag wedges against her until she can't move.")
  tab.click("Add a wedge")
  expect not tab.is_visible("Drag wedges against her until she can't move.")
}

test "the keys do nothing behind the help" {
  tab = open_tab("/")
  tab.click("How to play")
  expect tab.is_visible("How to pack a cat")
  tab.press("n")
  tab.click("Back to the bench")
  tab.press("n")
  expect player.tally(tab) == "1 + 5"
}

test "it fits a phone, where shipping brings the box back into view" {
  tab = open_tab("/")
  tab.resize(360, 640)
  player.pack_sitting_cat(tab)
  tab.click("Ship her")
  wait(1.3s)
  expect not tab.overflows_horizontally(css("html"))
  expect tab.bounding_box(css(".label")).y >= 0.0
}

test "the sound stays off after a reload" {
  tab = open_tab("/")
  tab.click("Turn the sound off")
  tab.reload()
  expect tab.is_visible("Turn the sound on")
}
