import test_tabs { css, open_tab, wait }
import ./player { place, ship, the_four }

with test_tabs

test "the page opens on a cat whose ears and tail are gilded" {
  tab = open_tab("/")
  expect tab.title() == "Pack the China Cat"
  expect tab.count(css("#board .gilding.ear")) == 2
  expect tab.count(css("#board .gilding.tail")) == 1
}

test "a newcomer is told what to do, until they've placed a wedge" {
  tab = open_tab("/")
  expect tab.is_visible("Drag wedges against her until she can't move.")
  tab.click("Add a wedge")
  expect not tab.is_visible("Drag wedges against her until she can't move.")
}

test "the keys do nothing behind the help" {
  tab = open_tab("/")
  tab.click("How to play")
  expect tab.is_visible("How to pack a cat")
  expect tab.has_text(css(".help"), "her weak way") and tab.has_text(css(".help"), "Do it")
  tab.press("n")
  tab.click("Back to the bench")
  tab.press("n")
  expect player.tally(tab) == "1 + 5"
}

test "the bulb and the help give a hint's price, and the help says when it's paid" {
  tab = open_tab("/")
  expect tab.attribute("Show a hint for $1", "data-tip") == "Show a hint for $1"
  tab.click("How to play")
  expect tab.has_text(css(".help"), "Ask the bulb for a hint, for $1.")
  expect tab.has_text(css(".help"), "Wedges and hints are paid for when she ships.")
}

test "the help lists every tool that has a key, however narrow the window is" {
  tab = open_tab("/")
  tab.click("How to play")
  for width in [320, 640, 900, 1280] {
    tab.resize(width, 400)
    expect tab.texts(css("kbd")).has("Backspace")
    for tool in tools.Tool.all {
      expect tab.has_text(css(".help"), tool.label) == (tool.keys != "")
    }
  }
}

test "it fits a phone, where shipping brings the box back into view" {
  tab = open_tab("/")
  tab.resize(360, 640)
  place(tab, the_four)
  ship(tab)
  expect not tab.overflows_horizontally(css("html"))
  expect tab.bounding_box(css(".label")).y >= 0.0
}

test "on a phone that's held sideways, the box and the tray fit the screen" {
  tab = open_tab("/")
  tab.resize(640, 360)
  expect tab.bounding_box(player.board).height <= 360.0
  place(tab, the_four)
  ship(tab)
  expect tab.bounding_box(css(".label")).y >= 0.0 and not tab.overflows_horizontally(css(".label"))
}

// A finger on the board drags wedges, so the page can be scrolled only from outside it.
test "on any screen, the whole board fits, with room left for a finger to scroll by" {
  set_time_limit(120s)
  tab = open_tab("/")
  for width in [320, 412, 568, 667, 844, 932, 1280] {
    for height in [280, 375, 430, 640, 900] {
      tab.resize(width, height)
      board = tab.bounding_box(player.board)
      (beside, below) = ((F64(width) - board.width) / 2.0, F64(height) - board.height)
      expect min(beside, below) >= 0.0 and max(beside, below) >= 44.0
      expect board.width > 0.4 * F64(min(width, height))
    }
  }
}

test "the sound stays off after a reload" {
  tab = open_tab("/")
  tab.click("Turn the sound off")
  tab.reload()
  expect tab.is_visible("Turn the sound on")
}

test "after any amount of fiddling, the wedges still add up" {
  set_time_limit(120s)
  tab = open_tab("/")
  tab.set_frame_rate(2)
  tab.run_random_steps(60)
  tab.press("escape")
  expect tab.texts(css(".tally")).filter_map(text => text.to_int()).sum() == 6
  expect tab.count(css(".wedge")) == 6
}

test "README.md's first cat ships as it says" {
  set_time_limit(120s)
  tab = open_tab("/")
  tab.press("h")
  expect tab.is_visible("Add a wedge at the right, tilted 5° clockwise. She'd be loose for now.")
  for key in ["d", "h", "d", "h", "d", "h", "d"] { tab.press(key) }

  expect tab.is_visible("She's held.") and player.shown_grip(tab) == 19
  ship(tab)
  expect tab.has_text(css(".advice"), "You made $8.") and tab.count(css(".label .earned")) == 3
  expect player.charges(tab) == "$20 −$12 −$4 $4 $8"
}
