import test_tabs { css, open_tab, wait }
import ./player { choose, place, tally, the_four }

type Ear { heard: List<Sound> = [] }

Ear is Speaker {
  fn ring(edit self, sound: Sound) { @heard.push(sound) }
}

with test_tabs, Speaker = Ear {}

test "each wedge thuds, a hold chimes and shipping has a fanfare, unless the sound is off" {
  tab = open_tab("/")
  place(tab, the_four)
  tab.click("Ship her")
  expect Speaker.heard == [:thud, :thud, :thud, :thud, :held, :shipped]
  tab.click("Turn the sound off")
  tab.press_in("Repack her", "enter")
  tab.click("Add a wedge")
  expect Speaker.heard.size == 6
}

test "a packed box opens in silence, and the next move is heard" {
  tab = open_tab("/")
  place(tab, the_four)
  Speaker.heard = []
  tab.reload()
  expect tally(tab) == "4 + 2" and Speaker.heard == []
  tab.click("Ship her")
  expect tab.is_enabled("Order 2, Biscuit, 0 stars") and tab.is_enabled("Order 1, Duchess, 3 stars")
  for number in [2, 1] { choose(tab, number) }

  expect tally(tab) == "4 + 2" and Speaker.heard == [:shipped]
  tab.click("Put every wedge back")
  tab.click("Undo")
  expect Speaker.heard == [:shipped, :thud, :held]
}

test "a wedge that's carried over her ear startles her and clinks once, until it's let go" {
  tab = open_tab("/")
  player.carry(tab, (-160, 405), (-110, -190))
  tab.point_at(player.board, -105, -200)
  expect tab.count(css("#cat .face.startled")) == 1 and Speaker.heard == [:clink]
  tab.pointer_up()
  expect tab.count(css("#cat .face.watchful")) == 1 and Speaker.heard == [:clink]
}
