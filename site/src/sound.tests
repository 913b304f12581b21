import test_tabs { open_tab }
import ./player { pack_sitting_cat }

type Ear { heard: List<Sound> = [] }

Ear is Speaker {
  fn ring(edit self, sound: Sound) { @heard.push(sound) }
}

with test_tabs, Speaker = Ear {}

test "each wedge thuds, a hold chimes and shipping has a fanfare, unless the sound is off" {
  tab = open_tab("/")
  pack_sitting_cat(tab)
  tab.click("Ship her")
  expect Speaker.heard == [:thud, :thud, :thud, :thud, :held, :shipped]
  tab.click("Turn the sound off")
  tab.press_in("Repack her", "enter")
  tab.click("Add a wedge")
  expect Speaker.heard.size == 6
}
