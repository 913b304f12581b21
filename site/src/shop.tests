import test_tabs { css, open_tab, wait }
import ./player { charges, click_at, earned, place, ship, tally, the_four }

with test_tabs

test "a loose cat isn't shipped, however many wedges she has" {
  tab = open_tab("/")
  places = [(-100.0, 215.0), (-30.0, 215.0), (40.0, 215.0), (-125.0, 0.0), (-160.0, 80.0)]
  place(tab, places[..each(0, 5)])
  tab.click("Ship her")
  expect tab.is_visible("She'd arrive in pieces! Block every escape first.")
  expect tab.count(css(".label")) == 0 and tab.stored(:local, "ledger") is none
}

test "the bill charges for each wedge, and adds the tip once the grip is firm" {
  tab = open_tab("/")
  expect charges(tab) == "$20 $0 $0 $0 —"
  click_at(tab, -100, 215)
  expect charges(tab) == "$20 −$3 $0 $0 —" and tab.is_visible("1 wedge at $3")
  expect tab.texts(css(".grip h3")) == ["Grip 0 15 earns a $4 tip"]
  place(tab, the_four)
  expect charges(tab) == "$20 −$12 $0 $4 $12"
  player.carry(tab, (-100, 250), (-290, -250))
  expect charges(tab) == "$20 −$9 $0 $0 —"
}

test "the slip shows which stars she'd earn, and a narrow hold gets no tip" {
  tab = open_tab("/")
  expect tab.count(css(".met")) == 0
  place(tab, the_four)
  expect tab.texts(css(".met .aim")) == ["Held still", "Four wedges", "Firm grip"]

  // Sampling 600,000 motions against these contacts gives grips of 15.7 and 5.6.
  expect tab.texts(css(".grip h3")) == ["Grip 15 15 earns a $4 tip"]
  player.drag(tab, (-100, 250), (-50, 250))
  expect tab.texts(css(".grip h3")) == ["Grip 5 15 earns a $4 tip"]
  expect tab.attribute(css(".filled"), "style") == "width: 10%;"
  expect tab.attribute(css(".goal"), "style") == "left: 30%;"
  expect tab.texts(css(".met .aim")) == ["Held still", "Four wedges"]
  expect charges(tab) == "$20 −$12 $0 $0 $8"
  ship(tab)
  expect tab.texts(css(".advice"))
    == ["You made $8. A grip of 15 would earn a tip and another star."]
  expect earned(tab) == "Earned $8"
}

test "a held cat is shipped, and the next comes in a new pose with fresh wedges" {
  tab = open_tab("/")
  first_outline = tab.attribute(css("#cat .rim"), "d")
  place(tab, the_four)
  ship(tab)
  expect tab.is_visible("Duchess is off to Portland!") and tab.is_disabled("Shipped")
  expect tab.is_visible("You made $12. She won't feel a thing.")
  expect tab.count(css(".label .earned")) == 3
  tab.press("enter")
  tab.press("enter")
  wait(500ms)
  expect tab.is_visible("Order 2, to Santa Fe") and tally(tab) == "0 + 6"
  expect tab.attribute(css("#cat .rim"), "d") != first_outline
  tab.reload()
  expect tab.is_visible("Order 2, to Santa Fe")
}

test "shipping in the middle of a drag records the box that's sealed, and not the one that showed" {
  tab = open_tab("/")
  place(tab, the_four)
  click_at(tab, -168, 130)
  player.carry(tab, (-200, 128), (-290, -250))
  expect tally(tab) == "4 + 2"
  tab.press_in("Ship her", "enter")
  tab.pointer_up()
  expect tally(tab) == "5 + 1" and earned(tab) == "Earned $9"
}

test "a cat can be repacked with her wedges as they were, even if nothing can be saved" {
  tab = open_tab("/")
  tab.set_storage_full(true)
  place(tab, the_four)
  click_at(tab, -168, 130)
  ship(tab)
  expect tab.is_visible("You made $9. Four wedges would be enough, and would earn another star.")
  expect tab.count(css(".label .earned")) == 2
  tab.press_in("Repack her", "enter")
  expect tally(tab) == "5 + 1" and tab.is_enabled("Ship her")
}

test "a record that can't be read starts from the first order" {
  tab = open_tab("/")
  tab.store(:local, "ledger", "smashed")
  tab.reload()
  expect tab.is_visible("Order 1, to Portland")
}
