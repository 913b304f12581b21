import random
import test_tabs { css, open_tab, wait }
import ./player { choose, click_at, earned, open_at_order, place, tally, the_four }

with test_tabs

test "shipping fills in the shelf, in another tab too, and a worse try takes nothing away" {
  other = open_tab("/")
  tab = open_tab("/")
  expect tab.is_disabled("Order 2, Biscuit, 0 stars")
  place(tab, the_four)
  place(other, the_four)
  click_at(other, -168, 130)
  tab.click("Ship her")
  other.click("Ship her")
  for each_tab in [tab, other] {
    expect earned(each_tab) == "Earned $12"
    expect each_tab.count(css(".niche .earned")) == 3
    expect each_tab.is_enabled("Order 2, Biscuit, 0 stars")
    expect each_tab.is_disabled("Order 3, Noodle, 0 stars")
  }
}

test "choosing the cat that's on the bench leaves her wedges alone" {
  tab = open_tab("/")
  click_at(tab, 40, 215)
  expect tab.is_enabled("Order 1, Duchess, 0 stars")
  choose(tab, 1)
  expect tally(tab) == "1 + 5"
}

test "a slip on the shelf can be taken back before the box has gone" {
  tab = open_at_order(2)
  tab.press("n")
  tab.click("Order 1, Duchess, 2 stars")
  wait(300ms)
  expect tab.is_enabled("Order 2, Biscuit, 0 stars")
  choose(tab, 2)
  expect tab.is_visible("Order 2, to Santa Fe") and tally(tab) == "1 + 5"
}

test "however fast cats are chosen, the last one ends up on the bench" {
  set_time_limit(120s)
  tab = open_at_order(3)
  tab.set_frame_rate(4)
  var rng = random.new(1), chosen = 3
  for _ in 0..10 {
    for _ in 0..3 {
      chosen = rng.between(1, 3)
      tab.click(css(".niche:nth-child({chosen})"))
      wait(150ms * rng.below(4))
    }

    wait(500ms)
    expect tab.has_text(css(".order"), "Order {chosen},")
      and tab.count(css(".stage:not(.leaving)")) == 1
  }
}

test "after six orders come the antiques, and the earlier cats can still be reached" {
  tab = open_at_order(7)
  expect tab.count(css("#cat .crack")) == 3 and tab.is_disabled("Later orders")
  expect earned(tab) == "Earned $48"
  tab.click("Earlier orders")
  expect tab.is_enabled("Order 5, Hex, 2 stars")
  choose(tab, 5)
  expect tab.is_visible("Order 5, to Salem") and tally(tab) == "0 + 4"
  expect tab.count(css("#cat .crack")) == 0
}

test "repacking an earlier cat raises her own stars, and no other order's" {
  set_time_limit(120s)
  tab = open_at_order(4)
  expect tab.is_enabled("Order 2, Biscuit, 2 stars")
  choose(tab, 2)
  for slot in 0..4 { _ = player.drag_onto_hint(tab, slot) }

  tab.click("Ship her")
  tab.reload()
  for niche in ["1, Duchess, 2", "2, Biscuit, 3", "3, Noodle, 2", "4, Lucky, 0"] {
    expect tab.is_enabled("Order {niche} stars")
  }

  expect earned(tab) == "Earned $24"
}
