import test_tabs { BrowserTab, css, open_tab, wait }
import ./foam { Stance }
import ./player {
  carry, drawn, place, ship, shown_grip, shows_weak_way, the_four_by_her_head, the_weak_four,
}
import ./vector { Vector }

with test_tabs

const twist = "Her weak way is to twist counterclockwise around the purple cross."

test "a weak hold shows the twist that's resisted least, and she keeps still" {
  set_time_limit(120s)
  tab = open_tab("/")
  place(tab, the_weak_four)
  expect tab.texts(css(".verdict > *")) == ["She's held.", twist] and shown_grip(tab) == 5
  pivot = drawn(tab, ".weak-pivot").tip
  expect pivot.distance_to(Vector { x: -43.0, y: 62.0 }) < 1.0
  expect shows_weak_way(tab) and tab.count(css(".arrow, .pivot")) == 0
  for i in 1..=tab.count(css(".weak-arrow")) {
    arrow = drawn(tab, ".weak-arrow:nth-child({i})")
    expect vector.wrapped(arrow.angle - (arrow.tip - pivot).degrees()).is_near(-90.0, 8.0)
  }

  tab.set_frame_rate(10)
  always(() => drawn(tab, "#cat") == Stance { tip: Vector {}, angle: 0.0 }, () => wait(3s))
}

test "the weak way follows a drag and Undo, and is hidden while the box is sealed" {
  set_time_limit(120s)
  tab = open_tab("/")
  place(tab, the_weak_four)
  carry(tab, (-51, 250), (-99, 250))
  expect drawn(tab, "#wedge-0").tip == Vector { x: -99.0, y: 210.0 }
  expect shown_grip(tab) == 15 and not shows_weak_way(tab)
  expect tab.is_visible("Every slide and twist is blocked.")
  tab.pointer_up()
  tab.click("Undo")
  expect shows_weak_way(tab)
  ship(tab)
  expect tab.has_text(css(".advice"), "You made $8.") and tab.count(css(".label .earned")) == 2
  expect not shows_weak_way(tab) and tab.is_disabled("Show a hint for $1")
  tab.press_in("Repack her", "enter")
  expect shows_weak_way(tab) and tab.is_visible(twist)
}

test "a weak way that's a slide has no cross, and a loose cat has no weak way" {
  tab = open_tab("/")
  place(tab, the_four_by_her_head)
  expect shown_grip(tab) == 5 and tab.is_visible("Her weak way is to slide right.")
  expect shows_weak_way(tab) and drawn(tab, ".weak-arrow:first-child").angle.abs() < 22.5
  tab.click("Undo")
  expect tab.is_visible("She's loose!") and not shows_weak_way(tab)
}

test "on any screen, naming the weak way moves nothing that's below the verdict" {
  tab = open_tab("/")
  place(tab, the_weak_four)
  for width in [320, 360, 390, 1280] {
    tab.resize(width, 720)
    height = tab.bounding_box(css(".verdict")).height
    tab.press("ctrl+z")
    expect tab.bounding_box(css(".verdict")).height == height
    tab.press("ctrl+shift+z")
  }
}

test "a box shows just one kind of arrow, and a hint takes away only those that are in its way" {
  set_time_limit(120s)
  tab = open_tab("/")
  expect arrow_counts(tab) == (12, 0)
  place(tab, the_weak_four)
  expect arrow_counts(tab) == (0, 13)
  tab.press("h")
  expect tab.is_visible("Do it") and arrow_counts(tab) == (0, 13)

  fresh = open_tab("/", browser: "fresh")
  place(fresh, the_four_by_her_head)
  expect arrow_counts(fresh) == (0, 12)
  fresh.press("h")
  expect arrow_counts(fresh) == (0, 9)
}

// An escape's, and then the weak way's.
fn arrow_counts(tab: BrowserTab) -> (Int, Int) {
  (tab.count(css(".arrow")), tab.count(css(".weak-arrow")))
}
