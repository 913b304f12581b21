// Plays the page as a person would, and reads back what it draws.
import json
import test_tabs { BrowserTab, css, open_blank_tab, wait }
import ./foam { Stance }
import ./vector { Vector }

pub const board = css("#board")

pub fn carry(tab: BrowserTab, from: (F64, F64), to: (F64, F64)) {
  tab.point_at(board, from.0, from.1)
  tab.pointer_down()
  tab.point_at(board, to.0, to.1)
}

pub fn drag(tab: BrowserTab, from: (F64, F64), to: (F64, F64)) {
  carry(tab, from, to)
  tab.pointer_up()
}

pub fn click_at(tab: BrowserTab, x: F64, y: F64) { drag(tab, (x, y), (x, y)) }

// This waits until the order's box is on the bench.
pub fn choose(tab: BrowserTab, number: Int) {
  tab.click(css(".niche[aria-label^='Order {number},']"))
  wait(500ms)
}

// This waits until the label has been stuck on.
pub fn ship(tab: BrowserTab) {
  tab.click("Ship her")
  wait(1.3s)
}

pub fn take_next_cat(tab: BrowserTab) {
  tab.press_in("Next cat", "enter")
  wait(500ms)
}

pub fn earned(tab: BrowserTab) -> Text { tab.texts(css(".takings")).join("") }

// The amounts on the bill, from the fee down to what's kept.
pub fn charges(tab: BrowserTab) -> Text { tab.texts(css(".charge dd")).join(" ") }

// The numbers of wedges that the tray says are placed and left.
pub fn tally(tab: BrowserTab) -> Text { tab.texts(css(".tally")).join(" + ") }

// Where an element is drawn, from its transform of "translate(X Y) rotate(A)".
pub fn drawn(tab: BrowserTab, selector: Str) -> Stance {
  transform = tab.attribute(css(selector), "transform") else panic("it has no transform")
  bare = transform.replace("translate(", "").replace("rotate(", "").replace(")", "")
  [x, y, angle] =
    bare.words().list().filter_map(word => word.to_float()) else panic("it has another form")
  Stance { tip: Vector { x, y }, angle }
}

// A wedge snaps to a spot, so it may be a little way from where it was aimed.
pub fn is_wedge_at(tab: BrowserTab, slot: Int, x: F64, y: F64) -> Bool {
  drawn(tab, "#wedge-{slot}").tip.distance_to(Vector { x, y }) < 4.0
}

// Duchess's packings, as places to tap. This has two wedges under her, and one on each shoulder.
pub const the_four: List<(F64, F64)> = [(-100.0, 215.0), (40.0, 215.0), (-125.0, 0.0), (65.0, 0.0)]

// The same, but with the two that are under her too close together for a firm grip.
pub const the_weak_four: List<(F64, F64)> = [(-51.0, 215.0)] + the_four[1..]

// Two under her, one at her left side and one on her head, which only just stop her sliding right.
pub const the_four_by_her_head: List<(F64, F64)> = [
  (-93.0, 215.0), (57.0, 215.0), (-166.0, 112.0), (-22.0, -180.0),
]

pub fn place(tab: BrowserTab, taps: [(F64, F64)]) {
  for (x, y) in taps { click_at(tab, x, y) }
}

// The grip that's on the slip.
pub fn shown_grip(tab: BrowserTab) -> Int {
  tab.texts(css(".grip h3"))[0].words().list()[1].to_int() else panic("it has another form")
}

// The words and the marks always come and go together.
pub fn shows_weak_way(tab: BrowserTab) -> Bool {
  is_named = tab.has_text(css(".verdict"), "weak way")
  expect (tab.count(css(".weak-arrow")) > 0) == is_named
  expect (tab.count(css(".weak-pivot")) > 0) == tab.has_text(css(".verdict"), "purple cross")
  is_named
}

// Opens the page for someone who has shipped the earlier orders, each with four wedges and no tip.
pub fn open_at_order(number: Int) -> BrowserTab {
  bills = List.filled_by(number - 1, i => "[{i + 1}," + `{"wedges":4,"is_firm":false}]`)
  tab = open_blank_tab()
  tab.store(:local, "ledger", `{"best":[` + bills.join(",") + `]}`)
  tab.visit("/")
  tab
}

// Asks for the next hint and drags a wedge from the tray onto it. Returns where the hint was.
pub fn drag_onto_hint(tab: BrowserTab, slot: Int) -> Stance {
  tab.press("h")
  hint = drawn(tab, ".hint")
  (from, to) = (drawn(tab, "#wedge-{slot}").behind(36), hint.behind(36))
  drag(tab, (from.x, from.y), (to.x, to.y))
  hint
}

// The saved text of a box that has wedges on these spots, with these tilts.
pub fn box_of(places: [(Int, Int)]) -> Text {
  slots = places.map(((spot, tilt)) => json.fill(`{"spot":?,"tilt":?}`, spot, tilt))
  `{"slots":[` + slots.join(",") + `]}`
}

pub fn selected(tab: BrowserTab) -> Text? {
  if tab.count(css(".wedge.selected")) == 0 { return none }
  tab.attribute(css(".wedge.selected"), "id")
}

// Where each wedge is drawn, in the box or the tray. None rocks until 300 ms after a change.
pub fn stances(tab: BrowserTab) -> List<Stance> {
  List.filled_by(tab.count(css(".wedge")), slot => drawn(tab, "#wedge-{slot}"))
}

pub type Hand = mouse | finger

pub fn Hand.drag(self, tab: BrowserTab, from: (F64, F64), to: (F64, F64)) {
  if self == :mouse { return drag(tab, from, to) }
  tab.finger_down(board, from.0, from.1)
  if to != from { tab.finger_move(board, to.0, to.1) }
  tab.finger_up()
}

pub fn Hand.tap(self, tab: BrowserTab, x: F64, y: F64) { @drag(tab, (x, y), (x, y)) }
