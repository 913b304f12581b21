# Reviews

## 2027-01-08, at 926d7a7

Places are on the board. Each case starts on Duchess with nothing saved, and was seen in Chromium.
"The weak four" are the wedges from taps at (-51, 215), (40, 215), (-125, 0) and (65, 0).

### Bugs

**1. A press that wobbles on one wedge turns another, and wastes a paid hint.**
- Input: place the weak four, and tap (-87, -78) for a fifth wedge, which is left selected. Ask for
  a hint. Press the middle of the wedge on her left shoulder, at (-146, -17), move 5 units to
  (-146, -12), and let go.
- Right answer: the shoulder wedge is selected, nothing moves, and the hint stays. The ticket and
  README.md both say that a press on a placed wedge that stays under 8 units only selects it. No
  player would take this for a press on a knob: the fifth wedge's knob is hidden under the shoulder
  wedge, and the press is 7 units outside even that knob's edge.
- What it did: the fifth wedge turned by 2°, and the hint went. Asking again gave the same hint for
  another dollar: "2 hints at $1", and $7 kept where it had been $8. That happens with a mouse and
  with a finger. With a mouse the shoulder wedge isn't selected either, even by a click that keeps
  still.

**2. A click near a wedge's corner selects its neighbor.** This is a small one.
- Input: tap (-100, 215), (40, 215), (-125, 0), (56, -12) and (33, -88), and press Escape. With a
  mouse, click (75, -47), which is on the foam of the last wedge, at her neck. Press Backspace.
- Right answer: the wedge that was clicked is selected, by the same rule, and goes back to the tray.
- What it did: it selected the wedge at (56, -12), and Backspace put that one back.

### Gaps for the owner to decide

- **With full storage, a box is lost without warning.** Fill the storage, place the weak four and
  ask for a hint. Nothing says that they weren't saved. After a reload the box is empty and has 0
  hints. README.md allows this, and the page does warn when a shipment can't be saved.
- **A tab that once failed to save can go on failing after there's room.** Fill the storage, and
  ship Duchess in one tab. Make room, and ship orders 1 to 3 in a second tab. The first tab's shelf
  doesn't show those, and its next shipment isn't saved, though it does say so. Nothing that the
  second tab saved is lost.
- **Results that can't be read are dropped without a word.** With the saved "ledger" cut short, the
  page opens at order 1 with "Earned $0". The next shipment replaces it. The old text is kept under
  "ledger.unread", but the page never offers it.
- **A cat who is just loose, as she's drawn, can ship.** Tap (48, -24), (-54, 210), (-25, -176) and
  (-145, 202). She ships with a grip of 1, for $8 and two stars, though at the exact angles of her
  wedges a motion is free. README.md names this rounding, and it's too fine to see.

### What else was tried, with nothing found

- 2,160 random drags, keys, hints and Undos on orders 1 to 24 in Chromium, with 79 shipments. After
  each, a separate model checked the verdict in exact arithmetic, the grip, the fit, the tray, the
  bill and any grip that a hint had promised.
- Every frame of 80 wiggles in Chromium, where the deepest overlap was 0.6.
- The rules in a native build: every wiggle of 192,000 random and nook boxes went at least three
  units, hints from 2,400 boxes earned three stars within six moves, and orders 1 to 3,000 all open.
- Two tabs that ask for 20 hints each at once, Back after another tab's play, blocked storage, a
  player at order 1,000, H with modifier keys, and a double tap on the bulb at six phone sizes. No
  real phone or other browser was tried.

## 2027-01-08, a second review, at 081f3af

This one looked where the first didn't: quick presses, focus, display settings and older tabs. Each
case starts as above, and was seen in the released page in Chromium, where touch was emulated.
"The four" are the weak four, but with the first tap at (-100, 215).

### Bugs

**1. A double tap on "Ship her" or "Repack her" can put a wedge in the box, and waste a paid hint.**
- Input A: on a phone held sideways, 667 by 331, ask for a hint in the empty box. Scroll to the foot
  of the page, and tap "Ship her" twice, about 0.15 seconds apart, at (280, 173) on the screen.
- Input B: on a phone of 390 by 664, place the four and ship her. Tap the middle of "Repack her"
  twice in the same way.
- Right answer: what one tap does. In A she's refused with "She'd arrive in pieces!", and the hint
  stays. In B the box opens with its four wedges. The player aimed at a button, and never at her
  outline. Quick second taps that land on another of the page's buttons are ignored.
- What it did: in A it added a wedge, the refusal vanished and the hint went. Undo doesn't bring the
  hint back, so the same one cost another dollar: "2 hints at $1". In B it added a fifth wedge at
  (-163, 169) and saved the box, so $12 kept became $9 and the star for four wedges was no longer
  met. Undo is gone after a reload, and the wedge is still there.
- A depends on where the button is tapped. B happened at all four upright phone sizes that were
  tried, and with a mouse at 1280 by 800, on a double click 45 pixels left of the button's middle.

**2. In high contrast mode, every shipment shows three stars.**
- Input: turn on forced colors, as Windows' contrast themes do (here `forced-colors: active` was
  emulated). Place the weak four, tap (-168, 130) and (-22, -180), and ship her.
- Right answer: the label shows one star of three, and Biscuit, who hasn't shipped, shows none.
- What it did: the label has three identical solid stars, and so does every order on the shelf but
  the open one. All three goals on the slip have solid stars too, and the one that's met is only a
  little larger. The grip's gauge isn't drawn. A light theme does the same.

**3. Coming back from another tab changes which wedge is selected.** This is a small one.
- Input: place the four, and click the wedge on her left shoulder, at (-146, -17). Press N, which
  adds a fifth wedge and selects it. Go to another tab, come back, and press Backspace.
- Right answer: the fifth wedge is still selected, and goes back. She's held with a grip of 15.
- What it did: the selection had jumped to the shoulder wedge. Backspace put that one back, and she
  came loose. It also jumps after D has selected the hint's wedge.

### Gaps for the owner to decide

- **A hint that's asked for as the box slides away costs $1, and can't be read.** With Biscuit
  unlocked, put the weak four in Duchess's box. Choose Biscuit on the shelf, and press H within 0.4
  seconds. Biscuit opens with no hint. Duchess is charged for good, for a hint that only flashed up.
- **Following a hint by the keys loses it at the first press.** Place the weak four and ask. It says
  to turn a wedge by 30°. Select that wedge and press Up, which turns it 5° the right way. The words
  and the dashed wedge go, with five presses left, and asking again is charged. README.md allows
  this, but the buttons and keys now cost more than "Do it" unless the player remembers the hint.

### What else was tried, with nothing found

- 8,400 random steps with up to three fingers, cancelled touches, and keys, shipping and changes of
  order in the middle of drags. After each, the tray and the bill added up, the hint count and which
  wedges were placed matched what was saved, "Earned" hadn't fallen, and nothing stuck or crashed.
- A tab of the release before hints had a price (faf3da4), left open beside today's. It can't save a
  shipment once today's page has, and says so. It spoils nothing that today's page saved.
- Double taps on the shelf and on "Do it", quick taps on one tool, and taps with a wide finger.
- Keys while "How to play" is open, Enter on a button as it's disabled, a capital H, letting go
  outside the board, the wheel during a press, and the page served over plain HTTP.
- Pictures of a hint and the label at seven screen sizes with dark mode on, and of twelve orders.
  No real phone, screen reader or other browser was tried.
