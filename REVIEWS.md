# Reviews

## 2027-01-08, at 926d7a7

Places are on the board. Each case starts on Duchess with nothing saved, and was seen in Chromium.
"The weak four" are the wedges from taps at (-51, 215), (40, 215), (-125, 0) and (65, 0).

### Bugs

**1. A press that wobbles on one wedge turns another, and wastes a paid hint.**
- Input: place the weak four, and tap (-87, -78) for a fifth wedge, which is left selected. Ask for
  a hint. Press the middle of the wedge on her left shoulder, at (-146, -17), move 5 units to
  (-146, -12), and let go.
- Right answer: the shoulder wedge is selected, nothing moves, and the hint stays. The ticket and
  README.md both say that a press on a placed wedge that stays under 8 units only selects it. No
  player would take this for a press on a knob: the fifth wedge's knob is hidden under the shoulder
  wedge, and the press is 7 units outside even that knob's edge.
- What it did: the fifth wedge turned by 2°, and the hint went. Asking again gave the same hint for
  another dollar: "2 hints at $1", and $7 kept where it had been $8. That happens with a mouse and
  with a finger. With a mouse the shoulder wedge isn't selected either, even by a click that keeps
  still.

**2. A click near a wedge's corner selects its neighbor.** This is a small one.
- Input: tap (-100, 215), (40, 215), (-125, 0), (56, -12) and (33, -88), and press Escape. With a
  mouse, click (75, -47), which is on the foam of the last wedge, at her neck. Press Backspace.
- Right answer: the wedge that was clicked is selected, by the same rule, and goes back to the tray.
- What it did: it selected the wedge at (56, -12), and Backspace put that one back.

### Gaps for the owner to decide

- **With full storage, a box is lost without warning.** Fill the storage, place the weak four and
  ask for a hint. Nothing says that they weren't saved. After a reload the box is empty and has 0
  hints. README.md allows this, and the page does warn when a shipment can't be saved.
- **A tab that once failed to save can go on failing after there's room.** Fill the storage, and
  ship Duchess in one tab. Make room, and ship orders 1 to 3 in a second tab. The first tab's shelf
  doesn't show those, and its next shipment isn't saved, though it does say so. Nothing that the
  second tab saved is lost.
- **Results that can't be read are dropped without a word.** With the saved "ledger" cut short, the
  page opens at order 1 with "Earned $0". The next shipment replaces it. The old text is kept under
  "ledger.unread", but the page never offers it.
- **A cat who is just loose, as she's drawn, can ship.** Tap (48, -24), (-54, 210), (-25, -176) and
  (-145, 202). She ships with a grip of 1, for $8 and two stars, though at the exact angles of her
  wedges a motion is free. README.md names this rounding, and it's too fine to see.

### What else was tried, with nothing found

- 2,160 random drags, keys, hints and Undos on orders 1 to 24 in Chromium, with 79 shipments. After
  each, a separate model checked the verdict in exact arithmetic, the grip, the fit, the tray, the
  bill and any grip that a hint had promised.
- Every frame of 80 wiggles in Chromium, where the deepest overlap was 0.6.
- The rules in a native build: every wiggle of 192,000 random and nook boxes went at least three
  units, hints from 2,400 boxes earned three stars within six moves, and orders 1 to 3,000 all open.
- Two tabs that ask for 20 hints each at once, Back after another tab's play, blocked storage, a
  player at order 1,000, H with modifier keys, and a double tap on the bulb at six phone sizes. No
  real phone or other browser was tried.
