// Tells a player's going to an element from the browser's other reasons for a focus event. It sends
// one after a press, for whatever it thinks was meant, and again whenever they come back to the tab
// or the window.
import browser

// The id of the element that has the focus, or is about to get it from a press. It keeps that while
// the player is away.
var holder: Text? = none

task follow {
  document.on_focusin(_ => @holder = document.active_element?.id)
  document.on_focusout(event => {
    if event.target_element?.id == @holder { @holder = document.active_element?.id }
  })
}

// Call this in `on.mousedown`, which comes just before the focus moves, for a finger too.
pub fn note_press(id: Str) { @holder = id }

// Ask this in `on.focus`, which comes before focusin.
pub fn is_new_to(id: Str) -> Bool { @holder != id }
