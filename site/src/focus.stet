// Tells a player's going to an element from the browser's other reasons for a focus event. It sends
// one again, to whatever had the focus, whenever they come back to the tab or the window.
import browser

// The id of the element that has the focus. It keeps that while the player is away.
var holder: Text? = none

task follow {
  document.on_focusin(_ => @holder = document.active_element?.id)
  document.on_focusout(_ => @holder = document.active_element?.id)
}

// Ask this in `on.focus`, which comes before focusin.
pub fn is_new_to(id: Str) -> Bool { @holder != id }
