// A button may close, or scroll away, and leave the board under a finger that's about to tap again.
import browser
import ./vector { Vector }

const longest_gap_ms = 500.0
const furthest_pixels = 40.0

data Tap { at: Vector, time_ms: F64 }

var on_buttons: List<Tap> = []

// A disabled button gets no click, and a finger that just misses a button may get only the click.
// A click that comes from a key has a detail of 0.
task listen {
  document.on_pointerup(event => note(event), capture: true)
  document.on_click(event => if event.detail > 0 { note(event) }, capture: true)
}

fn note(event: MouseEvent) {
  if event.button != 0 or event.target_element?.closest("button") is none { return }

  // The browser's own time stamp doesn't follow a page test's clock.
  now = window.performance.now()
  @on_buttons.retain(earlier => now - earlier.time_ms <= longest_gap_ms)
  @on_buttons.push(Tap { at: on_screen(event.client_x, event.client_y), time_ms: now })
}

// A page that has been pinched larger can slide about within its window.
fn on_screen(client_x: F64, client_y: F64) -> Vector {
  at = Vector { x: client_x, y: client_y }
  seen = window.visual_viewport else return at
  (at - Vector { x: seen.offset_left, y: seen.offset_top }) * seen.scale
}

// Whether a press is the second half of a double tap, or a double click, on a button. It goes by
// when the press happened, since a page that's busy finding a hint hears of it late.
pub fn is_second(client_x: F64, client_y: F64, time_stamp: F64) -> Bool {
  at = on_screen(client_x, client_y)
  @on_buttons.any(first => {
    time_stamp - first.time_ms <= longest_gap_ms and at.distance_to(first.at) <= furthest_pixels
  })
}
