// Chooses one of the escapes that are left, and acts it out.
import math { pi }
import ./bench
import ./hold { Jolt }
import ./wiggle { Escape, Swing, Wiggle }

const swing_ms = 1100.0
const rest = 300ms

var asked: Jolt? = none
var times_asked = 0
var swing: Swing = 0.0

pub live escape = Escape.choose(bench.packing, @asked)
pub live glide = @escape?.glide

// She keeps still while a wedge is in hand, so that there's something to aim at.
pub live acted = if bench.in_hand is none { @escape.map(way => Wiggle(way)) } else { none }

pub live travel = @acted?.travel_at(@swing) else 0.0

// A held cat never moves, even while her weak way shows.
tested claim if bench.packing.passes() { @glide is none and @travel == 0.0 }

pub fn ask(jolt: Jolt) {
  @asked = jolt
  @times_asked += 1
}

task act_out {
  run while @acted is not none
  restart on @acted, @times_asked

  loop {
    @swing = 0.0
    await sleep(rest)
    await swing_once()
    if Window.matches_media("(prefers-reduced-motion: reduce)") { return }
  }
}

fn swing_once() {
  start = await Window.next_frame()
  var share = 0.0
  while share < 1.0 {
    now = await Window.next_frame()
    share = min((now - start) / swing_ms, 1.0)
    @swing = (share * pi).sin().powi(2)
  }
}
