// Finds an order's plan, which is one way to earn three stars. It shows that the order can be done,
// and an antique's cracks are kept clear of it. Hints are worked out in hint.stet and goal.stet,
// whose search includes the plan's wedges so that it always has a firm packing to find.
import random { Rng }
import ./cat { Cat }
import ./grip { grip }
import ./wedge { Wedge, max_tilt, pushes_of }

// In a plane, three pushes always leave some way out.
pub const fewest_wedges = 4

const fresh_starts = 60
const changes_per_start = 600

// Looks for the fewest wedges that hold the cat with the wanted grip. A seed always gives the same
// plan.
pub fn plan(cat: Cat, wanted_grip: Int, seed: Int) -> List<Wedge>? {
  var rng = random.new(seed)
  for _ in 0..fresh_starts {
    if climb(cat, wanted_grip, edit rng) is some(wedges) { return wedges }
  }

  none
}

// Changes one wedge at a time, and keeps each change that doesn't weaken the grip.
fn climb(cat: Cat, wanted_grip: Int, edit rng: Rng) -> List<Wedge>? {
  var wedges = List<Wedge>(), best = 0
  for _ in 0..changes_per_start {
    var others = copy wedges, wedge = anywhere(cat, edit rng)
    if others.size == fewest_wedges {
      replaced = others.remove(rng.below(others.size))
      if rng.chance(0.5) { wedge = near(cat, replaced, edit rng) }
    }

    changed = others + [wedge]
    score = grip(pushes_of(changed, cat))
    if score < best or wedge.refusal(cat, others) is not none { continue }
    if score >= wanted_grip { return changed }
    (wedges, best) = (changed, score)
  }

  none
}

fn anywhere(cat: Cat, edit rng: Rng) -> Wedge {
  Wedge { spot: rng.below(cat.spots.size) }.turned(5 * rng.between(-max_tilt / 5, max_tilt / 5))
}

fn near(cat: Cat, wedge: Wedge, edit rng: Rng) -> Wedge {
  moved = Wedge { ..wedge, spot: cat.spot_after(wedge.spot, rng.between(-6, 6)) }
  moved.turned(5 * rng.between(-2, 2))
}
