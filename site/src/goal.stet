// Finds the packing that hints lead to: four wedges with a firm grip, as many as can be of them the
// player's own. A placed wedge that isn't one of the four is a stray.
import ./candidate { Candidate, estimate, face }
import ./cat { Cat }
import ./grip { grip }
import ./orders { Order }
import ./parcel { Parcel }
import ./wedge { Wedge }

// An estimate that falls short by this much may only have been rounded.
const rounding = 1e-6

type Search { cat: Frozen<Cat>, firm_grip: Int, placed: List<Candidate> }

// Four wedges that look firm. `shift` is how far a stray's tip would have to go.
type Offer { wedges: [Wedge; 4], shift: F64, estimate: F64 }

pub fn nearest_goal(parcel: Parcel, order: Order) -> List<Wedge>? {
  search = Search(parcel, order)
  search.keeping_four() else search.keeping_three(candidate.everywhere(parcel.cat))
}

// The wedges are sorted, so that it doesn't matter which slots they came from.
fn Search.new(parcel: Parcel, order: Order) -> Search {
  placed = parcel.placed().sorted_by(wedge => (wedge.spot, wedge.tilt))
  Search {
    cat: parcel.cat,
    firm_grip: order.terms.firm_grip,
    placed: placed.map(wedge => Candidate(wedge, parcel.cat)),
  }
}

fn Search.keeping_four(self) -> List<Wedge>? { @keeping_three(@placed) }

// Tries each fourth wedge with every three that are placed.
fn Search.keeping_three(self, fourths: [Candidate]) -> List<Wedge>? {
  var offers = List<Offer>()
  for kept in choices(@placed, 3) {
    (a, b, c) = (kept[0], kept[1], kept[2])
    if not @looks_firm(face(a, b, c).abs()) { continue }
    strays = @strays(kept)
    for d in fourths {
      estimated = estimate(a, b, c, d)
      if not @looks_firm(estimated) { continue }
      wedges = [a.wedge, b.wedge, c.wedge, d.wedge]
      offers.push(Offer { wedges, shift: shift(strays, d), estimate: estimated })
    }
  }

  offers.sort_by(offer => (offer.shift, -offer.estimate))
  (try offers.first_where(offer => @is_goal(offer.wedges))).wedges
}

fn Search.looks_firm(self, estimated: F64) -> Bool { estimated >= F64(@firm_grip) - rounding }

// Estimates only propose a goal. The game's own rules decide.
fn Search.is_goal(self, wedges: [Wedge]) -> Bool {
  for i, wedge in reverse wedges {
    if wedge.refusal(@cat, wedges[..i]) is not none { return false }
  }

  grip(wedges.map(wedge => wedge.contact(@cat).push())) >= @firm_grip
}

fn Search.strays(self, kept: [Candidate]) -> List<Candidate> {
  @placed.filter(placed => not kept.has(placed))
}

// How far the nearest stray's tip is from a place. With none, the wedge comes from the tray.
fn shift(strays: [Candidate], to: Candidate) -> F64 {
  strays.map(stray => stray.tip.distance_to(to.tip)).min() else 0.0
}

// Every way to choose so many of the wedges.
fn choices(wedges: [Candidate], count: Int) -> List<List<Candidate>> {
  if count == 0 { return [[]] }
  var found = List<List<Candidate>>()
  for i, last in wedges {
    for earlier in choices(wedges[..i], count - 1) { found.push(earlier + [last]) }
  }

  found
}
