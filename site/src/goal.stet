// Finds the packing that hints lead to: four wedges with a firm grip, as many as can be of them the
// player's own. A placed wedge that isn't one of the four is a stray.
//
// Hints remember nothing, so this is asked afresh after every move. They never go round in circles,
// because the search misses no goal that's made of placed wedges and the sample, or of placed
// wedges and any one other. After a move toward such a goal it's still one, and is a move nearer.
import ./candidate { Candidate, estimate, face }
import ./cat { Cat }
import ./grip { grip }
import ./orders { Order }
import ./parcel { Parcel }
import ./wedge { Wedge, are_apart, pushes_of, suits }

// An estimate that falls short by this much may only have been rounded.
const rounding = 1e-6

// To find two or more new wedges, only a sample of the places and tilts is tried.
const sample_spots = 2
const sample_degrees = 15

type Search { cat: Frozen<Cat>, firm_grip: Int, placed: List<Candidate> }

// Four wedges that look firm. `shift` is how far a stray's tip would have to go.
type Offer { four: [Candidate; 4], shift: F64, estimate: F64 }

spec fn is_firm_four(wedges: [Wedge], cat: Cat, firm_grip: Int) -> Bool {
  wedges.size == 4
    and grip(wedges.map(wedge => wedge.contact(cat).push())) >= firm_grip
    and every i, wedge in wedges {
      suits(wedge, cat) and every other in wedges[..i] { are_apart(wedge, other, cat) }
    }
}

pub fn nearest_goal(parcel: Parcel, order: Order) -> List<Wedge> {
  claim is_firm_four(result, parcel.cat, order.terms.firm_grip)

  search = Search(parcel, order)
  all = candidate.everywhere(parcel.cat)
  search.keeping_four()
    else search.keeping_three(all)
    else search.keeping_fewer(sample(all, order))
    else panic("there's no way to pack this cat")
}

// It begins with the order's plan, so that there's always a firm packing in it.
fn sample(all: [Candidate], order: Order) -> List<Candidate> {
  sparse =
    all.filter(one => one.wedge.spot % sample_spots == 0 and one.wedge.tilt % sample_degrees == 0)
  order.plan.map(wedge => Candidate(wedge, order.cat))
    + sparse.filter(one => one.wedge.refusal(order.cat, []) is none)
}

// The wedges are sorted, so that it doesn't matter which slots they came from.
fn Search.new(parcel: Parcel, order: Order) -> Search {
  placed = parcel.placed().sorted_by(wedge => (wedge.spot, wedge.tilt))
  Search {
    cat: parcel.cat,
    firm_grip: order.terms.firm_grip,
    placed: placed.map(wedge => Candidate(wedge, parcel.cat)),
  }
}

fn Search.keeping_four(self) -> List<Wedge>? { @keeping_three(@placed) }

// Tries each fourth wedge with every three that are placed.
fn Search.keeping_three(self, fourths: [Candidate]) -> List<Wedge>? {
  var offers = List<Offer>()
  for kept in choices(@placed, 3) {
    (a, b, c) = (kept[0], kept[1], kept[2])
    if not @looks_firm(face(a, b, c).abs()) { continue }
    strays = @strays(kept)
    for d in fourths {
      estimated = estimate(a, b, c, d)
      if not @looks_firm(estimated) { continue }
      offers.push(Offer { four: [a, b, c, d], shift: shift(strays, d), estimate: estimated })
    }
  }

  offers.sort_by(offer => (offer.shift, -offer.estimate))
  for offer in offers {
    if @approved(offer.four) is some(goal) { return goal }
  }

  none
}

// For two new wedges, places near a stray are tried first. Those are often poor ones, which would
// make a search for three or four too slow.
fn Search.keeping_fewer(self, pool: [Candidate]) -> List<Wedge>? {
  for kept in choices(@placed, 2) {
    strays = @strays(kept)
    if @complete(kept, pool.sorted_by(one => shift(strays, one))) is some(goal) { return goal }
  }

  for kept in @placed {
    if @complete([kept], pool) is some(goal) { return goal }
  }

  @complete([], pool)
}

fn Search.complete(self, chosen: [Candidate], pool: [Candidate]) -> List<Wedge>? {
  claim if result is some(found) { is_firm_four(found, @cat, @firm_grip) }

  if chosen is [a, b] { return @complete_pair(a, b, pool) }
  for i, next in pool {
    if @complete(chosen + [next], pool[i + 1..]) is some(goal) { return goal }
  }

  none
}

// Two of the tetrahedron's faces meet at this pair's edge, and zero has to be well inside both.
fn Search.complete_pair(self, a: Candidate, b: Candidate, pool: [Candidate]) -> List<Wedge>? {
  thirds = pool.filter(c => @looks_firm(face(a, b, c)))
  fourths = pool.filter(d => @looks_firm(face(b, a, d)))
  for c in thirds {
    for d in fourths {
      if not (@looks_firm(face(c, b, d)) and @looks_firm(face(a, c, d))) { continue }
      if @approved([a, b, c, d]) is some(goal) { return goal }
    }
  }

  none
}

fn Search.looks_firm(self, estimated: F64) -> Bool { estimated >= F64(@firm_grip) - rounding }

// Estimates only propose a goal. The game's own rules decide.
fn Search.approved(self, four: [Candidate; 4]) -> List<Wedge>? {
  claim if result is some(found) { is_firm_four(found, @cat, @firm_grip) }

  for i, one in four {
    if not four[..i].all(other => @go_together(one, other)) { return none }
  }

  wedges = four.map(one => one.wedge)
  for i, wedge in reverse wedges {
    if wedge.refusal(@cat, wedges[..i]) is not none { return none }
  }

  if grip(pushes_of(wedges, @cat)) >= @firm_grip { wedges } else { none }
}

// Two wedges can be in one goal if they're apart, and no stray lies across both. Such strays could
// keep each other out of either place. Without them, no wedge ever has to move twice.
fn Search.go_together(self, first: Candidate, second: Candidate) -> Bool {
  not first.overlaps(second)
    and not @placed.any(placed => placed.overlaps(first) and placed.overlaps(second))
}

fn Search.strays(self, kept: [Candidate]) -> List<Candidate> {
  @placed.filter(placed => not kept.has(placed))
}

// How far the nearest stray's tip is from a place. With none, the wedge comes from the tray.
fn shift(strays: [Candidate], to: Candidate) -> F64 {
  strays.map(stray => stray.distance_to(to)).min() else 0.0
}

// Every way to choose so many of the wedges.
fn choices(wedges: [Candidate], count: Int) -> List<List<Candidate>> {
  if count == 0 { return [[]] }
  var found = List<List<Candidate>>()
  for i, last in wedges {
    for earlier in choices(wedges[..i], count - 1) { found.push(earlier + [last]) }
  }

  found
}
