// The wedges that a hint chooses among, and a quick estimate of their grip. The real grip is too
// slow to work out for every place and tilt.
import vectors { Vec3 }
import ./cat { Cat }
import ./foam { Stance }
import ./grip
import ./wedge { Wedge, max_tilt }

// The push is in units of grip, so one that's head on has a length of 100.
pub data Candidate { wedge: Wedge, stance: Stance, push: Vec3<F64> }

pub fn Candidate.new(wedge: Wedge, cat: Cat) -> Candidate {
  push = wedge.contact(cat).push()
  Candidate {
    wedge,
    stance: wedge.stance(cat),
    push: vectors.vec3(F64(push.x), F64(push.y), F64(push.turn)) * (100.0 / grip.full_push),
  }
}

pub fn Candidate.distance_to(self, other: Candidate) -> F64 {
  @stance.tip.distance_to(other.stance.tip)
}

// Most pairs are too far apart to need a closer look.
pub fn Candidate.overlaps(self, other: Candidate) -> Bool {
  @distance_to(other) < 2.0 * (foam.length + foam.half_width) and @stance.overlaps(other.stance)
}

// Every place on her plain china, at every tilt. There isn't room for them all.
pub fn everywhere(cat: Cat) -> List<Candidate> {
  var all = List<Candidate>()
  for spot in 0..cat.spots.size {
    if cat.spots[spot].part != :body { continue }
    for tilt in -max_tilt..=max_tilt { all.push(Candidate(Wedge { spot, tilt }, cat)) }
  }

  all
}

// Four pushes are the corners of a tetrahedron. They hold her if zero is inside it, and the grip is
// the distance from zero to its nearest face. This is that grip, before it's rounded down.
pub fn estimate(a: Candidate, b: Candidate, c: Candidate, d: Candidate) -> F64 {
  base = face(a, b, c)
  side = base.sign()
  min(min(side * base, side * face(b, a, d)), min(side * face(c, b, d), side * face(a, c, d)))
}

// The distance from zero to the plane through three pushes. Its sign says which side zero is on.
pub fn face(a: Candidate, b: Candidate, c: Candidate) -> F64 {
  normal = (b.push - a.push).cross(c.push - a.push)
  length = normal.length()
  if length == 0.0 { 0.0 } else { normal.dot(a.push) / length }
}
