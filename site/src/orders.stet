// The orders that come in. The first six introduce the poses. After those there's no end of
// antiques, which lie at an angle and have mended cracks to keep off.
import random
import ./cat { Cat }
import ./planner
import ./poses { Pose }
import ./wedge { Wedge }

pub type Number = Int where it >= 1

// `plan` is one way to reach `firm_grip` with the fewest wedges.
pub data Order { number: Number, cat: Cat, terms: Terms, plan: List<Wedge> }

pub data Terms { name: Text, city: Text, dealt: Size, firm_grip: Int, remark: Text }

const cracks_per_antique = 3

// A crack's middle is at least this far from the plan's wedges, and from the other fragile parts.
const room_around_crack = 45.0

const names: List<Text> = ["Minton", "Clarice", "Spode", "Ming", "Josiah", "Imari", "Willow"]

const cities: List<Text> = [
  "Tucson", "Duluth", "Savannah", "Boise", "Tulsa", "Juneau", "Reno", "Mobile", "Fargo", "Omaha",
  "Austin",
]

table first_terms(pose: Pose) -> Terms {
  :sitting    => terms("Duchess", "Portland", 6, 15, "Keep the foam off her gilded ears and tail.")
  :loaf       => terms("Biscuit", "Santa Fe", 6, 20, "Wedges that all aim at one point let her twist.")
  :stretching => terms("Noodle", "Key West", 5, 24, "Wedges that are far apart grip more firmly.")
  :beckoning  => terms("Lucky", "Las Vegas", 5, 27, "Her raised paw is fragile too.")
  :arching    => terms("Hex", "Salem", 4, 30, "There's no foam to spare this time.")
  :sleeping   => terms("Dumpling", "Seattle", 4, 25, "To grip her firmly, you'll have to turn wedges.")
}

fn terms(name: Str, city: Str, dealt: Size, firm_grip: Int, remark: Str) -> Terms {
  Terms { name, city, dealt, firm_grip, remark }
}

pub fn pose_of(number: Number) -> Pose { Pose.all[(number - 1) % Pose.all.size] }

fn is_antique(number: Number) -> Bool { number > Pose.all.size }

pub fn terms_of(number: Number) -> Terms {
  // The fee covers every wedge that's dealt.
  claim result.dealt <= 6

  if not is_antique(number) { return first_terms(pose_of(number)) }
  (name, city) = (names[number % names.size], cities[number % cities.size])
  terms(name, city, 5, 25, "She's an antique. Keep off her mended cracks.")
}

// The same number always gives the same order.
pub fn Order.new(number: Number) -> Order {
  var rng = random.new(number)
  angle = if is_antique(number) { 15 * rng.between(1, 23) } else { 0 }
  var cat = Cat(pose_of(number), angle: angle)
  agreed = terms_of(number)
  plan = planner.plan(cat, agreed.firm_grip, number) else panic("there's no way to pack this cat")

  // The cracks come after the plan and keep clear of it, so they never make an order impossible.
  for _ in 0..(if is_antique(number) { cracks_per_antique } else { 0 }) {
    if rng.choice(places_for_crack(cat, plan)) is some(spot) { cat.crack(spot) }
  }

  Order { number, cat, terms: agreed, plan }
}

fn places_for_crack(cat: Cat, plan: [Wedge]) -> List<Int> {
  avoided = plan.map(wedge => cat.spots[wedge.spot]) + cat.spots.filter(spot => spot.part != :body)
  var places = List<Int>()
  for i, spot in cat.spots {
    if avoided.all(other => other.at.distance_to(spot.at) > room_around_crack) { places.push(i) }
  }

  places
}
