import random
import ./poses { Pose }

test "the estimate is the real grip before it's rounded, and is no more than 0 if she's loose" {
  cat = Cat(each(Pose.all))
  all = everywhere(cat)
  expect all.size == 61 * cat.spots.count(spot => spot.part == :body)
  var rng = random.new(1), held = 0
  for _ in 0..3000 {
    four = List.filled_by(4, _ => all[rng.below(all.size)])
    pushes = four.map(one => one.wedge.contact(cat).push())
    estimated = estimate(four[0], four[1], four[2], four[3])
    if grip.grip(pushes) == 0 {
      expect estimated < 1e-9
      continue
    }

    held += 1
    expect estimated.is_near(grip.weakest(pushes).resistance / 640.0, 1e-9)
  }

  expect held > 100
}
