// How well the box on the bench holds her, as the slip and the board show it.
import ./bench
import ./glide { Glide }
import ./grip
import ./shaker
import ./shop
import ./way_marks { Way }
import ./weak_way { weak_way }

pub live grip = grip.grip(bench.packing.pushes())

pub live weak_glide = if bench.is_sealed {
  none
} else {
  weak_way(bench.packing, shop.order.terms.firm_grip)
}

// The way that's marked on the board. She never has both an escape and a weak way.
pub live marked: (Way, Glide)? = if shaker.glide is some(glide) {
  (:escape, glide)
} else {
  @weak_glide.map(glide => (Way.weak, glide))
}
