// How well the box on the bench holds her, as the slip and the board show it.
import ./bench
import ./grip
import ./shop
import ./weak_way { weak_way }

pub live grip = grip.grip(bench.packing.pushes())

pub live weak_glide = if bench.is_sealed {
  none
} else {
  weak_way(bench.packing, shop.order.terms.firm_grip)
}
