// The label on a parcel that has been shipped.
import icons { Icon }
import ./bench
import ./shop
import ./till
import ./wording

pub view Label() {
  <section class="label" aria-label="Shipping label">
    <p class="priority">"Priority post " <span>"No. {shop.order.number}"</span></p>
    <h2>"{shop.order.terms.name} is off to {shop.order.terms.city}!"</h2>
    <Stars count={till.bill.stars()}/>
    <p class="advice">
      "You made ${till.bill.profit()}. {wording.advice(till.bill, shop.order.terms.firm_grip)}"
    </p>
    <div class="barcode"></div>
    <footer>
      <button on.click={bench.unseal()}>"Repack her"</button>
      <button class="primary" autofocus on.click={shop.change_order(shop.order.number + 1)}>
        "Next cat" <Icon name={icons.arrow_right}/>
      </button>
    </footer>
  </section>
}

pub view Stars(count: Int) {
  <span class="stars" role="img" aria-label="{count} of 3 stars">
    for star in 0..3 {
      <span class.earned={star < count}>{wording.star(star < count)}</span>
    }
  </span>
}
