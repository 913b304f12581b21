// Shows the orders six at a time, with their stars. Any that has been reached can be packed again.
import icons { Icon }
import ./figurine { Figurine }
import ./label { Stars }
import ./orders { Number }
import ./shop
import ./wording

const shelf_size = 6

pub view Shelf() {
  var first = 1

  task follow_order {
    restart on shop.order.number

    @first = shop.order.number - (shop.order.number - 1) % shelf_size
  }

  <nav aria-label="Orders">
    for number in @first..@first + shelf_size { <Niche number={number}/> }
    <div class="foot">
      <p class="takings">"Earned " <strong>{wording.dollars(shop.books.takings())}</strong></p>
      if shop.books.first_unshipped() > shelf_size {
        <button
          class="icon small on-mat"
          aria-label="Earlier orders"
          disabled={@first == 1}
          on.click={@first -= shelf_size}
        >
          <Icon name={icons.chevron_left}/>
        </button>
        <button
          class="icon small on-mat"
          aria-label="Later orders"
          disabled={@first + shelf_size > shop.books.first_unshipped()}
          on.click={@first += shelf_size}
        >
          <Icon name={icons.chevron_right}/>
        </button>
      }
    </div>
  </nav>
}

view Niche(number: Number) {
  live name = orders.terms_of(number).name
  live is_current = number == shop.order.number
  live stars = shop.books.stars(number) else 0

  <button
    class="plain niche"
    aria-label="Order {number}, {@name}, {@stars.with_noun("star", "stars")}"
    aria-current={@is_current}
    data-tip="{number}. {@name}"
    disabled={number > shop.books.first_unshipped() and not @is_current}
    on.click={shop.change_order(number)}
  >
    <svg viewBox="-230 -225 460 450" aria-hidden="true">
      <Figurine pose={orders.pose_of(number)} mood={if @stars > 0 { :content } else { :watchful }}/>
    </svg>
    <Stars count={@stars}/>
  </button>
}
