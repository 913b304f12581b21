// The picture that the game is played on.
import ./bench
import ./carton { Carton, Lid }
import ./double_tap
import ./figurine { Cracks, Figurine, Glazes, Mood }
import ./label { Label }
import ./pieces { Tray, Wedges }
import ./shaker
import ./shop
import ./svg_text
import ./vector { Vector }
import ./verdict
import ./way_marks { Arrows, Cross }

const top_left = Vector { x: -376.0, y: -346.0 }
const size = Vector { x: 752.0, y: 790.0 }

fn point_of(event: PointerEvent) -> Vector {
  top_left + Vector { x: event.x, y: event.y } * (size.x / event.width)
}

fn press(event: PointerEvent) {
  if event.button != 0 or double_tap.is_second(event.client_x, event.client_y, event.time_stamp) {
    return
  }

  bench.press(event.id, pieces.drawn_stances(), point_of(event))
}

pub view Board() {
  <div class="stage" class.leaving={shop.change_order.running}>
    <svg
      id="board"
      class.dragging={bench.in_hand is not none}
      viewBox="{top_left.x} {top_left.y} {size.x} {size.y}"
      role="group"
      aria-label="The box"
      on.pointerdown={press(event)}
      on.pointermove={bench.follow_pointer(event.id, point_of(event))}
      on.pointerup={bench.release(event.id)}
      on.pointercancel={bench.lose_pointer(event.id)}
    >
      <Glazes/>
      <Tray/>
      <g class="parcel" key={shop.order.number}>
        <Carton is_closed={bench.is_sealed}/>
        <CatInBox/>
        if shop.order.number == 1 and bench.packing.placed().is_empty() {
          <text class="coaching" y="262">"Drag wedges against her until she can't move."</text>
        }
        <Wedges/>
        if verdict.marked is some((way, glide)) and glide.pivot() is some(pivot) {
          <Cross pivot={pivot} way={way}/>
        }
      </g>
      if bench.is_sealed { <Lid/> }
    </svg>
    if bench.is_sealed { <Label/> }
    <div class="notice" role="alert">
      if bench.notice is some(notice) { <p>{notice}</p> }
    </div>
  </div>
}

view CatInBox() {
  live cat = bench.packing.cat
  live shift = shaker.glide?.carry(Vector {}, shaker.travel) else Vector {}
  live twist = shaker.glide?.degrees(shaker.travel) else 0.0

  <g id="cat" transform={svg_text.transform(@shift, @twist)}>
    <Figurine pose={@cat.pose} angle={@cat.angle} mood={mood()}/>
    <Cracks cat={@cat}/>
    if verdict.marked is some((way, glide)) {
      <Arrows parcel={bench.packing} glide={glide} way={way} dashed={bench.hinted_move?.to}/>
    }
  </g>
}

fn mood() -> Mood {
  if bench.hand_refusal is some(:fragile(_)) { return :startled }
  if shaker.glide is none { :content } else { :watchful }
}
