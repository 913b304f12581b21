// The picture that the game is played on.
import ./bench
import ./carton { Carton }
import ./escape_marks { EscapeMarks }
import ./figurine { Figurine, Glazes, Mood }
import ./pieces { Tray, Wedges }
import ./shaker
import ./svg_text
import ./vector { Vector }

const top_left = Vector { x: -376.0, y: -346.0 }
const size = Vector { x: 752.0, y: 790.0 }

fn point_of(event: PointerEvent) -> Vector {
  top_left + Vector { x: event.x, y: event.y } * (size.x / event.width)
}

pub view Board() {
  <div class="stage">
    <svg
      id="board"
      class.dragging={bench.in_hand is not none}
      viewBox="{top_left.x} {top_left.y} {size.x} {size.y}"
      role="group"
      aria-label="The box"
      on.pointerdown={if event.button == 0 { bench.press(event.id, point_of(event)) }}
      on.pointermove={bench.move(event.id, point_of(event))}
      on.pointerup={bench.release(event.id)}
      on.pointercancel={bench.lose_pointer(event.id)}
    >
      <Glazes/>
      <Tray/>
      <Carton/>
      <CatInBox/>
      <Wedges/>
    </svg>
    <div class="notice" role="alert">
      if bench.notice is some(notice) { <p>{notice}</p> }
    </div>
  </div>
}

view CatInBox() {
  live shift = shaker.glide?.carry(Vector {}, shaker.travel) else Vector {}
  live twist = shaker.glide?.degrees(shaker.travel) else 0.0

  <g id="cat" transform={svg_text.transform(@shift, @twist)}>
    <Figurine pose={bench.packing.cat.pose} mood={mood()}/>
    if shaker.glide is some(glide) { <EscapeMarks cat={bench.packing.cat} glide={glide}/> }
  </g>
}

fn mood() -> Mood {
  if bench.hand_refusal is some(:fragile(_)) { return :startled }
  if shaker.glide is none { :content } else { :watchful }
}
