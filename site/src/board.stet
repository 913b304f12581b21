// The picture that the game is played on.
import ./carton { Carton }
import ./figurine { Figurine, Glazes }
import ./vector { Vector }

const top_left = Vector { x: -376.0, y: -346.0 }
const size = Vector { x: 752.0, y: 790.0 }

pub view Board() {
  <svg
    id="board"
    viewBox="{top_left.x} {top_left.y} {size.x} {size.y}"
    role="group"
    aria-label="The box"
  >
    <Glazes/>
    <Carton/>
    <Figurine pose={:sitting} mood={:watchful}/>
  </svg>
}
