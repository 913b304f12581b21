// Draws the cardboard box from above.
import ./foam { box }

const wall = 16.0
const flap = 36.0

pub view Carton(is_closed: Bool) {
  <g class.closed={is_closed} aria-hidden="true">
    <defs>
      <pattern id="flutes" width="12" height="12" patternUnits="userSpaceOnUse">
        <rect class="flute" width="5" height="12"/>
      </pattern>
      <radialGradient id="floor" r="0.75">
        <stop offset="0.35" stop-color="#b3865a"/>
        <stop offset="1" stop-color="#8a5f38"/>
      </radialGradient>
    </defs>
    <rect x={-box.x} y={-box.y} width={box.x * 2.0} height={box.y * 2.0} fill="url(#floor)"/>
    <rect x={-box.x} y={-box.y} width={box.x * 2.0} height={box.y * 2.0} fill="url(#flutes)"/>
    <path class="seam" d="M{-box.x} 0H{box.x}"/>
    <Side angle={0} half_length={box.x} distance={box.y} words="FRAGILE · CHINA · FRAGILE"/>
    <Side angle={90} half_length={box.y} distance={box.x} words="DO NOT SHAKE"/>
    <Side angle={180} half_length={box.x} distance={box.y} words="THIS WAY UP"/>
    <Side angle={270} half_length={box.y} distance={box.x} words="ONE (1) CAT"/>
  </g>
}

// A wall and its open flap. It's drawn as the top one, and then turned into place.
view Side(angle: Int, half_length: F64, distance: F64, words: Str) {
  live end = half_length + wall

  <g transform="rotate({angle}) translate(0 {-distance - wall})">
    <path
      class="wall"
      class.shaded={angle == 0 or angle == 270}
      d="M{-@end} 0H{@end}L{half_length} {wall}H{-half_length}Z"
    />
    <g class="open-flap">
      <path class="flap" d="M{-@end} 0H{@end}l-12 {-flap}H{12.0 - @end}Z"/>
      <text class="print" y="-12">{words}</text>
    </g>
  </g>
}

// The flaps fold shut, and a strip of tape runs along the join.
pub view Lid() {
  (width, height) = (box.x + wall, box.y + wall)

  <g aria-hidden="true">
    for angle in [0, 180] {
      <g transform="rotate({angle}) translate(0 {-height})">
        <g class="lid">
          <rect class="flap" x={-width} width={width * 2.0} height={height}/>
          <rect x={-width} width={width * 2.0} height={height} fill="url(#flutes)"/>
          <text class="print" y="76">"FRAGILE"</text>
        </g>
      </g>
    }
    <path class="tape" d="M{-width} 0H{width}" pathLength="1"/>
  </g>
}
