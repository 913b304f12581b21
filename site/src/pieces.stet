// Draws the tray and the wedges, wherever each one is.
import ./bench
import ./foam { Stance, half_width, length }
import ./focus
import ./shaker
import ./svg_text
import ./target { knob_distance, knob_radius }
import ./tray
import ./vector { Vector }
import ./wedge { Wedge, max_tilt }
import ./wording

const shape = "M0 0L{-length} {half_width}V{-half_width}Z"

pub view Tray() {
  <g class="tray">
    <rect x="-372" y="354" width="744" height="86" rx="16"/>
    <text class="tally" x="-284" y="398">"{bench.packing.placed().size}"</text>
    <text x="-284" y="424">"placed"</text>
    <text class="tally" x="284" y="398">"{bench.packing.left()}"</text>
    <text x="284" y="424">"left of {bench.packing.dealt}"</text>
  </g>
}

pub view Wedges() {
  live turnable = if bench.hand_refusal is none { bench.selected_wedge } else { none }

  <defs>
    <pattern id="pores" width="17" height="15" patternUnits="userSpaceOnUse">
      <path class="pores" d="M3 3h.1M11 5h1M6 10v.6M14 12h.1"/>
    </pattern>
  </defs>
  if @turnable is some(wedge) { <Track wedge={wedge}/> }
  for slot in 0..bench.packing.dealt { <Piece slot={slot} stance={drawn_stance(slot)}/> }

  // This goes on top, since it may be only a small turn from the wedge that's meant.
  if bench.hinted_move?.to is some(wedge) {
    stance = wedge.stance(bench.packing.cat)
    <path class="hint" d={shape} transform={svg_text.transform(stance.tip, stance.angle)}/>
  }
  if @turnable is some(wedge) { <Knob stance={wedge.stance(bench.packing.cat)}/> }
}

// Where each slot's wedge is showing, whether it's at rest, rocking or in hand.
pub fn drawn_stances() -> List<Stance> {
  List.filled_by(bench.packing.dealt, slot => drawn_stance(slot))
}

fn drawn_stance(slot: Int) -> Stance {
  if bench.in_hand?.slot == slot and bench.hand_stance is some(stance) { return stance }
  resting = tray.resting_stance(bench.packing, slot)
  shaker.acted?.stance(resting, shaker.travel) else resting
}

view Piece(slot: Int, stance: Stance) {
  live id: HtmlName = "wedge-{slot}"
  live is_in_hand = bench.in_hand?.slot == slot
  live is_marked = bench.hinted_move?.slot == slot
  live whereabouts = wording.whereabouts(bench.packing.cat, bench.packing.slots[slot])

  <g
    id={@id}
    class="wedge"
    class.selected={bench.selected == slot and bench.selected_wedge is not none}
    class.marked={@is_marked}
    class.refused={@is_in_hand and bench.hand_refusal is not none}
    transform={svg_text.transform(stance.tip, stance.angle)}
    role="img"
    aria-label="Wedge {slot + 1}, {@whereabouts}{if @is_marked { ", marked" } else { "" }}"
    tabindex={if bench.packing.slots[slot] is none or bench.is_sealed { -1 } else { 0 }}
    on.mousedown={focus.note_press(@id)}
    on.focus={if focus.is_new_to(@id) { bench.select(slot) }}
  >
    if @is_marked { <circle class="mark" cx="-35" r="41"/> }
    <path class="halo" d={shape}/>
    <path class="focus-ring" d={shape}/>
    <path class="foam" d={shape}/>
    <path d={shape} fill="url(#pores)"/>
    <circle class="pin" cx={-foam.pin_distance} r="5.5"/>
  </g>
}

// The handle that turns a wedge.
view Knob(stance: Stance) {
  <g class="knob" transform={svg_text.transform(stance.behind(knob_distance), stance.angle)}>
    <circle r={knob_radius}/>
    <path class="chevrons" d="M-4-3 0-8 4-3M-4 3 0 8 4 3"/>
  </g>
}

// The knob's stem, and how far it can go. These can't be pressed, so they lie under the wedges.
view Track(wedge: Wedge) {
  live stance = wedge.stance(bench.packing.cat)
  live end = Stance { tip: Vector {}, angle: F64(max_tilt) }.behind(knob_distance)

  <g class="track" transform={svg_text.transform(@stance.tip, @stance.angle - F64(wedge.tilt))}>
    radius = knob_distance
    <path class="arc" d="M{@end.x} {@end.y}A{radius} {radius} 0 0 0 {@end.x} {-@end.y}"/>
    <path class="stem" transform="rotate({wedge.tilt})" d="M{-radius} 0H{-length}"/>
  </g>
}
