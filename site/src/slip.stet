// The packing slip, which says how the parcel stands.
import icons { Icon }
import ./bench
import ./hold { Jolt }
import ./shaker
import ./wiggle
import ./wording

pub view Slip() {
  <aside aria-label="Packing slip">
    <Verdict/>
    <ShakeTest/>
  </aside>
}

view Verdict() {
  <div class="verdict" class.held={shaker.glide is none} role="status">
    if shaker.glide is some(glide) {
      <strong>"She's loose!"</strong>
      <p>{wording.escape(glide)}</p>
    } else {
      <strong>"She's held."</strong>
      <p>"Every slide and twist is blocked."</p>
    }
  </div>
}

view ShakeTest() {
  live held = Jolt.all.count(jolt => bench.packing.escape(jolt) is none)

  <section class="shake">
    <h3>"Shake test " <span>"{@held} of {Jolt.all.size} jolts held"</span></h3>
    <div class="jolts">
      for jolt in Jolt.all { <JoltGauge jolt={jolt}/> }
    </div>
  </section>
}

// This drains as a jolt gets closer to being held. Pressing it shows that jolt's escape.
view JoltGauge(jolt: Jolt) {
  live is_held = bench.packing.escape(jolt) is none
  live percent = max(wiggle.looseness(bench.packing, jolt) * 100.0, 1.0).round()
  live finding = if @is_held { "held" } else { "{@percent.to_fixed(0)}% loose" }

  <button
    class="plain jolt"
    aria-label="Jolt {jolt.name}: {@finding}"
    aria-pressed={shaker.shown_jolt == jolt}
    data-tip="Jolt {jolt.name}: {@finding}"
    disabled={@is_held}
    on.click={shaker.ask(jolt)}
  >
    if not @is_held { <span class="level" style.height="{@percent}%"></span> }
    match jolt {
      :left => <Icon name={icons.arrow_left}/>
      :right => <Icon name={icons.arrow_right}/>
      :up => <Icon name={icons.arrow_up}/>
      :down => <Icon name={icons.arrow_down}/>
      :counterclockwise => <Icon name={icons.rotate_ccw}/>
      :clockwise => <Icon name={icons.rotate_cw}/>
    }
  </button>
}
