// The packing slip, which says how the parcel stands.
import icons { Icon }
import ./bench
import ./hold { Jolt }
import ./ledger
import ./shaker
import ./shop
import ./till
import ./verdict
import ./wiggle
import ./wording

// The grip that fills the gauge. Four wedges can reach a little over 40.
const full_gauge = 50

pub view Slip() {
  <aside aria-label="Packing slip">
    <hgroup>
      <p class="order">"Order {shop.order.number}, to {shop.order.terms.city}"</p>
      <h2>{shop.order.terms.name}</h2>
      <p class="remark">{shop.order.terms.remark}</p>
    </hgroup>
    <Verdict/>
    <ShakeTest/>
    <GripGauge/>
    <Charges/>
    <Goals/>
    <button
      class="ship"
      class.primary={bench.packing.passes()}
      disabled={bench.is_sealed}
      on.click={till.ship()}
    >
      <Icon name={icons.truck}/>
      if bench.is_sealed { "Shipped" } else { "Ship her" }
    </button>
  </aside>
}

view Verdict() {
  <div class="verdict" class.held={shaker.escape is none} role="status">
    if shaker.escape is some(escape) {
      <strong>"She's loose!"</strong>
      <p>{wording.escape(escape.glide)}</p>
    } else {
      <strong>"She's held."</strong>
      <p>{verdict.weak_glide.map(wording.weak_way) else "Every slide and twist is blocked."}</p>
    }
  </div>
}

view ShakeTest() {
  live held = Jolt.all.count(jolt => bench.packing.escape(jolt) is none)

  <section class="shake">
    <h3>"Shake test " <span>"{@held} of {Jolt.all.size} jolts held"</span></h3>
    <div class="jolts">
      for jolt in Jolt.all { <JoltGauge jolt={jolt}/> }
    </div>
  </section>
}

// This drains as a jolt gets closer to being held. Pressing it shows that jolt's escape.
view JoltGauge(jolt: Jolt) {
  live is_held = bench.packing.escape(jolt) is none
  live percent = max(wiggle.looseness(bench.packing, jolt) * 100.0, 1.0).round()
  live finding = if @is_held { "held" } else { "{@percent.to_fixed(0)}% loose" }

  <button
    class="plain jolt"
    aria-label="Jolt {jolt.name}: {@finding}"
    aria-pressed={shaker.escape?.jolt == jolt}
    data-tip="Jolt {jolt.name}: {@finding}"
    disabled={@is_held}
    on.click={shaker.ask(jolt)}
  >
    if not @is_held { <span class="level" style.height="{@percent}%"></span> }
    match jolt {
      :left => <Icon name={icons.arrow_left}/>
      :right => <Icon name={icons.arrow_right}/>
      :up => <Icon name={icons.arrow_up}/>
      :down => <Icon name={icons.arrow_down}/>
      :counterclockwise => <Icon name={icons.rotate_ccw}/>
      :clockwise => <Icon name={icons.rotate_cw}/>
    }
  </button>
}

view GripGauge() {
  live firm_grip = shop.order.terms.firm_grip

  <section class="grip" class.firm={till.bill.is_firm}>
    <h3>"Grip {verdict.grip} " <span>"{@firm_grip} earns a ${ledger.tip} tip"</span></h3>
    <div class="gauge" aria-hidden="true">
      <div class="filled" style.width="{min(100 * verdict.grip / full_gauge, 100)}%"></div>
      <div class="goal" style.left="{100 * @firm_grip / full_gauge}%"></div>
    </div>
  </section>
}

// The stars that she'd earn if she were shipped now.
view Goals() {
  live passes = bench.packing.passes()

  <ul class="goals">
    <Goal is_met={@passes}>"Held still"</Goal>
    <Goal is_met={@passes and till.bill.is_thrifty()}>"Four wedges"</Goal>
    <Goal is_met={till.bill.is_firm}>"Firm grip"</Goal>
  </ul>
}

view Goal(is_met: Bool, children: view()) {
  <li class.met={is_met}>
    <span class="star" role="img" aria-label={if is_met { "Met" } else { "Not met" }}>
      {wording.star(is_met)}
    </span>
    <span class="aim">children()</span>
  </li>
}

view Charges() {
  live bill = till.bill
  live kept: Int? = if bench.packing.passes() { @bill.profit() } else { none }

  <dl>
    <Charge amount={ledger.fee}>"Packing fee"</Charge>
    <Charge amount={-@bill.foam_cost()}>
      "{@bill.wedges.with_noun("wedge", "wedges")} at ${ledger.wedge_price}"
    </Charge>
    <Charge amount={-@bill.hint_cost()}>
      "{@bill.hints.with_noun("hint", "hints")} at ${ledger.hint_price}"
    </Charge>
    <Charge amount={@bill.earned_tip()}>"Tip"</Charge>
    <Charge amount={@kept}>"You keep"</Charge>
  </dl>
}

view Charge(amount: Int?, children: view()) {
  <div class="charge"><dt>children()</dt><dd>{amount.map(wording.dollars) else "—"}</dd></div>
}
