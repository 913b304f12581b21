import icons { Icon }
import widgets/dialog
import widgets/shortcuts
import ./ledger
import ./tools { Tool }

pub view HelpButton() {
  var is_open = false

  <button
    class="icon on-mat"
    aria-label="How to play"
    data-tip="How to play"
    on.click={@is_open = true}
  >
    <Icon name={icons.circle_help}/>
  </button>
  if @is_open { <Help on.close={@is_open = false}/> }
}

view Help(on.close) {
  <dialog.Dialog class="help" aria-label="How to pack a cat" on.close={on.close()}>
    <h2 tabindex="-1" autofocus>"How to pack a cat"</h2>
    <ul>
      <li>
        <strong>"Drag wedges against her, "</strong>
        "or tap her outline. Anything gold is too fragile to touch. Each wedge that you leave in "
        "the box costs ${ledger.wedge_price}. Wedges and hints are paid for when she ships."
      </li>
      <li>
        <strong>"A wedge pushes only the way it points. "</strong>
        "Turn it by its white knob. It's pinned to the box, and rocks if she brushes past it."
      </li>
      <li>
        <strong>"Watch her wiggle. "</strong>
        "She acts out an escape that you've left, so point a wedge against the arrows. "
        "Press a red square in the shake test to see how she takes that jolt."
      </li>
      <li>
        <strong>"Earn three stars: "</strong>
        "one for shipping her, one for using only four wedges, and one for a firm grip. "
        "The grip is how well the wedges resist the motion that they resist least."
      </li>
      <li>
        <strong>"Look for her weak way. "</strong>
        "If she's held but the grip isn't firm, thick purple arrows show that motion, "
        "and a cross in a diamond shows what she'd turn about. Aim a wedge more squarely against them."
      </li>
      <li>
        <strong>"Ask the bulb for a hint, for ${ledger.hint_price}. "</strong>
        "It gives one move for your box, and six at most will earn three stars. Press “Do it”, or "
        "carry the wedge in the ring to the dashed one. She may come loose on the way. "
        "A hint is charged whether or not you follow it, but never costs a star."
      </li>
    </ul>
    <shortcuts.Sheet commands={tools.commands(Tool.all)}/>
    <button class="primary" on.click={on.close()}>"Back to the bench"</button>
  </dialog.Dialog>
}
