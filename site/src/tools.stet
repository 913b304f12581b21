// The buttons under the box and the keys. Between them they do all that dragging does.
import icons { Icon }
import widgets/shortcuts { Command, Keys }
import ./bench
import ./ledger
import ./till

const spots_per_step = 3
const degrees_per_step = 5

pub table Tool | label: Str                             | keys: Keys {
  add          | "Add a wedge"                          | "n"
  move_back    | "Move counterclockwise around her"     | "left"
  move_on      | "Move clockwise around her"            | "right"
  turn_back    | "Turn the wedge counterclockwise"      | "up"
  turn_on      | "Turn the wedge clockwise"             | "down"
  nudge_back   | "Move a little counterclockwise"       | "shift+left"
  nudge_on     | "Move a little clockwise"              | "shift+right"
  tweak_back   | "Turn a little counterclockwise"       | "shift+up"
  tweak_on     | "Turn a little clockwise"              | "shift+down"
  remove       | "Put the wedge back"                   | "backspace"
  undo         | "Undo"                                 | "mod+z"
  redo         | "Redo"                                 | "mod+shift+z"
  clear        | "Put every wedge back"                 | ""
  hint         | "Show a hint for ${ledger.hint_price}" | "h"
  follow       | "Do what the hint says"                | "d"
  let_go       | "Let go of the wedge"                  | "escape"
}

var listener = shortcuts.Listener()

pub fn commands(tools: [Tool]) -> List<Command<Tool>> {
  tools.map(tool => Command { id: tool, label: tool.label, keys: tool.keys })
}

pub fn press_key(event: KeyEvent) {
  all = commands(Tool.all) + [Command { id: Tool.remove, label: "", keys: "delete" }]
  if @listener.press(event, all.filter(command => can_use(command.id))) is some(tool) { use(tool) }
}

fn can_use(tool: Tool) -> Bool {
  if bench.is_sealed { return false }
  match tool {
    :add => bench.packing.left() > 0
    :move_back | :move_on | :turn_back | :turn_on | :remove => bench.selected_wedge is not none
    :nudge_back | :nudge_on | :tweak_back | :tweak_on => bench.selected_wedge is not none
    :undo => bench.can_undo
    :redo => bench.can_redo
    :clear => bench.packing.left() < bench.packing.dealt
    :hint => true
    :follow => bench.hinted_move is not none
    :let_go => bench.selected is not none
  }
}

pub fn use(tool: Tool) {
  match tool {
    :add => bench.add()
    :move_back => bench.slide(-spots_per_step)
    :move_on => bench.slide(spots_per_step)
    :turn_back => bench.turn(-degrees_per_step)
    :turn_on => bench.turn(degrees_per_step)
    :nudge_back => bench.slide(-1)
    :nudge_on => bench.slide(1)
    :tweak_back => bench.turn(-1)
    :tweak_on => bench.turn(1)
    :remove => bench.remove()
    :undo => bench.step_back()
    :redo => bench.step_forward()
    :clear => bench.clear()
    :hint => till.ask_for_hint()
    :follow => bench.follow_hint()
    :let_go => bench.let_go()
  }
}

pub view Toolbar() {
  <div class="tools" role="group" aria-label="Tools">
    <div>
      <ToolButton tool={:add}><Icon name={icons.plus}/></ToolButton>
      <ToolButton tool={:move_back}><Icon name={icons.chevron_left}/></ToolButton>
      <ToolButton tool={:move_on}><Icon name={icons.chevron_right}/></ToolButton>
      <ToolButton tool={:turn_back}><Icon name={icons.rotate_ccw}/></ToolButton>
      <ToolButton tool={:turn_on}><Icon name={icons.rotate_cw}/></ToolButton>
      <ToolButton tool={:remove}><Icon name={icons.minus}/></ToolButton>
    </div>
    <div>
      <ToolButton tool={:undo}><Icon name={icons.undo_2}/></ToolButton>
      <ToolButton tool={:redo}><Icon name={icons.redo_2}/></ToolButton>
      <ToolButton tool={:clear}><Icon name={icons.eraser}/></ToolButton>
      <ToolButton tool={:hint}><Icon name={icons.lightbulb}/></ToolButton>
    </div>
  </div>
}

view ToolButton(tool: Tool, children: view()) {
  <button
    class="icon on-mat"
    aria-label={tool.label}
    data-tip={tool.label}
    disabled={not can_use(tool)}
    on.click={use(tool)}
  >
    children()
  </button>
}
