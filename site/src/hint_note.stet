// The note that says a hint in words. It's never on the board, so it hides no wedge.
import ./bench
import ./tools
import ./wording

// The status is there even while it's empty, or a screen reader might not announce it.
pub view HintNote() {
  <div id="hint-note" class.showing={bench.hint is not none} tabindex="-1">
    <p role="status">
      if bench.hint is some(hint) { "{wording.suggestion(hint, bench.packing.cat)}" }
    </p>
    if bench.hinted_move is not none {
      <button class="primary" on.click={tools.use(:follow)}>"Do it"</button>
    }
  </div>
}
