import icons { Icon }
import ../land/readings { describe_spot }
import ../state/edits
import ../state/game
import ../state/keyboard
import ../state/pencil
import ../state/pointer
import ../state/survey
import ../state/tools

pub view Toolbar() {
  <div class="toolbar">
    <div class="segmented" role="group" aria-label="Tool">
      <button
        aria-pressed={tools.in_hand == :pencil}
        disabled={game.round.is_over}
        on.click={tools.pick_up(:pencil)}
      >
        <Icon name={icons.pencil}/>"Pencil"
      </button>
      <button
        aria-pressed={tools.in_hand == :dropper}
        disabled={game.round.drops_left() == 0 or game.round.is_over}
        on.click={tools.pick_up(:dropper)}
      >
        <Icon name={icons.droplet}/>"Test drop"
      </button>
    </div>
    <Altimeter/>
    <div class="edits">
      <button class="ghost" disabled={not edits.can_undo} on.click={pencil.undo()}>
        <Icon name={icons.undo_2}/><span>"Undo"</span>
      </button>
      <button class="ghost" disabled={not edits.can_redo} on.click={pencil.redo()}>
        <Icon name={icons.redo_2}/><span>"Redo"</span>
      </button>
      <button
        class="ghost"
        disabled={game.round.line.is_empty() or game.round.is_over}
        on.click={pencil.clear_line()}
      >
        <Icon name={icons.eraser}/><span>"Clear"</span>
      </button>
    </div>
  </div>
}

// Says how high the map is under the crosshair or the pointer.
view Altimeter() {
  <span
    id="altimeter"
    class="wide-only"
    aria-live={if keyboard.crosshair is none { "off" } else { "polite" }}
  >
    if survey.chart is some(chart) and (keyboard.crosshair else pointer.hovered) is some(cell) {
      {describe_spot(chart.drainage, cell)}
    }
  </span>
}
