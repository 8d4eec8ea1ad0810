import icons { Icon }
import ../state/game

pub view Toolbar() {
  <div class="toolbar">
    <div class="segmented" role="group" aria-label="Tool">
      <button
        aria-pressed={game.tool == :pencil}
        disabled={game.round.is_over}
        on.click={game.pick_up(:pencil)}
      >
        <Icon name={icons.pencil}/>"Pencil"
      </button>
      <button
        aria-pressed={game.tool == :dropper}
        disabled={game.round.drops_left() == 0 or game.round.is_over}
        on.click={game.pick_up(:dropper)}
      >
        <Icon name={icons.droplet}/>"Test drop"
      </button>
    </div>
    <div class="edits">
      <button class="ghost" disabled={not game.can_undo} on.click={game.undo_stroke()}>
        <Icon name={icons.undo_2}/><span>"Undo"</span>
      </button>
      <button class="ghost" disabled={not game.can_redo} on.click={game.redo_stroke()}>
        <Icon name={icons.redo_2}/><span>"Redo"</span>
      </button>
      <button
        class="ghost"
        disabled={game.round.line.is_empty() or game.round.is_over}
        on.click={game.clear_line()}
      >
        <Icon name={icons.eraser}/><span>"Clear"</span>
      </button>
    </div>
  </div>
}
