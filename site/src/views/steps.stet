// The panel that leads the player through a round.
import ../land/atlas { sheet }
import ../rules/tracing
import ../state/game

pub view Steps() {
  live is_complete = tracing.is_complete(sheet, game.round.line)

  <ol class="steps">
    <li class.done={@is_complete}>
      <h2>"Trace the divide"</h2>
      <p id="line-hint">
        if game.round.line.is_empty() {
          "Drag from the top of the map to the bottom, along the ridge that parts the rain. It "
          "never crosses a valley."
        } else if @is_complete {
          "Blue land is your guess for west, and orange for east. To change a stretch, draw it "
          "again."
        } else {
          "Carry on from a ring, by dragging or tapping. Until you do, the dashes count as your "
          "line."
        }
      </p>
    </li>
  </ol>
}
