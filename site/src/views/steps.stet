// The panel that leads the player through a round.
import icons { Icon }
import ../land/atlas { sheet }
import ../rules/round { Refusal, test_drop_limit }
import ../rules/tracing
import ../state/game
import ../state/journeys
import ../state/pencil
import ../state/survey
import ../state/tools
import ../state/weather
import ./drop_color { drop_color }
import ./profile { Profile }

pub view Steps() {
  live is_complete = tracing.is_complete(sheet, game.round.line)

  <ol class="steps">
    <li class.done={@is_complete}>
      <h2>"Trace the divide"</h2>
      <p id="line-hint" aria-live="polite">
        if game.round.line.is_empty() {
          "Drag from the top of the map to the bottom, along the ridge that parts the rain. It "
          "never crosses a stream."
        } else if pencil.has_slipped {
          "That stroke was too far off, so nothing changed. Draw nearer the line to change a "
          "stretch."
        } else if @is_complete {
          "Blue land is your guess for west, and orange for east. To change a stretch, draw it "
          "again."
        } else {
          "Carry on from a ring, by dragging or tapping. Until you do, the dashes count as your "
          "line."
        }
      </p>
    </li>
    <li class.done={game.round.drops_left() == 0}>
      <h2>"Test a doubtful valley"</h2>
      <DropsLeft/>
      <p id="drop-news" role="status">
        if tools.refusal is some(refusal) {
          {excuse(refusal)}
        } else if journeys.tested.last() is some(latest) {
          "Drop {journeys.tested.size}: {latest.story()}"
        } else {
          "Choose Test drop and tap the land. A lake spills over its lowest edge."
        }
      </p>
      if journeys.tested.last() is some(latest) { <Profile journey={latest}/> }
    </li>
    <li>
      <h2>"Let it rain"</h2>
      <button
        class="primary"
        disabled={game.round.line.is_empty() or survey.chart is none}
        on.click={weather.start()}
      >
        <Icon name={icons.cloud_rain_wind}/>"Call the storm"
      </button>
    </li>
  </ol>
}

table excuse(refusal: Refusal) -> Str {
  :in_the_sea     => "That's the sea already. Try the land: no drop was spent."
  :already_tested => "You've tested that very spot, so no drop was spent."
  :none_left      => "You've spent all your test drops."
  :round_is_over  => "The storm has been, so this round is over."
}

view DropsLeft() {
  <div class="drops">
    for i in 0..test_drop_limit {
      if journeys.tested.get(i) is some(spent) {
        <span
          class="drop {spent.sea.name}"
          style.background-color={drop_color(spent.sea)}
          role="img"
          aria-label="Drop {i + 1} ran {spent.sea.name}"
        >
          {i + 1}
        </span>
      } else {
        <span class="drop"></span>
      }
    }
    <span id="drops-left">"{game.round.drops_left()} left"</span>
  </div>
}
