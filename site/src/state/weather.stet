// Runs the storm, and keeps count for the panel.
import ../paint/pen { Pen }
import ../paint/rain { drift_ticks, paint_rain }
import ../rules/drainage { Drainage }
import ../rules/guess
import ../rules/storm { Storm, Tally }
import ./game
import ./survey
import ./viewport

const ticks_per_second = 24.0

// The storm's front moves south a row at each tick, and it rains for this long behind it.
const shower_ticks = 45

var is_started = false
pub var tally = Tally {}

pub live is_raining = @is_started and game.round.is_over

// The answer is shown once the storm has passed.
pub live has_cleared = game.round.is_over and not @is_raining

// The round is over at once, so skipping the storm or leaving during it changes nothing.
pub fn start() {
  game.end_round()
  viewport.show_all()
  @tally = Tally {}
  @is_started = true
}

pub fn stop() { @is_started = false }

task follow_the_map {
  restart on survey.id

  stop()
}

pub fn play(pen: Pen, drainage: Drainage) {
  grid = drainage.terrain.grid
  falls_at =
    List.filled_by(grid.cell_count(), cell => grid.row_of(cell) + Random.below(shower_ticks))
  var storm = Storm(drainage, guess.sides(grid, game.round.line), falls_at)
  var last_frame = await Window.next_frame(), phase = 0.0, calm_ticks = 0
  while calm_ticks < drift_ticks {
    now = await Window.next_frame()

    // A hidden tab gets no frames, so a long gap counts as a short one.
    seconds = min(now - last_frame, 250.0) / 1000.0
    last_frame = now
    phase += seconds * ticks_per_second
    while phase >= 1.0 {
      phase -= 1.0
      storm.advance()
      @tally = storm.tally()
      if storm.is_over() { calm_ticks += 1 }
    }

    paint_rain(pen, storm, phase, seconds)
  }

  stop()
}
