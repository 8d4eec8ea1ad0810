// The debrief, which only exists while the score is showing.
import ../land/atlas { sheet }
import ../land/lesson
import ../rules/guess
import ../rules/patch { Patch }
import ./game
import ./survey
import ./weather

pub live patches: List<Patch> = match survey.chart {
  some(chart) if weather.has_cleared =>
    patch.patches(chart.drainage, guess.sides(sheet, game.round.line))
  else => []
}

pub live entries = lesson.entries(@patches)
