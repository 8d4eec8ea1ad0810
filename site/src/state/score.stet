// How the player's line did, once the storm has been called.
import ../land/atlas { map_width, sheet }
import ../rules/guess
import ../rules/point { Point }
import ../rules/verdict { Verdict, judge }
import ./game
import ./survey

pub live verdict = if game.round.is_over { verdict_on(game.round.line) } else { none }

// Most cells are easy, so this gives the player's score something to be measured against.
pub live ruler_verdict = verdict_on([Point { x: map_width / 2, y: 0 }])

fn verdict_on(points: [Point]) -> Verdict? {
  chart = try survey.chart
  judge(chart.drainage, guess.sides(sheet, points))
}
