// Paints the storm. Each frame fades the one before, which gives the drops their tails.
import browser
import math { tau }
import vectors { Vec2 }
import ../land/atlas { map_height, map_width, sheet }
import ../rules/grid { Cell }
import ../rules/point { center_of, per_cell }
import ../rules/storm { Drop, Storm }
import ../rules/terrain { Sea }
import ./pen { Pen }

// A drop drifts out to sea for this many ticks before it's gone.
pub const drift_ticks = 16

table glow(sea: Sea) -> Str {
  :west => "#4db2ff"
  :east => "#ff9d2e"
}

// `phase` is how far the storm is from this tick to the next, and `seconds` is the frame's length.
pub fn paint_rain(pen: Pen, storm: Storm, phase: F64, seconds: F64) {
  fade(pen, 1.0 - (-9.0 * seconds).exp())
  for sea in Sea.all { paint_right_drops(pen, storm, phase, sea) }
  for sea in Sea.all { paint_wrong_drops(pen, storm, phase, sea) }
}

fn fade(pen: Pen, share: F64) {
  pen.global_composite_operation = :destination_out
  pen.fill_style = "rgb(0 0 0 / {share})"
  pen.fill_rect(0, 0, map_width, map_height)
  pen.global_composite_operation = :source_over
}

fn paint_right_drops(pen: Pen, storm: Storm, phase: F64, claimed: Sea) {
  pen.fill_style = glow(claimed)
  pen.global_alpha = 0.7
  for drop in storm.drops {
    if drop.claimed != claimed or storm.drainage.sea_of(drop.cell) != claimed { continue }
    place = place_of(storm, drop, phase) else continue
    pen.fill_rect(place.x - 2.5, place.y - 2.5, 5, 5)
  }

  pen.global_alpha = 1
}

// A wrong drop keeps the color that it was claimed for, but is large, with a white heart. When it
// reaches the sea, the cell that it fell on lights up.
fn paint_wrong_drops(pen: Pen, storm: Storm, phase: F64, claimed: Sea) {
  var places = List<Vec2<F64>>()
  pen.fill_style = glow(claimed)
  for drop in storm.drops {
    if drop.claimed != claimed or storm.drainage.sea_of(drop.cell) == claimed { continue }
    if place_of(storm, drop, phase) is some(place) { places.push(place) }
    if storm.sea_reached(drop) is not none {
      origin = center_of(sheet, drop.origin)
      pen.fill_rect(origin.x - 4, origin.y - 4, 8, 8)
    }
  }

  // Each drop covers the hearts of those before it, so that a crowded river keeps its color.
  for place in places {
    dot(pen, place, 9.0, glow(claimed))
    dot(pen, place, 3.0, "white")
  }
}

fn dot(pen: Pen, place: Vec2<F64>, radius: F64, color: Str) {
  pen.fill_style = color
  pen.begin_path()
  pen.arc(place.x, place.y, radius, 0, tau)
  pen.fill()
}

// This is none before a drop falls, and after it has drifted away.
fn place_of(storm: Storm, drop: Drop, phase: F64) -> Vec2<F64>? {
  ticks_at_sea = storm.tick - drop.falls_at - drop.steps
  if not 0 <= ticks_at_sea < drift_ticks { return none }
  (before, here) = (middle(drop.previous), middle(drop.cell))
  scatter = scatters[drop.origin * 97 % scatters.size]
  if storm.sea_reached(drop) is not none {
    drift = (F64(ticks_at_sea) + phase).sqrt()
    return before.mix(here, 0.5 + 0.8 * drift) + scatter * (1.0 + 2.5 * drift)
  }

  // This is the same curve that a test drop's route is drawn with.
  after = middle(storm.drainage.flows[drop.cell].next)
  before.mix(here, 0.5 + phase / 2.0).mix(here.mix(after, phase / 2.0), phase) + scatter
}

fn middle(cell: Cell) -> Vec2<F64> {
  center = center_of(sheet, cell)
  Vec2 { x: F64(center.x), y: F64(center.y) }
}

// Each drop keeps a little to one side, so that rivers have some width. The places are worked out
// once, on a sunflower's spiral, which fills a disk evenly.
const scatters = List.filled_by(251, i => {
  angle = 2.4 * F64(i)
  Vec2 { x: angle.cos(), y: angle.sin() } * (0.4 * F64(per_cell) * (F64(i) / 251.0).sqrt())
})
