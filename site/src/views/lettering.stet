// The names and heights that are printed on the map.
import ../labels/labels { contour_labels, roomiest_row }
import ../land/atlas { map_height, map_width, sheet }
import ../land/readings { sea_name }
import ../paint/relief { bold_contour_meters }
import ../rules/drainage { Drainage }
import ../rules/point { center_of, per_cell }
import ../rules/terrain { Sea, meter }
import ../state/survey
import ../state/viewport

// A summit's label is this high on the whole map, unless that would be too few pixels to read.
// labels/obstacles.stet has the room that it takes.
const summit_font = 32.0
const least_summit_pixels = 11.0

// A contour figure is smaller, and is never scaled up by more than a summit's label is.
const contour_font = 27.0

pub view Lettering(drainage: Frozen<Drainage>) {
  live summit_scale = max(
    1.0 / viewport.scale,
    least_summit_pixels / viewport.in_pixels(summit_font, viewport.frame_width),
  )
  live contour_scale = min(1.0, @summit_scale)

  <svg viewBox="0 0 {map_width} {map_height}" aria-hidden="true">
    for label in contour_labels(drainage, bold_contour_meters, survey.peaks) {
      at = center_of(sheet, label.cell)
      <text
        class="contour"
        transform="translate({at.x} {at.y}) rotate({label.degrees}) scale({@contour_scale})"
        font-size={contour_font}
      >
        {label.meters}
      </text>
    }
    for peak in survey.peaks {
      at = center_of(sheet, peak)
      <g
        class="summit"
        transform="translate({at.x} {at.y}) scale({@summit_scale})"
        font-size={summit_font}
      >
        <path d="M0 -13 L12 9 H-12Z"/>
        <text x="20">{((drainage.terrain.heights[peak] + meter / 2) / meter).with_commas()}</text>
      </g>
    }
  </svg>
}

// These lie over the storm, and are lit while it lasts.
pub view SeaNames(drainage: Frozen<Drainage>, is_lit: Bool) {
  <svg class.lit={is_lit} viewBox="0 0 {map_width} {map_height}" aria-hidden="true">
    for sea in Sea.all {
      (x, turn) = if sea == :west { (4 * per_cell, -90) } else { (map_width - 4 * per_cell, 90) }
      y = roomiest_row(drainage.terrain, sea) * per_cell
      <text
        class="sea {sea.name}"
        transform="translate({x} {y}) rotate({turn})"
        fill={name_color(sea, is_lit)}
      >
        {sea_name(sea)}
      </text>
    }
  </svg>
}

table name_color(sea: Sea, is_lit: Bool) -> Literal {
  :west | false => "#0d4ba0"
  :east | false => "#9c3d00"
  :west | true  => "#a8d8ff"
  :east | true  => "#ffcb91"
}
