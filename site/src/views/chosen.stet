// The chosen patch's outline, and its outlet's route to the sea.
import ../land/atlas { map_height, map_width, sheet }
import ../rules/point { per_cell }
import ../state/debrief
import ../state/viewport
import ./routes { Stream }

// The route lies along a painted river, so it's drawn this large even on a phone.
const pixels_per_unit = 0.4

pub view ChosenPatch() {
  chosen = debrief.chosen else return
  corners = Set.of(chosen.patch.cells.map(cell => {
    (sheet.column_of(cell) * per_cell, sheet.row_of(cell) * per_cell)
  }))

  border = outline(corners)

  <svg viewBox="0 0 {map_width} {map_height}" aria-hidden="true">
    // The line and the divide run along the border, so the outline shows just outside them.
    <clipPath id="outside-patch"><path d={surroundings(corners)} clip-rule="evenodd"/></clipPath>
    <g clip-path="url(#outside-patch)">
      <path class="casing" d={border}/>
      <path class="outline" d={border}/>
    </g>
    <g class="outlet-route">
      <Stream
        journey={chosen.outlet_journey}
        scale={pixels_per_unit / viewport.in_pixels(1.0, viewport.frame_width)}
      />
    </g>
  </svg>
}

// A stroke along each side of a cell that has no cell of the patch beyond it.
fn outline(corners: Set<(Int, Int)>) -> Text {
  var path = ""
  for (x, y) in corners {
    if not corners.has((x, y - per_cell)) { path += "M{x} {y}h{per_cell}" }
    if not corners.has((x, y + per_cell)) { path += "M{x} {y + per_cell}h{per_cell}" }
    if not corners.has((x - per_cell, y)) { path += "M{x} {y}v{per_cell}" }
    if not corners.has((x + per_cell, y)) { path += "M{x + per_cell} {y}v{per_cell}" }
  }

  path
}

// The whole map, with a hole for each run of the patch's cells along a row.
fn surroundings(corners: Set<(Int, Int)>) -> Text {
  var path = "M0 0H{map_width}V{map_height}H0z"
  for (x, y) in corners {
    if corners.has((x - per_cell, y)) { continue }
    var end = x
    while corners.has((end, y)) { end += per_cell }
    path += "M{x} {y}H{end}v{per_cell}H{x}z"
  }

  path
}
