// The chosen patch's outline, and its outlet's route to the sea.
import ../land/atlas { sheet }
import ../paint/pen { map_height, map_width }
import ../rules/grid { Cell }
import ../rules/point { per_cell }
import ../state/debrief
import ../state/viewport
import ./routes { Stream }

// The route lies along a painted river, so it's drawn this large even on a phone.
const pixels_per_unit = 0.4

pub view ChosenPatch() {
  chosen = debrief.chosen else return
  border = outline(chosen.patch.cells)

  <svg viewBox="0 0 {map_width} {map_height}" aria-hidden="true">
    <path class="casing" d={border}/>
    <path class="outline" d={border}/>
    <g class="outlet-route">
      <Stream
        journey={chosen.outlet_journey}
        scale={pixels_per_unit / viewport.in_pixels(1.0, viewport.frame_width)}
      />
    </g>
  </svg>
}

// A stroke along each side of a cell that has no cell of the patch beyond it.
fn outline(cells: [Cell]) -> Text {
  corners = Set.of(cells.map(cell => {
    (sheet.column_of(cell) * per_cell, sheet.row_of(cell) * per_cell)
  }))

  var path = ""
  for (x, y) in corners {
    if not corners.has((x, y - per_cell)) { path += "M{x} {y}h{per_cell}" }
    if not corners.has((x, y + per_cell)) { path += "M{x} {y + per_cell}h{per_cell}" }
    if not corners.has((x - per_cell, y)) { path += "M{x} {y}v{per_cell}" }
    if not corners.has((x + per_cell, y)) { path += "M{x + per_cell} {y}v{per_cell}" }
  }

  path
}
