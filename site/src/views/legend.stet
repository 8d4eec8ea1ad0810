// The strip under the map, which says what its marks mean.
import ../land/atlas { cell_meters, sheet }
import ../paint/relief { bold_contour_meters, contour_meters }
import ../state/viewport
import ../state/weather

pub view Legend() {
  <div class="legend">
    <ul aria-label="Legend">
      if weather.has_cleared {
        <li><span class="key divide"></span>"True divide"</li>
        <li><span class="key line"></span>"Your line"</li>
        <li><span class="key mistake"></span>"Wrong side"</li>
      } else {
        <li><span class="key contour"></span>"Every {contour_meters} m"</li>
        <li><span class="key contour bold"></span>"Every {bold_contour_meters} m"</li>
        <li><span class="key lake"></span>"Lake"</li>
      }
    </ul>
    <ScaleBar/>
  </div>
}

view ScaleBar() {
  live kilometers = if viewport.scale < 1.9 { 10 } else { 5 }
  live share = F64(@kilometers * 1000) / F64(sheet.columns * cell_meters) * viewport.scale

  <div class="scale" style.width="{100.0 * @share}%">"{@kilometers} km"</div>
}
