// The routes of single drops, and the keyboard's crosshair, over the map.
import ../land/atlas { map_height, map_width, sheet }
import ../land/journey { Journey }
import ../rules/point { center_of }
import ../state/journeys
import ../state/keyboard
import ../state/viewport
import ./drop_color { drop_color }

// A pin is this tall on a phone. Any nearer the top of the map, it hangs below its drop.
const tallest_pin = 160

// Routes and pins are drawn this much smaller, so that they keep their size on screen.
live shrink = 1.0 / viewport.scale

pub view Routes() {
  <svg viewBox="0 0 {map_width} {map_height}" aria-hidden="true">
    for i, tested in journeys.tested key i { <TestDrop journey={tested} number={i + 1}/> }
    if journeys.followed is some(followed) {
      start = center_of(sheet, followed.start().cell)
      <g class="followed {followed.sea.name}">
        <Stream journey={followed} scale={@shrink}/>
        <circle
          cx={start.x}
          cy={start.y}
          r={14.0 * @shrink}
          stroke-width={5.0 * @shrink}
          fill={drop_color(followed.sea)}
        />
      </g>
    }
    if keyboard.crosshair is some(cell) {
      aim = center_of(sheet, cell)
      <path
        class="crosshair"
        class.down={keyboard.is_pencil_down}
        d="M{aim.x} {aim.y} m-50 0h36 m28 0h36 m-50 -50v36 m0 28v36"
      />
      if keyboard.is_pencil_down {
        <circle class="nib" cx={aim.x} cy={aim.y} r="20" stroke-width="5"/>
      }
    }
  </svg>
}

view TestDrop(journey: Journey, number: Int) {
  live start = center_of(sheet, journey.start().cell)
  live is_hanging = @start.y < tallest_pin

  <g class="test-drop {journey.sea.name}">
    <Stream journey={journey} scale={@shrink}/>
    <g transform="translate({@start.x} {@start.y}) scale({@shrink})">
      <g class="pin">
        <path
          d="M0 0 C-14 -22 -30 -34 -30 -56 a30 30 0 0 1 60 0 C30 -34 14 -22 0 0Z"
          fill={drop_color(journey.sea)}
          stroke-width="5"
          transform="rotate({if @is_hanging { 180 } else { 0 }})"
        />
        <text y={if @is_hanging { 70 } else { -42 }}>
          {number}
        </text>
      </g>
    </g>
  </g>
}

pub view Stream(journey: Journey, scale: F64) {
  live outline = course(journey)

  <path class="bank" d={@outline} stroke-width={17.0 * scale} pathLength="1"/>
  <path
    class="stream"
    d={@outline}
    stroke={drop_color(journey.sea)}
    stroke-width={9.0 * scale}
    pathLength="1"
  />
}

// A curve that rounds off each turn from one cell to the next.
fn course(journey: Journey) -> Text {
  centers = journey.waypoints.map(waypoint => center_of(sheet, waypoint.cell))
  var path = "M{centers[0].x} {centers[0].y}"
  for i, turn in centers {
    next = centers.get(i + 1) else turn
    path += " Q{turn.x} {turn.y} {(turn.x + next.x) / 2} {(turn.y + next.y) / 2}"
  }

  path
}
