// A slice through the ground along a drop's route, in which lakes show as level water.
import ../land/journey { Journey, Waypoint }
import ./drop_color { drop_color }

const width = 260.0
const height = 48.0

pub view Profile(journey: Journey) {
  <svg
    class="profile {journey.sea.name}"
    viewBox="0 0 {width} {height}"
    role="img"
    aria-label="The route seen from the side"
  >
    <polygon class="lakes" points="0,{height} {skyline(journey, it => it.water)}"/>
    <polygon class="ground" points="0,{height} {skyline(journey, it => it.ground)}"/>
    <polyline
      class="water"
      points={skyline(journey, it => it.water)}
      stroke={drop_color(journey.sea)}
    />
  </svg>
}

// The drop starts at the top left corner, and meets the sea at the bottom right.
fn skyline(journey: Journey, height_of: fn(Waypoint) -> F64) -> Text {
  points = journey.waypoints.map(waypoint => {
    x = width * waypoint.kilometers / journey.kilometers()
    y = height * (1.0 - height_of(waypoint) / journey.start().water)
    "{x.to_fixed(1)},{y.to_fixed(1)}"
  })

  points.join(" ")
}
