// A line as straight legs. Most of a line's points only fill in a leg, so this is much shorter.
import ../rules/point { Point }

const most_steps = 256
const origin = Point { x: 0, y: 0 }

pub type StepCount = Int where 1 <= it <= most_steps

// A leg starts where the last one ended, and has a point at the end of each of its even steps.
pub data Leg { to: Point, steps: StepCount }

pub fn legs_of(line: [Point]) -> List<Leg> {
  var legs = List<Leg>(), done = 0
  while done < line.size {
    leg = longest_leg(legs.last()?.to else origin, line[done..])
    legs.push(leg)
    done += leg.steps
  }

  legs
}

fn longest_leg(from: Point, ahead: [Point]) -> Leg {
  require ahead.size > 0

  for steps in reverse 2..=min(ahead.size, most_steps) {
    leg = Leg { to: ahead[steps - 1], steps }
    if leg.is_start_of(from, ahead) { return leg }
  }

  Leg { to: ahead[0], steps: 1 }
}

fn Leg.is_start_of(self, from: Point, ahead: [Point]) -> Bool {
  for i in 0..@steps {
    if @point_after(from, i + 1) != ahead[i] { return false }
  }

  true
}

pub fn line_along(legs: [Leg]) -> List<Point> {
  var line = List<Point>(), from = origin
  for leg in legs {
    line.append(List.filled_by(leg.steps, i => leg.point_after(from, i + 1)))
    from = leg.to
  }

  line
}

// This rounds as the pencil does. It's kept apart, since links that have been sent rely on it.
fn Leg.point_after(self, from: Point, step: Int) -> Point {
  require 1 <= step <= @steps

  Point {
    x: from.x + (@to.x - from.x) * step / @steps,
    y: from.y + (@to.y - from.y) * step / @steps,
  }
}
