// A line as straight legs. Most of a line's points only fill in a leg, so this is much shorter.
import ../rules/point { Point }

const most_steps = 256
const origin = Point { x: 0, y: 0 }

pub type StepCount = Int where 1 <= it <= most_steps

// A leg starts where the last one ended, and has a point at the end of each of its even steps.
pub data Leg { to: Point, steps: StepCount }

pub spec fn walk(legs: [Leg]) -> [Point] {
  last = legs.last() else return []
  earlier = legs[..legs.size - 1]
  from = earlier.last()?.to else origin
  walk(earlier) + range_list(0, last.steps).map(i => last.point_after(from, i + 1))
}

pub fn legs_of(line: [Point]) -> List<Leg> {
  claim walk(result) == line
  claim every leg in result { line.has(leg.to) }
  claim never panics

  var legs = List<Leg>(), done = 0
  while done < line.size {
    invariant 0 <= done <= line.size and walk(legs) == line[..done]

    leg = longest_leg(legs.last()?.to else origin, line[done..])
    legs.push(leg)
    done += leg.steps
  }

  legs
}

fn longest_leg(from: Point, ahead: [Point]) -> Leg {
  require ahead.size > 0
  claim result.steps <= ahead.size and result.to == ahead[result.steps - 1]
  claim every i in 0..result.steps { result.point_after(from, i + 1) == ahead[i] }

  for steps in reverse 2..=min(ahead.size, most_steps) {
    leg = Leg { to: ahead[steps - 1], steps }
    if leg.is_start_of(from, ahead) { return leg }
  }

  Leg { to: ahead[0], steps: 1 }
}

fn Leg.is_start_of(self, from: Point, ahead: [Point]) -> Bool {
  for i in 0..@steps {
    if @point_after(from, i + 1) != ahead[i] { return false }
  }

  true
}

pub fn line_along(legs: [Leg]) -> List<Point> {
  claim result == walk(legs)

  var line = List<Point>(), from = origin
  for at, leg in legs {
    invariant line == walk(legs[..at]) and from == (legs[..at].last()?.to else origin)

    line.append(List.filled_by(leg.steps, i => leg.point_after(from, i + 1)))
    from = leg.to
  }

  line
}

// This rounds as the pencil does. It's kept apart, since links that have been sent rely on it.
fn Leg.point_after(self, from: Point, step: Int) -> Point {
  require 1 <= step <= @steps

  Point {
    x: from.x + (@to.x - from.x) * step / @steps,
    y: from.y + (@to.y - from.y) * step / @steps,
  }
}
