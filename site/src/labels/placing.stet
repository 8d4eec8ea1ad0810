// Finds room for a label in the map's frame. Everything here is in screen pixels.

pub data Area { x: Int, y: Int, width: Int, height: Int }

pub fn centered(x: Int, y: Int, width: Int, height: Int) -> Area {
  Area { x: x - width / 2, y: y - height / 2, width, height }
}

pub fn Area.middle(self) -> (Int, Int) { (@x + @width / 2, @y + @height / 2) }

pub fn Area.holds(self, x: Int, y: Int) -> Bool {
  @x <= x <= @x + @width and @y <= y <= @y + @height
}

// How many pixels the two have in common.
fn Area.overlap(self, other: Area) -> Int {
  across = min(@x + @width, other.x + other.width) - max(@x, other.x)
  down = min(@y + @height, other.y + other.height) - max(@y, other.y)
  max(across, 0) * max(down, 0)
}

fn Area.pulled_into(self, frame: Area) -> Area {
  Area {
    ..self,
    x: max(min(@x, frame.x + frame.width - @width), frame.x),
    y: max(min(@y, frame.y + frame.height - @height), frame.y),
  }
}

// In a corner, three labels may have to stand one above another.
const gaps = [8, 28, 48, 68, 88, 108, 128]
const directions = [(1, 0), (-1, 0), (0, -1), (0, 1), (1, -1), (-1, -1), (1, 1), (-1, 1)]

// Going a pixel further from its spot is as bad as covering this many that are better seen.
const cost_of_gap = 4

// Moves a label off the spot that it's centered on, if it has to. Keeping clear of what's `taken`
// comes first, and then staying near the spot and clear of what's `better_seen`.
pub fn placed(label: Area, frame: Area, taken: [Area], better_seen: [Area]) -> Area {
  var options: List<(Area, Int)> = [(label.pulled_into(frame), 0)]
  for gap in gaps {
    for (across, down) in directions {
      x = label.x + across * (label.width / 2 + gap)
      y = label.y + down * (label.height / 2 + gap)
      options.push((Area { ..label, x, y }.pulled_into(frame), gap))
    }
  }

  best = options.min_by(((area, gap)) => {
    (covered(area, taken), covered(area, better_seen) + cost_of_gap * gap)
  })

  best?.0 else panic("there's an option")
}

fn covered(label: Area, others: [Area]) -> Int { others.sum(other => label.overlap(other)) }
