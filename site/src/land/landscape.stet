// Makes a landscape: raises a range between two coasts, lets rivers carve it, and dents it with
// hollows. Until the last step, heights are floats in which 0 is the sea's level.
import random { Rng }
import extra/perlin { Noise }
import ../rules/drainage { Drainage }
import ../rules/flood { drain }
import ../rules/grid { Cell }
import ../rules/terrain { Height, Sea, Terrain, highest, lowest, meter }
import ./atlas { Country, MapId, sheet }

const erosion_rounds = 5

// The land sinks by this much once it's carved, which turns the rivers' mouths into bays.
const drowning = 0.022

// Neither sea comes further inland than this many cells, so they never meet.
const sea_reach = 40

pub fn landscape(id: MapId) -> Drainage {
  var rng = random.new(id.seed())
  dome = dome_of(id.country, edit rng)
  uplift = uplift_of(dome, id.country, edit rng)
  var ground = roughened(dome, id.country, edit rng)
  for _ in 0..erosion_rounds { ground = eroded(ground, uplift) }
  for edit height in ground { height -= drowning }
  for _ in 0..id.country.hollows { scoop_hollow(edit ground, edit rng) }
  drain(terrain_of(ground, id.country.summit * (0.9 + 0.2 * rng.float())))
}

fn noise(spacing: F64, octaves: perlin.Octaves, edit rng: Rng) -> Noise {
  Noise { grid_spacing: spacing, octaves, seed: rng.next() }
}

fn place_of(cell: Cell) -> (F64, F64) { (F64(sheet.column_of(cell)), F64(sheet.row_of(cell))) }

// The land's broad shape, which is 1 along a winding spine and negative at sea.
fn dome_of(country: Country, edit rng: Rng) -> List<F64> {
  coast = noise(60.0, 4, edit rng)
  spine = noise(95.0, 2, edit rng)
  List.filled_by(sheet.cell_count(), cell => {
    (x, y) = place_of(cell)
    across = x / F64(sheet.columns - 1)
    crest = 0.5 + country.wander * spine.sample(0.0, y)
    shore = 0.115 + 0.09 * coast.sample(x, y)
    inland = if across < crest {
      (across - shore) / (crest - shore)
    } else {
      (1.0 - shore - across) / (1.0 - shore - crest)
    }

    if inland <= 0.0 { inland } else { inland.pow(1.1 - 0.7 * country.tangle) }
  })
}

// The first rivers wind round these bumps, and keep their courses as the mountains rise.
fn roughened(dome: [F64], country: Country, edit rng: Rng) -> List<F64> {
  bumps = Noise { ..noise(46.0, 5, edit rng), gain: 0.6 }
  List.filled_by(dome.size, cell => {
    (x, y) = place_of(cell)
    dome[cell] * (1.0 + (0.6 + 0.6 * country.tangle) * bumps.sample(x, y))
  })
}

// How fast each cell rises. Massifs come up with no regard for the rivers, so the highest ground
// needn't be on the divide.
fn uplift_of(dome: [F64], country: Country, edit rng: Rng) -> List<F64> {
  massifs = noise(56.0, 1, edit rng)
  List.filled_by(dome.size, cell => {
    (x, y) = place_of(cell)
    max(dome[cell], 0.0) * (1.0 + 0.85 * country.tangle * massifs.sample(x, y)) + 0.1
  })
}

// Moves the ground toward the shape in which rivers wear it down as fast as it rises. In that
// shape, the more land a stream drains, the gentler its slope is.
fn eroded(ground: [F64], uplift: [F64]) -> List<F64> {
  drainage = drain(terrain_of(ground, 3000.0))
  areas = catchments(drainage)
  var worn = List.filled(ground.size, 0.0)
  for cell in drainage.order {
    if not drainage.terrain.is_land(cell) { continue }
    next = drainage.flows[cell].next
    run = if sheet.is_diagonal(cell, next) { 2.0.sqrt() } else { 1.0 }
    worn[cell] = worn[next] + run * uplift[cell] / F64(areas[cell] + 3).pow(0.58)
  }

  scale = top_of(ground) / top_of(worn)
  var blended = softened(List.filled_by(ground.size, cell => {
    if ground[cell] <= 0.0 { ground[cell] } else { 0.52 * ground[cell] + 0.48 * worn[cell] * scale }
  }))

  cut_channels(edit blended, drainage)
  blended
}

// Softening silts up narrow valleys, so this has each stream cut its way through again.
fn cut_channels(edit ground: [F64], drainage: Drainage) {
  for cell in drainage.order.reversed() {
    next = drainage.flows[cell].next
    if drainage.terrain.is_land(next) { ground[next] = min(ground[next], ground[cell] * 0.997) }
  }
}

// How many cells of land drain through each cell, counting itself.
pub fn catchments(drainage: Drainage) -> List<Int> {
  var areas = List.filled(drainage.flows.size, 0)
  for cell in drainage.order.reversed() {
    if drainage.terrain.is_land(cell) {
      areas[cell] += 1
      areas[drainage.flows[cell].next] += areas[cell]
    }
  }

  areas
}

// Rounds off the grid's corners.
fn softened(ground: [F64]) -> List<F64> {
  List.filled_by(ground.size, cell => {
    around = sheet.neighbors(cell)
    0.45 * ground[cell] + 0.55 * around.sum(other => ground[other]) / F64(around.size)
  })
}

fn scoop_hollow(edit ground: [F64], edit rng: Rng) {
  (middle_x, middle_y) = (F64(rng.between(50, 110)), F64(rng.between(8, 112)))
  radius = 4.0 + 4.0 * rng.float()
  for cell in 0..ground.size {
    (x, y) = place_of(cell)
    distance = (x - middle_x).hypot(y - middle_y) / radius
    if distance < 3.0 { ground[cell] *= 1.0 - 0.55 * (-distance * distance).exp() }
  }
}

fn top_of(ground: [F64]) -> F64 { ground.max() else panic("the map has cells") }

// Scales the ground so that its top is `summit` meters high, and lets the seas in.
fn terrain_of(ground: [F64], summit: F64) -> Terrain {
  var seas = List<Sea?>.filled(ground.size, none)
  let_in(:west, 0, ground, edit seas)
  let_in(:east, sheet.columns - 1, ground, edit seas)
  scale = summit * F64(meter) / top_of(ground)
  heights: List<Height> = List.filled_by(ground.size, cell => {
    height = (ground[cell] * scale).to_int_clamped(lowest, highest)
    if seas[cell] is none { max(height.abs(), meter) } else { min(height, -meter) }
  })

  Terrain { grid: sheet, heights, seas }
}

// A sea has its whole edge of the map, and all the low ground that's joined to that.
fn let_in(sea: Sea, column: Int, ground: [F64], edit seas: [Sea?]) {
  var waiting = List.filled_by(sheet.rows, row => sheet.cell_at(column, row))
  for cell in waiting { seas[cell] = sea }
  while waiting.pop() is some(cell) {
    for other in sheet.neighbors(cell) {
      is_in_reach = (sheet.column_of(other) - column).abs() < sea_reach
      if seas[other] is none and ground[other] <= 0.0 and is_in_reach {
        seas[other] = sea
        waiting.push(other)
      }
    }
  }
}
