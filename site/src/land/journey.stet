// One drop's way to the sea, measured for the player.
import ../rules/drainage { Drainage }
import ../rules/grid { Cell }
import ../rules/terrain { Sea }
import ./atlas { cell_meters }
import ./readings { above_sea, in_meters, is_lake, sea_name }

// Heights are in meters. `water` is above `ground` where the route crosses a lake.
pub data Waypoint { cell: Cell, kilometers: F64, ground: F64, water: F64 }

pub data Journey { sea: Sea, waypoints: List<Waypoint> } where waypoints.size > 0

pub fn Journey.new(drainage: Drainage, start: Cell) -> Journey {
  require start < drainage.flows.size
  claim result.waypoints.map(waypoint => waypoint.cell) == drainage.route(start)
  claim result.sea == drainage.sea_of(start)

  route = drainage.route(start)
  var waypoints = List<Waypoint>(), kilometers = 0.0
  for i, cell in route {
    if i > 0 {
      cells = if drainage.terrain.grid.is_diagonal(route[i - 1], cell) { 2.0.sqrt() } else { 1.0 }
      kilometers += cells * F64(cell_meters) / 1000.0
    }

    water = above_sea(drainage.flows[cell].level)
    ground = if is_lake(drainage, cell) { above_sea(drainage.terrain.heights[cell]) } else { water }

    waypoints.push(Waypoint { cell, kilometers, ground, water })
  }

  Journey { sea: drainage.sea_of(start), waypoints }
}

pub fn Journey.start(self) -> Waypoint { @waypoints[0] }
pub fn Journey.kilometers(self) -> F64 { @waypoints[@waypoints.size - 1].kilometers }

// A lake's cells all have the same level, and each lake is lower than the one before.
fn Journey.lake_count(self) -> Size {
  levels = @waypoints.filter(it => it.water > it.ground).map(it => it.water.bits())
  Set.of(levels).size
}

pub fn Journey.story(self) -> Text {
  lakes = if @lake_count() > 0 {
    ", through {@lake_count().with_noun("lake", "lakes")}"
  } else {
    ""
  }

  "From {in_meters(@start().water)}, it runs {@kilometers().to_fixed(1)} km to the {sea_name(@sea)}{lakes}."
}
