// Where rain goes. The claims here say what a correct drainage is, and flood.stet works one out.
import ./grid { Cell }
import ./terrain { Height, Sea, Terrain }

// What becomes of the rain on one cell.
pub data Flow {
  next: Cell,     // The cell that it runs to. In the sea it stays where it is.
  sea: Sea,       // The sea that it ends in.
  level: Height,  // The height of the ground, or in a hollow, of the lake that fills it.
  rank: Size,     // This falls at every step downstream, so that no route can go in a circle.
}

pub type Drainage {
  pub readonly terrain: Terrain,
  pub readonly flows: List<Flow>,
  pub readonly order: List<Cell>,
}
  claim is_correct(@terrain, @flows)
  claim is_ranked(@flows, @order)
  claim every cell in 0..@flows.size { is_steepest(@terrain, @flows, cell, @flows[cell].next) }

pub fn Drainage.new(
  take terrain: Terrain,
  take flows: List<Flow>,
  take order: List<Cell>,
) -> Drainage {
  proved require is_correct(terrain, flows) and is_ranked(flows, order)
  proved require every cell in 0..flows.size { is_steepest(terrain, flows, cell, flows[cell].next) }

  Drainage { terrain, flows, order }
}

pub spec fn is_correct(terrain: Terrain, flows: [Flow]) -> Bool {
  flows.size == terrain.heights.size
    and every cell in 0..flows.size { is_sound(terrain, flows, cell) }
    and every cell in 0..flows.size {
      every other in 0..flows.size {
        if terrain.grid.touches(cell, other) { is_held_back(terrain, flows, cell, other) }
      }
    }
}

// Rain on land moves to a cell that it touches, on the way to the same sea. It never goes uphill,
// and only lies above the ground where the water downstream is as high.
pub spec fn is_sound(terrain: Terrain, flows: [Flow], cell: Cell) -> Bool {
  flow = flows[cell]
  if terrain.seas[cell] is some(sea) {
    return flow.next == cell and flow.sea == sea and flow.level == terrain.heights[cell]
  }

  terrain.grid.touches(cell, flow.next)
    and flows[flow.next].rank < flow.rank
    and flows[flow.next].sea == flow.sea
    and flow.level == max(terrain.heights[cell], flows[flow.next].level)
}

// No lake stands higher than a cell beside it, where it would have leaked out.
pub spec fn is_held_back(terrain: Terrain, flows: [Flow], cell: Cell, other: Cell) -> Bool {
  flows[cell].level <= max(terrain.heights[cell], flows[other].level)
}

// From a cell of land, no neighbor is a steeper way down than `next` is.
pub spec fn is_steepest(terrain: Terrain, flows: [Flow], cell: Cell, next: Cell) -> Bool {
  every other in 0..flows.size {
    if terrain.is_land(cell) and terrain.grid.touches(cell, other) {
      steepness(terrain, flows, cell, other) <= steepness(terrain, flows, cell, next)
    }
  }
}

// The fall of the water's surface over a step's length, which is 99/70 of a cell across a corner.
pub spec fn steepness(terrain: Terrain, flows: [Flow], from: Cell, to: Cell) -> Int {
  grid = terrain.grid
  is_straight = grid.column_of(from) == grid.column_of(to) or grid.row_of(from) == grid.row_of(to)
  fall = flows[from].level - flows[to].level
  if is_straight { 99 * fall } else { 70 * fall }
}

// A cell's rank is its place in the order.
pub spec fn is_ranked(flows: [Flow], order: [Cell]) -> Bool {
  order.size == flows.size
    and every cell in 0..flows.size { order.get(flows[cell].rank) == cell }
    and every rank, cell in order { cell < flows.size and flows[cell].rank == rank }
}

// The order has each cell once, after the one that it runs to. Erosion and the rivers rely on that.
pub proof fn order_goes_upstream(drainage: Drainage) {
  spec order = drainage.order
  claim every cell in order { cell < drainage.flows.size }
  claim every cell in 0..drainage.flows.size { order.has(cell) }
  claim every at, cell in order { not order[..at].has(cell) }
  claim every at, cell in order {
    if drainage.terrain.is_land(cell) { order[..at].has(drainage.flows[cell].next) }
  }
}

pub fn Drainage.sea_of(self, cell: Cell) -> Sea {
  require cell < @flows.size
  claim never panics

  @flows[cell].sea
}

// How deep the lake on this cell is, which is 0 where there's none.
pub fn Drainage.depth(self, cell: Cell) -> Int { @flows[cell].level - @terrain.heights[cell] }

// The cells that a drop passes through, from where it lands to the first cell of sea.
pub fn Drainage.route(self, start: Cell) -> List<Cell> {
  require start < @flows.size
  claim terminates
  claim never panics
  claim result.size > 0 and result[0] == start
  claim every cell in result { cell < @flows.size }
  claim every i in 1..result.size {
    @terrain.is_land(result[i - 1]) and result[i] == @flows[result[i - 1]].next
  }

  claim @terrain.seas[result[result.size - 1]] == @sea_of(start)
  claim every i in 1..result.size { @terrain.grid.touches(result[i - 1], result[i]) }
  claim every cell in result { @terrain.heights[cell] <= @flows[start].level }

  var route: List<Cell> = [start], cell = start
  while @terrain.is_land(cell) {
    invariant cell < @flows.size and route.size > 0 and route[route.size - 1] == cell
    invariant @flows[cell].level <= @flows[start].level
    invariant route.size + @flows[cell].rank <= @order.size
    decreases @flows[cell].rank

    cell = @flows[cell].next
    route.push(cell)
  }

  route
}

// Hollows spill at their lowest edge: whichever way you walk from a cell to either sea, you cross
// ground that's at least as high as any that its rain crosses.
pub proof fn spills_at_lowest_edge(drainage: Drainage, walk: [Cell]) {
  spec terrain = drainage.terrain

  require is_walk_to_sea(terrain, walk)

  claim every crossed in drainage.route(walk[0]) {
    any cell in walk { terrain.heights[cell] >= terrain.heights[crossed] }
  }

  climbs_to_level(drainage, walk)
}

spec fn is_walk_to_sea(terrain: Terrain, walk: [Cell]) -> Bool {
  walk.size > 0
    and every cell in walk { cell < terrain.heights.size }
    and every i in 1..walk.size { terrain.grid.touches(walk[i - 1], walk[i]) }
    and not terrain.is_land(walk[walk.size - 1])
}

proof fn climbs_to_level(drainage: Drainage, walk: [Cell]) {
  require is_walk_to_sea(drainage.terrain, walk)
  claim any cell in walk {
    drainage.terrain.heights[cell] >= drainage.flows[walk[0]].level
  }

  if walk.size > 1 { climbs_to_level(drainage, walk[1..]) }
}
