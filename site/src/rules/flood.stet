// Works out the drainage by letting the seas rise. The water always takes the lowest cell that it
// touches next, so it enters each hollow over its lowest edge, which is where the hollow spills.
import ./drainage { Drainage, Flow, is_held_back, is_sound, steepness }
import ./grid { Cell }
import ./terrain { Height, Terrain, lowest }

// The water touches a cell on its shore, and hasn't yet covered it.
type Stage = dry | shore | covered

// In a lake, the deepest cells are covered first, so that routes follow its bed. On level ground,
// the cells are covered in the order that they were reached, so that routes cross it directly.
data Waiting { level: Height, ground: Height, turn: Int, cell: Cell }

fn is_sooner(a: Waiting, b: Waiting) -> Bool {
  if a.level != b.level { return a.level < b.level }
  if a.ground != b.ground { a.ground < b.ground } else { a.turn < b.turn }
}

type Flood {
  terrain: Terrain,
  flows: List<Flow>,
  stages: List<Stage>,
  shore: Heap<Waiting>,
  order: List<Cell> = [],
  tide: Height = lowest,
  turns: Int = 0,
}
  claim @flows.size == @terrain.heights.size and @stages.size == @flows.size
  claim 0 <= @turns <= @stages.count(stage => stage != :dry)
  // The heap has each cell of the shore once, and none of them is below the tide.
  claim is_heap(@shore.items(), is_sooner)
  claim every cell in 0..@stages.size {
    @shore.items().count(it => it.cell == cell) == Int(@stages[cell] == :shore)
  }
  claim every waiting in @shore.items() {
    waiting.cell < @flows.size and @tide <= waiting.level == @flows[waiting.cell].level
  }
  // Each cell that the water has reached drains into a covered one.
  claim every cell in 0..@stages.size {
    if @stages[cell] == :dry {
      @terrain.is_land(cell)
    } else {
      is_sound(@terrain, @flows, cell)
        and @flows[cell].level <= max(@terrain.heights[cell], @tide)
        and (not @terrain.is_land(cell) or @stages[@flows[cell].next] == :covered)
    }
  }
  claim every cell in 0..@stages.size {
    if @stages[cell] == :covered {
      @flows[cell].level <= @tide and @order.get(@flows[cell].rank) == cell
    }
  }
  claim @order.size == @stages.count(stage => stage == :covered)
  claim every rank, cell in @order {
    cell < @stages.size and @stages[cell] == :covered and @flows[cell].rank == rank
  }
  // A cell that's covered later is no lower, so it can't be a steeper way down.
  claim every cell in 0..@stages.size {
    if @stages[cell] == :covered {
      is_steepest_so_far(@terrain, @flows, @stages, cell, @flows[cell].next)
    }
  }

pub fn drain(terrain: Terrain) -> Drainage {
  claim result.terrain == terrain
  claim terminates
  claim never panics

  var flood = Flood(terrain)
  while flood.rise() {
    // No lake beside the covered cells stands too high, and in the end all cells are covered.
    invariant is_sealed(flood)
    decreases flood.uncovered_count()
  }

  prove every cell in 0..flood.stages.size { flood.stages[cell] == :covered } by {
    covers_all(flood, cell)
  }

  Drainage(terrain, flood.flows, flood.order)
}

// At first the shore is the seas themselves. A dry cell's flow means nothing until it's reached.
fn Flood.new(terrain: Terrain) -> Flood {
  claim result.terrain == terrain and is_sealed(result)

  count = terrain.heights.size
  flows = List.filled_by(count, cell => Flow {
    next: cell,
    sea: terrain.seas[cell] else :west,
    level: terrain.heights[cell],
    rank: 0,
  })

  stages = List.filled_by(count, cell => if terrain.is_land(cell) { Stage.dry } else { :shore })
  var shore = Heap<Waiting>()
  for cell in 0..count {
    invariant every other in 0..count {
      shore.items().count(it => it.cell == other) == Int(other < cell and stages[other] == :shore)
    }

    if not terrain.is_land(cell) {
      ground = terrain.heights[cell]
      shore.push(Waiting { level: ground, ground, turn: 0, cell }, is_sooner)
    }
  }

  Flood { terrain, flows, stages, shore }
}

// Covers the lowest cell of the shore. Returns false if there's none left.
fn Flood.rise(edit self) -> Bool {
  proved require is_sealed(self)
  claim @terrain == old @terrain and is_sealed(self)
  claim if result { @uncovered_count() < old @uncovered_count() } else { @shore.size == 0 }

  cell = @shore.peek()?.cell else return false
  neighbors = @terrain.grid.neighbors(cell)
  @cover_lowest(@steepest_way_down(cell, neighbors))
  spec before = self
  for at, other in neighbors {
    invariant every it in 0..@stages.size {
      if before.stages[it] == :dry {
        @stages[it] != :covered
      } else {
        @stages[it] == before.stages[it] and @flows[it] == before.flows[it]
      }
    }

    invariant every i in 0..at { @stages[neighbors[i]] != :dry }

    if @stages[other] == :dry { @reach(other, cell) }
  }

  true
}

// Of the neighbors that are under water, this is the one that rain would run to. On a lake they're
// all level, and so it keeps the one that the flood came from.
fn Flood.steepest_way_down(self, cell: Cell, neighbors: [Cell]) -> Cell {
  proved require cell < @stages.size and @stages[cell] == :shore
  proved require every other: Cell { neighbors.has(other) == @terrain.grid.touches(cell, other) }
  claim if @terrain.is_land(cell) {
    @terrain.grid.touches(cell, result) and @stages[result] == :covered
  }

  claim is_steepest_so_far(@terrain, @flows, @stages, cell, result)

  var best = @flows[cell].next, steepest = 0
  for at, other in neighbors {
    invariant if @terrain.is_land(cell) { 0 <= steepest <= steepness(@terrain, @flows, cell, best) }
    invariant every it in neighbors[..at] {
      if @stages[it] == :covered { steepness(@terrain, @flows, cell, it) <= steepest }
    }

    if @stages[other] != :covered { continue }

    // A diagonal step is longer by the square root of 2, which is nearly 99/70.
    fall = @flows[cell].level - @flows[other].level
    slope = fall * (if @terrain.grid.is_diagonal(cell, other) { 70 } else { 99 })
    if slope > steepest { (best, steepest) = (other, slope) }
  }

  best
}

fn Flood.cover_lowest(edit self, next: Cell) {
  proved require is_sealed(self) and @shore.size > 0
  spec cell = old @shore.items()[0].cell
  proved require not @terrain.is_land(cell)
    or (@terrain.grid.touches(cell, next) and @stages[next] == :covered)
  proved require is_steepest_so_far(@terrain, @flows, @stages, cell, next)
  claim @terrain == old @terrain and @stages == (old @stages).with_item_at(cell, :covered)
  claim @tide == @flows[cell].level
  claim every it in 0..@flows.size { @flows[it].level == (old @flows)[it].level }

  lowest_cell = @shore.pop(is_sooner) else panic("the shore isn't empty")
  @tide = lowest_cell.level
  @stages[lowest_cell.cell] = :covered
  @flows[lowest_cell.cell].rank = @order.size
  @order.push(lowest_cell.cell)
  if @terrain.is_land(lowest_cell.cell) {
    @flows[lowest_cell.cell].next = next
    @flows[lowest_cell.cell].sea = @flows[next].sea
  }
}

// Puts a dry cell on the shore. If it's below the tide, it's the bed of a lake at that level.
fn Flood.reach(edit self, cell: Cell, from: Cell) {
  proved require @terrain.grid.touches(from, cell) and @stages[cell] == :dry
  proved require @stages[from] == :covered and @flows[from].level == @tide
  claim @terrain == old @terrain and @tide == old @tide
  claim @stages == (old @stages).with_item_at(cell, :shore)
  claim @flows == (old @flows).with_item_at(cell, @flows[cell])

  ground = @terrain.heights[cell]
  level = max(ground, @tide)
  @flows[cell] = Flow { next: from, sea: @flows[from].sea, level, rank: @order.size }
  @stages[cell] = :shore
  @turns += 1
  @shore.push(Waiting { level, ground, turn: @turns, cell }, is_sooner)
}

spec fn Flood.uncovered_count(self) -> Int { @stages.count(stage => stage != :covered) }

spec fn is_steepest_so_far(
  terrain: Terrain,
  flows: [Flow],
  stages: [Stage],
  cell: Cell,
  next: Cell,
) -> Bool {
  every other in 0..stages.size {
    if terrain.is_land(cell) and terrain.grid.touches(cell, other) and stages[other] == :covered {
      steepness(terrain, flows, cell, other) <= steepness(terrain, flows, cell, next)
    }
  }
}

// The water has reached every neighbor of a covered cell, and left none of them too high.
spec fn is_sealed(flood: Flood) -> Bool {
  every cell in 0..flood.stages.size {
    every other in 0..flood.stages.size {
      if flood.stages[cell] == :covered and flood.terrain.grid.touches(cell, other) {
        flood.stages[other] != :dry and is_held_back(flood.terrain, flood.flows, other, cell)
      }
    }
  }
}

// When the shore is gone, no cell is dry, since each is joined to the sea in the first cell.
proof fn covers_all(flood: Flood, cell: Cell) {
  require is_sealed(flood) and cell < flood.stages.size
  require every other in 0..flood.stages.size { flood.stages[other] != :shore }
  claim flood.stages[cell] == :covered
  decreases cell

  if cell > 0 {
    grid = flood.terrain.grid
    earlier = if grid.column_of(cell) > 0 { cell - 1 } else { cell - grid.columns }
    covers_all(flood, earlier)
  }
}
