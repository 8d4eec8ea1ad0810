// The storm puts one drop on each cell of land, and moves each a cell at a time.
import ./drainage { Drainage }
import ./grid { Cell }
import ./guess { score }
import ./terrain { Sea }

pub data Drop {
  origin: Cell,
  claimed: Sea,  // This is where the player said that it would go.
  falls_at: Int,
  steps: Size = 0,
  previous: Cell,
  cell: Cell,
}

pub type Storm {
  pub readonly drainage: Drainage,
  pub readonly guess: List<Sea>,
  pub readonly drops: List<Drop>,
  pub readonly tick: Int = 0,
}
  claim @guess.size == @drainage.flows.size
  claim @drops.map(drop => drop.origin) == land_of(@drainage)
  claim every drop in @drops { is_on_course(@drainage, @guess, drop) }
  claim @tick >= 0 and every drop in @drops { is_on_time(@drainage, @tick, drop) }

// A drop is always somewhere on the route that a test drop takes from the same cell. It's drawn
// coming from `previous`, which is the cell before that on the route, once it has moved.
spec fn is_on_course(drainage: Drainage, guess: [Sea], drop: Drop) -> Bool {
  drop.origin < guess.size
    and drop.claimed == guess[drop.origin]
    and drop.cell < guess.size
    and drainage.sea_of(drop.cell) == drainage.sea_of(drop.origin)
    and if drainage.route(drop.origin) returns route {
      route.get(drop.steps) == drop.cell and route.get(max(drop.steps - 1, 0)) == drop.previous
    }
}

// A drop has taken one step for each tick since it fell, unless it has reached the sea.
spec fn is_on_time(drainage: Drainage, tick: Int, drop: Drop) -> Bool {
  ticks = max(tick - max(drop.falls_at, 0), 0)
  if drainage.terrain.is_land(drop.cell) { drop.steps == ticks } else { drop.steps <= ticks }
}

spec fn land_of(drainage: Drainage) -> [Int] {
  range_list(0, drainage.flows.size).filter(cell => drainage.terrain.is_land(cell))
}

// `falls_at` gives the tick at which each cell's drop lands.
pub fn Storm.new(drainage: Drainage, guess: [Sea], falls_at: [Int]) -> Storm {
  require guess.size == drainage.flows.size and falls_at.size == guess.size
  claim never panics
  claim result.drainage == drainage and result.guess == guess and result.tick == 0
  claim every drop in result.drops { drop.falls_at == falls_at[drop.origin] }

  var drops = List<Drop>()
  for cell, claimed in guess {
    if drainage.terrain.is_land(cell) {
      drops.push(Drop { origin: cell, claimed, falls_at: falls_at[cell], previous: cell, cell })
    }
  }

  Storm { drainage, guess, drops }
}

pub fn Storm.advance(edit self) {
  require @tick < Int.max_value()
  claim never panics
  claim @drainage == old @drainage and @guess == old @guess and @tick == old @tick + 1
  claim every i, drop in old @drops {
    is_running = drop.falls_at <= old @tick and @drainage.terrain.is_land(drop.cell)
    @drops[i].steps == drop.steps + Int(is_running) and @drops[i].falls_at == drop.falls_at
  }

  for edit drop in @drops {
    if drop.falls_at <= @tick and @drainage.terrain.is_land(drop.cell) {
      drop.previous = drop.cell
      drop.cell = @drainage.flows[drop.cell].next
      drop.steps += 1
    }
  }

  @tick += 1
}

// The sea that a drop has reached, or none if it's still to fall or on its way.
pub fn Storm.sea_reached(self, drop: Drop) -> Sea? { @drainage.terrain.seas[drop.cell] }

pub fn Storm.is_over(self) -> Bool { @drops.all(drop => @sea_reached(drop) is not none) }

// The storm is over just when each drop has had time to run its whole route, so it always ends.
pub proof fn ends_on_time(storm: Storm) {
  claim storm.is_over() == every drop in storm.drops {
    storm.tick >= max(drop.falls_at, 0) + storm.drainage.route(drop.origin).size - 1
  }
}

pub data Tally { right: Size = 0, wrong: Size = 0 }

// Counts the drops that have reached a sea so far. It ends at exactly the score.
pub fn Storm.tally(self) -> Tally {
  claim never panics
  claim if @is_over() { result.right == score(@drainage, @guess) }
  claim if @is_over() { result.right + result.wrong == land_of(@drainage).size }
  claim result.right == @drops.count(
    drop => has_arrived(@drainage, drop) and drop.claimed == @drainage.sea_of(drop.origin)
  )
  claim result.right + result.wrong == @drops.count(drop => has_arrived(@drainage, drop))

  prove every drop in @drops {
    if @sea_reached(drop) is some(sea) { sea == @drainage.sea_of(drop.origin) }
  }

  prove if @is_over() {
    @drops.count(drop => @sea_reached(drop) == drop.claimed)
      == land_of(@drainage).count(cell => @guess[cell] == @drainage.sea_of(cell))
  }

  arrived = @drops.count(drop => @sea_reached(drop) is not none)
  right = @drops.count(drop => @sea_reached(drop) == drop.claimed)
  Tally { right, wrong: arrived - right }
}

spec fn has_arrived(drainage: Drainage, drop: Drop) -> Bool {
  not drainage.terrain.is_land(drop.cell)
}
