// One player's go at one map.
import json { Json }
import ./grid { Cell }
import ./point { Point }
import ./terrain { Terrain }

pub const test_drop_limit = 5

pub type Round {
  pub readonly line: List<Point> = [],
  pub readonly test_drops: List<Cell> = [],
  pub readonly is_over: Bool = false,
}
  claim @test_drops.size <= test_drop_limit
  claim not @is_over or @line.size > 0

pub Round is Json

pub fn Round.new() -> Round { Round {} }

pub fn Round.drops_left(self) -> Size { test_drop_limit - @test_drops.size }

// Once the storm has shown the answer, the line stays as it was.
pub fn Round.redraw(edit self, line: [Point]) {
  claim @line == if old @is_over { old @line } else { line }
  claim @test_drops == old @test_drops and @is_over == old @is_over

  if not @is_over { @line = line }
}

pub type Refusal = round_is_over | none_left | in_the_sea | already_tested

pub fn Round.refusal(self, terrain: Terrain, cell: Cell) -> Refusal? {
  if @is_over { return :round_is_over }
  if @drops_left() == 0 { return :none_left }
  if not terrain.is_land(cell) { return :in_the_sea }
  if @test_drops.has(cell) { return :already_tested }
  none
}

// A drop is only spent where it can tell the player something.
pub fn Round.spend_drop(edit self, terrain: Terrain, cell: Cell) {
  spec is_useful = terrain.is_land(cell) and not old @test_drops.has(cell)
  spec is_allowed = not old @is_over and old @test_drops.size < 5
  claim @test_drops
    == if is_useful and is_allowed { old @test_drops + [cell] } else { old @test_drops }
  claim @line == old @line and @is_over == old @is_over

  if @refusal(terrain, cell) is none { @test_drops.push(cell) }
}

pub fn Round.call_storm(edit self) {
  claim @is_over == (@line.size > 0)
  claim @line == old @line and @test_drops == old @test_drops

  @is_over = not @line.is_empty()
}

// The line is kept, so that the player can improve it.
pub fn Round.try_again(edit self) {
  claim @line == old @line
  claim not @is_over and @drops_left() == 5

  @test_drops = []
  @is_over = false
}

// A finished round can't take a line from a link, so a new one starts, with no drop refunded.
pub fn Round.restart_with_same_drops(edit self) {
  claim @line == old @line and @test_drops == old @test_drops and not @is_over

  @is_over = false
}
