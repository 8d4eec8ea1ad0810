// How a guess turned out.
import ./drainage { Drainage }
import ./guess { score }
import ./terrain { Sea }

pub data Verdict {
  right: Size,
  ran_west: Size,  // These were claimed for the east.
  ran_east: Size,  // These were claimed for the west.
}

pub fn judge(drainage: Drainage, sides: [Sea]) -> Verdict {
  require sides.size == drainage.flows.size
  claim never panics
  claim result.right == score(drainage, sides)
  claim result.ran_west == misplaced(drainage, sides, :east, :west)
  claim result.ran_east == misplaced(drainage, sides, :west, :east)
  claim result.land() == drainage.terrain.land_count()

  var ran_west: Size = 0, ran_east: Size = 0
  for cell, side in sides {
    invariant drainage.terrain.seas[..cell].count(sea => sea is none)
      == ran_west + ran_east + range_list(0, cell).count(it => {
        drainage.terrain.is_land(it) and sides[it] == drainage.sea_of(it)
      })

    if not drainage.terrain.is_land(cell) or side == drainage.sea_of(cell) { continue }
    if side == :east { ran_west += 1 } else { ran_east += 1 }
  }

  Verdict { right: score(drainage, sides), ran_west, ran_east }
}

// How many cells of land were claimed for one sea, and drain to the other.
spec fn misplaced(drainage: Drainage, sides: [Sea], claimed: Sea, reached: Sea) -> Int {
  range_list(0, sides.size).count(cell => {
    drainage.terrain.is_land(cell) and sides[cell] == claimed and drainage.sea_of(cell) == reached
  })
}

pub fn Verdict.land(self) -> Int { @right + @ran_west + @ran_east }
pub fn Verdict.mistakes(self) -> Int { @ran_west + @ran_east }

// This rounds down, so that only a perfect line is shown as 100%.
pub fn Verdict.per_thousand(self) -> Int {
  claim (result == 1000) == (@ran_west + @ran_east == 0)
  claim 0 <= result <= 1000
  claim if @land() > 0 { result * @land() <= 1000 * @right < (result + 1) * @land() }

  if @land() == 0 { 1000 } else { @right * 1000 / @land() }
}

pub fn Verdict.percent(self) -> Text { "{@per_thousand() / 10}.{@per_thousand() % 10}%" }

pub table Rank    | title: Str {
  flawless        | "Flawless"
  master_surveyor | "Master surveyor"
  mountain_guide  | "Mountain guide"
  ridge_walker    | "Ridge walker"
  day_hiker       | "Day hiker"
  lost            | "Lost in the clouds"
}

// Most cells are easy, so a line is ranked against the mistakes of a straight one down the middle.
pub fn rank(mistakes: Size, ruler_mistakes: Size) -> Rank {
  claim (result == :flawless) == (mistakes == 0)

  // No rank is earned by an imperfect line that does no better than the ruler.
  claim (result == :lost) == (mistakes > 0 and mistakes >= ruler_mistakes)

  if mistakes == 0 { return :flawless }
  if 10 * mistakes <= ruler_mistakes { return :master_surveyor }
  if 4 * mistakes <= ruler_mistakes { return :mountain_guide }
  if 2 * mistakes <= ruler_mistakes { return :ridge_walker }
  if mistakes < ruler_mistakes { :day_hiker } else { :lost }
}

pub proof fn fewer_mistakes_never_rank_lower(fewer: Size, more: Size, ruler_mistakes: Size) {
  require fewer <= more
  claim Int(rank(fewer, ruler_mistakes)) <= Int(rank(more, ruler_mistakes))
}
