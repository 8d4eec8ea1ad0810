// The single drops whose routes are on the map.
import ../land/journey { Journey }
import ../rules/grid { Cell }
import ./game
import ./survey

pub live tested = journeys_from(game.round.test_drops)

// After the storm, any cell's route can be followed for free.
var followed_cell: Cell? = none
pub live followed = @followed_cell.map(cell => journeys_from([cell]))?.first()

pub fn follow(cell: Cell) {
  if survey.chart?.drainage.terrain.is_land(cell) else false { @followed_cell = cell }
}

// This follows the round and not the buttons, since another tab can try again.
task stop_following {
  restart on survey.id, game.round.is_over

  @followed_cell = none
}

fn journeys_from(cells: [Cell]) -> List<Journey> {
  chart = survey.chart else return []
  cells
    .filter(cell => chart.drainage.terrain.is_land(cell))
    .map(cell => Journey(chart.drainage, cell))
}
