// The round on the map that's open. Each change is saved at once, and other tabs share it.
import ../rules/grid { Cell }
import ../rules/point { Point }
import ../rules/round { Round }
import ../rules/terrain { Terrain }
import ./saves { saved_journal }
import ./survey

live saved = saved_journal()

pub live round: Round = @saved.value.round_on(survey.id)

// Returns the line that the round had. A change starts from the newest save, so that can be another
// tab's line which this one hasn't shown yet.
pub fn redraw(line: [Point]) -> List<Point> {
  var replaced = List<Point>()
  change_round(it => {
    replaced = it.line
    it.redraw(line)
  })

  replaced
}

pub fn spend_drop(terrain: Terrain, cell: Cell) { change_round(it => it.spend_drop(terrain, cell)) }
pub fn end_round() { change_round(it => it.call_storm()) }
pub fn try_again() { change_round(it => it.try_again()) }
pub fn restart_with_same_drops() { change_round(it => it.restart_with_same_drops()) }

fn change_round(make_change: fn(edit Round)) { @saved.change(survey.id, make_change) }
