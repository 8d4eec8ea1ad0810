// Which tool is in hand, and what a test drop does to that.
import ../rules/grid { Cell }
import ../rules/round { Refusal }
import ./game
import ./pencil
import ./survey
import ./tap { Tap }

pub type Tool = pencil | dropper

pub var in_hand = Tool.pencil

// Why the latest test drop wasn't spent, if it wasn't.
pub var refusal: Refusal? = none

// The tap that handed back the pencil.
var fifth_drop: Tap? = none

pub fn pick_up(tool: Tool) {
  pencil.drop_stroke()
  @refusal = none
  @in_hand = tool
}

// This abandons any stroke too. It follows the round and not the buttons, since another tab can end
// it or try again.
task start_with_the_pencil {
  restart on survey.id, game.round.is_over

  pick_up(:pencil)
}

pub fn test_drop(cell: Cell, tap: Tap) {
  chart = survey.chart else return
  @refusal = game.round.refusal(chart.drainage.terrain, cell)
  game.spend_drop(chart.drainage.terrain, cell)
  if game.round.drops_left() == 0 {
    @in_hand = :pencil
    @fifth_drop = tap
  }
}

// A double tap on the fifth drop ends with the pencil in hand, but isn't meant to draw.
pub fn repeats_fifth_drop(tap: Tap) -> Bool { @fifth_drop is some(first) and tap.repeats(first) }
