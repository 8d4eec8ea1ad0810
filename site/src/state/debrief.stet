// The debrief, which only exists while the score is showing.
import ../debrief/lesson { Lesson, Letter }
import ../land/atlas { sheet }
import ../rules/grid { Cell }
import ../rules/guess
import ../rules/patch { Patch }
import ./game
import ./survey
import ./viewport
import ./weather

pub live patches: List<Patch> = match survey.chart {
  some(chart) if weather.has_cleared =>
    patch.patches(chart.drainage, guess.sides(sheet, game.round.line))
  else => []
}

pub live entries = survey.chart.map(chart => lesson.entries(chart.drainage, @patches)) else []

var choice: Letter? = none

pub live chosen = lesson_for(@choice)

fn lesson_for(letter: Letter?) -> Lesson? {
  chart = try survey.chart
  Lesson(chart.drainage, try @entries.first_where(entry => entry.letter == letter))
}

// This follows the round and not the buttons, since another tab can try again.
task follow_the_round {
  restart on survey.id, weather.has_cleared, game.round.line

  clear_choice()
}

pub fn clear_choice() {
  if @choice is none { return }
  @choice = none
  viewport.show_all()
}

pub fn press_entry(letter: Letter) {
  if @choice == letter { return clear_choice() }
  choose(letter)
  shown = @chosen else return
  viewport.fit(shown.patch.cells + shown.places.named().map(place => place.1))
  Window.scroll_into_view("map")
}

// A finger points by tapping, so a tap on the map never clears the choice.
pub fn choose_at(cell: Cell) {
  if @entries.first_where(it => it.patch.cells.has(cell)) is some(entry) { choose(entry.letter) }
}

pub fn choose(letter: Letter) {
  @choice = letter
  Window.scroll_into_view("explanation")
}
