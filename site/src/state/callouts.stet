// Where the patches' letters and the chosen patch's labels are in the frame, in screen pixels.
import ../debrief/lesson { Entry, Letter }
import ../labels/obstacles { summit_label_at, zoom_buttons_in }
import ../labels/placing { Area, centered, placed }
import ../land/atlas { sheet }
import ../land/readings { altitude }
import ../rules/grid { Cell }
import ../rules/point { center_of }
import ./debrief
import ./survey
import ./viewport { pixel_of }

const letter_size = 20
const label_height = 18
const character_width = 6
const dot_size = 10

// A letter could bury a patch whose box has fewer pixels than this, so it goes beside it.
const small_patch = 2500

// `x` and `y` are the spot that it names. A place has no `letter`.
pub data Callout { key text: Text, letter: Letter?, x: Int, y: Int, area: Area }

pub live callouts = if debrief.entries.is_empty() { [] } else { arranged() }

pub fn letter_at(x: F64, y: F64) -> Letter? {
  @callouts.first_where(it => it.area.holds(x.to_int_clamped(), y.to_int_clamped()))?.letter
}

// The places choose first, and each callout keeps clear of those before it.
fn arranged() -> List<Callout> {
  width = viewport.frame_width.to_int_clamped()
  frame = Area { x: 0, y: 0, width, height: width * sheet.rows / sheet.columns }
  places = place_labels()
  better_seen = summit_labels() + outlet_route() + debrief.entries.filter_map(box_if_small)

  var taken = places.map(place => centered(place.x, place.y, dot_size, dot_size))
  taken.push(zoom_buttons_in(frame))
  var shown = (places + debrief.entries.map(letter_on)).filter(it => frame.holds(it.x, it.y))
  for edit callout in shown {
    callout.area = placed(callout.area, frame, taken, better_seen)
    taken.push(callout.area)
  }

  shown
}

fn place_labels() -> List<Callout> {
  chart = survey.chart else return []
  chosen = debrief.chosen else return []
  chosen.places.named().map(((name, cell)) => {
    text = "{name} {altitude(chart.drainage, cell)}"
    callout_on(cell, text, none, character_width * (text.size + 2), label_height)
  })
}

fn letter_on(entry: Entry) -> Callout {
  callout_on(entry.heart, entry.letter.text, entry.letter, letter_size, letter_size)
}

fn callout_on(cell: Cell, text: Str, letter: Letter?, width: Int, height: Int) -> Callout {
  (x, y) = pixel_of(center_of(sheet, cell))
  Callout { text, letter, x, y, area: centered(x, y, width, height) }
}

fn summit_labels() -> List<Area> {
  survey.peaks.map(peak => {
    (x, y) = pixel_of(center_of(sheet, peak))
    summit_label_at(x, y)
  })
}

fn outlet_route() -> List<Area> {
  chosen = debrief.chosen else return []
  chosen.outlet_journey.waypoints.map(waypoint => {
    (x, y) = pixel_of(center_of(sheet, waypoint.cell))
    centered(x, y, dot_size, dot_size)
  })
}

fn box_if_small(entry: Entry) -> Area? {
  ((left, top), (right, bottom)) = (pixel_of(entry.bounds.0), pixel_of(entry.bounds.1))
  box = Area { x: left, y: top, width: right - left, height: bottom - top }
  if box.width * box.height < small_patch { box } else { none }
}
