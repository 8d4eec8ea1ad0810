// How single drops look in the storm. These tests play a line that gets just one cell wrong.
import test_tabs { BrowserTab, TestColor, becomes_true, css, wait }
import ../../land/divide { along_the_divide }
import ../../land/landscape { catchments }
import ../../rules/drainage { Drainage }
import ../../rules/grid { Cell }
import ../../rules/point { Point }
import ../../rules/terrain { Sea }
import ../helpers/samples { first_map }
import ../helpers/saved { open_with_line }
import ../helpers/screen { color_of }

with test_tabs

// This comes down from the north, goes round the one cell and back, and then follows the divide.
fn line_with_one_mistake(drainage: Drainage, mistake: Cell) -> List<Point> {
  (x, y) = (mistake % 160 * 16, mistake / 160 * 16)
  divide = along_the_divide(drainage)
  corners = [(x, y), (x + 16, y), (x + 16, y + 16), (x, y + 16), (x, y), (x, 0), (divide[0].x, 0)]
  corners.map(((across, down)) => Point { x: across, y: down }) + divide
}

// Each frame is six ticks on, and catches the drops halfway between two cells.
fn call_choppy_storm(tab: BrowserTab) {
  tab.set_frame_rate(4)
  tab.click("Call the storm")
}

// What a pixel of the rain shows. The faint remains of the frame before count as nothing.
type Paint = nothing | white | drop(Sea)

fn paint_of(color: TestColor) -> Paint {
  if color.a < 100 { return :nothing }
  if min(color.r, color.b) > 200 { return :white }
  :drop(if color.b > color.r { :west } else { :east })
}

// The place, in cells, that's halfway from a cell to the one that it runs to.
fn outlet(drainage: Drainage, cell: Cell) -> (F64, F64) {
  next = drainage.flows[cell].next
  (F64(cell % 160 + next % 160 + 1) / 2.0, F64(cell / 160 + next / 160 + 1) / 2.0)
}

// Looks at 121 evenly spread spots in a square two cells wide. A whole cell would cover 25 of them.
fn paint_round(tab: BrowserTab, place: (F64, F64)) -> List<Paint> {
  List.filled_by(121, i => {
    (across, down) = (F64(i % 11 - 5) / 5.0, F64(i / 11 - 5) / 5.0)
    paint_of(color_of(tab, "#rain", place.0 + across, place.1 + down))
  })
}

test "a lone wrong drop runs down its route as large as a cell, with a white heart" {
  set_time_limit(3m)
  drainage = first_map()
  (mistake, claimed) = each((14 * 160 + 84, Sea.west), (14 * 160 + 60, Sea.east))
  expect drainage.sea_of(mistake) != claimed
  tab = open_with_line(line_with_one_mistake(drainage, mistake))
  call_choppy_storm(tab)

  // These are far enough downstream to be clear of the line, and some frame catches it at one.
  places = drainage.route(mistake)[10..16].map(cell => outlet(drainage, cell))
  var found: (F64, F64)? = none
  expect becomes_true(5s, () => {
    found = places.first_where(((column, row)) => {
      paint = paint_of(color_of(tab, "#rain", column, row))
      paint == :drop(claimed) or paint == :white
    })

    found is not none
  })

  spots = paint_round(tab, found else panic("it was found"))
  expect spots.count(paint => paint == :drop(claimed)) >= 18
  expect spots.has(:white)

  tab.click("Skip to the score")
  expect tab.texts(css(".score")) == [(drainage.terrain.land_count() - 1).with_commas()]
  expect tab.has_text(css("#score"), "(99.9%)")
}

test "right drops are small and plain" {
  set_time_limit(3m)
  drainage = first_map()
  areas = catchments(drainage)
  sea: Sea = each(:west, :east)

  // Few drops come down a brook, and the outermost is far from the line.
  brooks = List<Cell>.filled_by(160, column => 5 * 160 + column).filter(cell => {
    drainage.terrain.is_land(cell) and drainage.sea_of(cell) == sea and areas[cell] is 6..=10
  })

  outermost = if sea == :west { brooks.first() } else { brooks.last() }
  place = outlet(drainage, outermost else panic("each sea has a brook"))
  tab = open_with_line(line_with_one_mistake(drainage, 14 * 160 + 84))
  call_choppy_storm(tab)
  wait(500ms)
  var most_covered = 0
  for _ in 0..4 {
    wait(250ms)
    spots = paint_round(tab, place)
    expect spots.all(paint => paint == :nothing or paint == :drop(sea))
    most_covered = max(most_covered, spots.count(paint => paint == :drop(sea)))
  }

  expect 1 <= most_covered <= 12
}
