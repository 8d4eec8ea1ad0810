// The tint, the score and the marked mistakes all have to agree about a line that winds.
import test_tabs { BrowserTab }
import ../../land/atlas { sheet }
import ../../land/landscape { catchments }
import ../../rules/drainage { Drainage }
import ../../rules/grid { Cell }
import ../../rules/terrain { Sea }
import ../helpers/player { draw, open_debrief, open_map, storm_score }
import ../helpers/samples { first_map }
import ../helpers/screen { color_of, is_marked_wrong, tint_at }

with test_tabs

// This makes a loop in the north-east by crossing itself, and then hooks back north in the west.
const winding_line = [
  (60.0, 0.5), (60.0, 40.0), (110.0, 40.0), (110.0, 20.0), (90.0, 20.0),
  (90.0, 70.0), (50.0, 70.0), (50.0, 55.0), (40.0, 55.0), (40.0, 119.5),
]

// The side that the line gives a cell to, worked out by hand.
fn claimed(cell: Cell) -> Sea {
  column = cell % 160
  is_west = match cell / 160 {
    0..=19 => column < 60
    20..=39 => column < 60 or 90 <= column < 110
    40..=54 => column < 90
    55..=69 => column < 40 or 50 <= column < 90
    else => column < 40
  }

  if is_west { :west } else { :east }
}

// The dry land in a row and a column through the loop, and in a row and a column through the hook.
fn sampled_cells(drainage: Drainage) -> List<Cell> {
  drainage.order.sorted().filter(cell => {
    drainage.terrain.is_land(cell)
      and drainage.depth(cell) == 0
      and (cell / 160 is 30 | 62 or cell % 160 is 45 | 100)
  })
}

fn middle(cell: Cell) -> (F64, F64) { (F64(cell % 160) + 0.5, F64(cell / 160) + 0.5) }

fn tint_of(tab: BrowserTab, cell: Cell) -> Text {
  (column, row) = middle(cell)
  tint_at(tab, column, row)
}

test "the tint shows the side that's scored, where the line doubles back or crosses itself" {
  set_time_limit(3m)
  drainage = first_map()
  tab = open_map()
  draw(tab, winding_line)
  cells = sampled_cells(drainage)
  expect cells.size > 400
  expect cells.filter(cell => tint_of(tab, cell) != claimed(cell).name) == []

  right = drainage.order.count(cell => {
    drainage.terrain.is_land(cell) and claimed(cell) == drainage.sea_of(cell)
  })

  expect storm_score(tab) == right.with_commas()
}

test "the answer marks just the cells that lost a point, and tints the rest for their own sea" {
  set_time_limit(3m)
  drainage = first_map()
  areas = catchments(drainage)
  tab = open_debrief("/", winding_line)

  // The rivers, the divide and the line are drawn over the cells beside them.
  uncovered = sampled_cells(drainage).filter(cell => {
    sheet.neighbors(cell).all(other => {
      areas[other] < 14
        and drainage.sea_of(other) == drainage.sea_of(cell)
        and claimed(other) == claimed(cell)
    })
  })

  for sea in Sea.all {
    expect uncovered.any(cell => claimed(cell) == sea and drainage.sea_of(cell) != sea)
    expect uncovered.any(cell => claimed(cell) == sea and drainage.sea_of(cell) == sea)
  }

  for cell in uncovered {
    (column, row) = middle(cell)
    is_wrong = claimed(cell) != drainage.sea_of(cell)
    expect is_marked_wrong(color_of(tab, "#marks", column, row)) == is_wrong
    expect is_wrong or tint_of(tab, cell) == drainage.sea_of(cell).name
  }
}
