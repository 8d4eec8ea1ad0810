// The colors that the storm paints.
import test_tabs { becomes_true, wait }
import ../../land/landscape { catchments }
import ../../rules/terrain { Sea }
import ../helpers/player { draw, open_map }
import ../helpers/samples { first_map, stepped_line }
import ../helpers/screen { color_of }

with test_tabs

test "rivers run in the color of the guess, whichever sea they reach" {
  set_time_limit(3m)
  drainage = first_map()
  areas = catchments(drainage)
  claimed: Sea = each(:west, :east)
  tab = open_map()

  // At a rate that divides the storm's, each frame would catch the drops between two cells.
  tab.set_frame_rate(5)

  // This line gives all the land to one sea.
  column = if claimed == :west { 159.8 } else { 0.2 }
  draw(tab, [(column, 0.5), (column, 100.0)])
  tab.click("Call the storm")
  wait(3s)
  for sea in Sea.all {
    land = drainage.order.filter(it => drainage.terrain.is_land(it) and drainage.sea_of(it) == sea)
    mouth = land.max_by(cell => areas[cell]) else 0
    expect becomes_true(5s, () => {
      color = color_of(tab, "#rain", F64(mouth % 160) + 0.5, F64(mouth / 160) + 0.5)
      color.a > 150
        and if claimed == :west { color.b > color.r + 100 } else { color.r > color.b + 100 }
    })
  }
}

test "a misplaced cell lights up in the color that it was claimed for" {
  set_time_limit(3m)
  tab = open_map()
  tab.set_frame_rate(4)
  draw(tab, stepped_line)
  tab.click("Call the storm")
  wait(7s)

  // This valley is east of the divide, and the line gave it to the west.
  expect first_map().sea_of(14 * 160 + 84) == :east
  mistaken = color_of(tab, "#rain", 84.5, 14.5)
  expect mistaken.a > 200 and mistaken.b > mistaken.r + 100
  expect color_of(tab, "#rain", 60.5, 14.5).a < 50
}
