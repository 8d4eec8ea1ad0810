import test_tabs { BrowserTab, becomes_true, css, wait }
import ./land/journey { Journey }
import ./land/landscape { catchments }
import ./page_tests/helpers/player {
  color_of, draw, is_marked_wrong, open_map, point_to, storm_score, tap_at, tint_at,
}
import ./page_tests/helpers/samples { down_column_80, first_map, rough_line, stepped_line }
import ./rules/drainage { Drainage }
import ./rules/terrain { Sea }

with test_tabs

// Counts the land cells that are claimed for one sea and whose route ends in the given one. It uses
// none of the code that the page scores with.
fn count(
  drainage: Drainage,
  claimed: Sea,
  reached: Sea,
  top_width: Int = 90,
  bottom_width: Int = 60,
) -> Int {
  var total = 0
  for cell, sea in drainage.terrain.seas {
    width = if cell / 160 < 60 { top_width } else { bottom_width }
    if sea is not none or (cell % 160 < width) != (claimed == :west) { continue }
    mouth = drainage.route(cell).last() else 0
    if drainage.terrain.seas[mouth] == reached { total += 1 }
  }

  total
}

fn figures(tab: BrowserTab) -> List<Int> {
  tab.texts(css(".outcome dd")).filter_map(text => text.replace(",", "").to_int())
}

test "the score is the number of cells on the correct side" {
  set_time_limit(3m)
  tab = open_map()
  expect tab.is_disabled("Call the storm")
  draw(tab, stepped_line)

  drainage = first_map()
  right = count(drainage, :west, :west) + count(drainage, :east, :east)
  ruler = count(drainage, :west, :west, top_width: 80, bottom_width: 80)
    + count(drainage, :east, :east, top_width: 80, bottom_width: 80)
  expect storm_score(tab) == right.with_commas()
  land = drainage.terrain.land_count()
  share = (F64(right * 1000 / land) / 10.0).to_fixed(1)
  expect tab.has_text(css("#score"), "of {land.with_commas()} cells on the correct side ({share}%)")
  expect tab.texts(css(".outcome dt"))[..2] == ["Claimed west, ran east", "Claimed east, ran west"]
  expect figures(tab) == [count(drainage, :west, :east), count(drainage, :east, :west), ruler]
}

test "the rank compares the misplaced cells with a straight line's, and both are shown" {
  set_time_limit(3m)
  tab = open_map()
  draw(tab, rough_line)
  expect storm_score(tab) == "13,706" and tab.texts(css("#score h2")) == ["Ridge walker"]
  expect tab.texts(css("#mistakes")) == ["You misplaced 541, and a straight line 1,347."]
}

test "one tap in the middle earns no rank, however well it scores" {
  set_time_limit(3m)
  tab = open_map("/?country=highlands&map=6961")
  tap_at(tab, 80.0, 60.0)
  expect storm_score(tab) == "13,793" and tab.texts(css("#score h2")) == ["Lost in the clouds"]
  expect tab.texts(css("#mistakes")) == ["You misplaced 540, and a straight line 540."]
}

test "the storm's own count ends at the score, and then the score is shown" {
  set_time_limit(3m)
  tab = open_map()
  tab.set_frame_rate(4)
  draw(tab, stepped_line)
  tab.click("Call the storm")
  wait(3s)
  expect figures(tab).all(figure => figure > 0)
  expect becomes_true(30s, () => figures(tab)[2] == 0)
  counted = figures(tab)
  wait(2s)
  expect tab.texts(css(".score")) == [counted[0].with_commas()]
  expect counted[1] == figures(tab)[0] + figures(tab)[1]
}

test "rivers run in the color of the guess, whichever sea they reach" {
  set_time_limit(3m)
  drainage = first_map()
  areas = catchments(drainage)
  claimed: Sea = each(:west, :east)
  tab = open_map()

  // At a rate that divides the storm's, each frame would catch the drops between two cells.
  tab.set_frame_rate(5)

  // This line gives all the land to one sea.
  column = if claimed == :west { 159.8 } else { 0.2 }
  draw(tab, [(column, 0.5), (column, 100.0)])
  tab.click("Call the storm")
  wait(3s)
  for sea in Sea.all {
    land = drainage.order.filter(it => drainage.terrain.is_land(it) and drainage.sea_of(it) == sea)
    mouth = land.max_by(cell => areas[cell]) else 0
    expect becomes_true(5s, () => {
      color = color_of(tab, "#rain", F64(mouth % 160) + 0.5, F64(mouth / 160) + 0.5)
      color.a > 150
        and if claimed == :west { color.b > color.r + 100 } else { color.r > color.b + 100 }
    })
  }
}

test "a misplaced cell lights up in the color that it was claimed for" {
  set_time_limit(3m)
  tab = open_map()
  tab.set_frame_rate(4)
  draw(tab, stepped_line)
  tab.click("Call the storm")
  wait(7s)

  // This valley is east of the divide, and the line gave it to the west.
  expect first_map().sea_of(14 * 160 + 84) == :east
  mistaken = color_of(tab, "#rain", 84.5, 14.5)
  expect mistaken.a > 200 and mistaken.b > mistaken.r + 100
  expect color_of(tab, "#rain", 60.5, 14.5).a < 50
}

test "the line can't be changed after the storm, until the player tries again" {
  set_time_limit(3m)
  tab = open_map()
  draw(tab, stepped_line)
  tab.click("Call the storm")
  draw(tab, [(120.0, 0.5), (120.0, 119.5)])
  tab.click("Skip to the score")
  score = tab.texts(css(".score"))
  draw(tab, [(40.0, 0.5), (40.0, 119.5)])
  expect tab.is_disabled("Undo") and tab.is_disabled("Clear") and tab.is_disabled("Test drop")
  tab.click("Replay")
  tab.click("Skip to the score")
  expect tab.texts(css(".score")) == score

  tab.click("Try again")
  expect tint_at(tab, 85.0, 30.0) == "west" and tab.is_disabled("Undo") and tab.is_visible("5 left")
  draw(tab, [(40.0, 0.5), (40.0, 119.5)])
  expect tint_at(tab, 85.0, 30.0) == "east"
}

test "trying again keeps the line, hides the answer and gives five fresh drops" {
  set_time_limit(3m)
  tab = open_map()
  draw(tab, down_column_80)
  tab.click("Test drop")
  for row in [50.5, 80.5] { tap_at(tab, 60.5, row) }
  expect storm_score(tab) == "12,900" and tab.count(css(".pin")) == 2
  expect is_marked_wrong(color_of(tab, "#marks", 77.5, 12.5))
  tab.click("Try again")
  for is_reloaded in [false, true] {
    if is_reloaded { tab.reload() }
    wait(1s)
    expect tint_at(tab, 77.5, 12.5) == "west" and tint_at(tab, 82.0, 12.5) == "east"
    expect not is_marked_wrong(color_of(tab, "#marks", 77.5, 12.5))
    expect tab.count(css(".pin")) == 0 and tab.count(css(".score")) == 0
    expect tab.is_visible("5 left")
  }

  tab.click("Clear")
  expect tint_at(tab, 77.5, 12.5) == "none"
  tab.click("Undo")
  expect storm_score(tab) == "12,900"
}

test "after the storm, the map marks the misplaced cells and the true divide" {
  set_time_limit(3m)
  tab = open_map()
  draw(tab, stepped_line)
  tab.click("Call the storm")
  expect not is_marked_wrong(color_of(tab, "#marks", 80.5, 12.5))
  tab.click("Skip to the score")
  expect is_marked_wrong(color_of(tab, "#marks", 80.5, 12.5))
  expect not is_marked_wrong(color_of(tab, "#marks", 60.5, 14.5))

  drainage = first_map()
  for row in [15, 45, 105] {
    first_eastern = drainage.flows[row * 160..].find_where(flow => flow.sea == :east) else 0
    gold = color_of(tab, "#lines", F64(first_eastern), F64(row) + 0.5)
    expect gold.r > 200 and gold.g > 160 and gold.b < 90
  }
}

test "any cell's rain can be followed after the storm, and none before it" {
  set_time_limit(3m)
  tab = open_map()
  draw(tab, stepped_line)
  point_to(tab, 110.5, 80.5)
  tab.click("Call the storm")
  point_to(tab, 110.5, 81.5)
  expect tab.count(css(".followed")) == 0
  tab.click("Skip to the score")
  point_to(tab, 110.5, 80.5)
  expect tab.count(css(".followed.east")) == 1
  expect tab.texts(css("#followed")) == [Journey(first_map(), 80 * 160 + 110).story()]
  tab.click("Try again")
  point_to(tab, 110.5, 81.5)
  expect tab.count(css(".followed")) == 0
}

test "a late or doubled press on Skip can't throw the score away" {
  set_time_limit(3m)
  tab = open_map()
  draw(tab, stepped_line)
  tab.click("Call the storm")
  skip = tab.bounding_box("Skip to the score")
  tab.click("Skip to the score")
  expect not skip.overlaps(tab.bounding_box("Try again"))
}
