// The score, the rank, and the count that leads up to them.
import test_tabs { BrowserTab, becomes_true, css, wait }
import ../../rules/drainage { Drainage }
import ../../rules/terrain { Sea }
import ../helpers/player { draw, open_map, storm_score, tap_at }
import ../helpers/samples { first_map, rough_line, stepped_line }

with test_tabs

// Counts the land cells that are claimed for one sea and whose route ends in the given one. It uses
// none of the code that the page scores with.
fn count(
  drainage: Drainage,
  claimed: Sea,
  reached: Sea,
  top_width: Int = 90,
  bottom_width: Int = 60,
) -> Int {
  var total = 0
  for cell, sea in drainage.terrain.seas {
    width = if cell / 160 < 60 { top_width } else { bottom_width }
    if sea is not none or (cell % 160 < width) != (claimed == :west) { continue }
    mouth = drainage.route(cell).last() else 0
    if drainage.terrain.seas[mouth] == reached { total += 1 }
  }

  total
}

fn figures(tab: BrowserTab) -> List<Int> {
  tab.texts(css(".outcome dd")).filter_map(text => text.replace(",", "").to_int())
}

test "the score is the number of cells on the correct side" {
  set_time_limit(3m)
  tab = open_map()
  expect tab.is_disabled("Call the storm")
  draw(tab, stepped_line)

  drainage = first_map()
  right = count(drainage, :west, :west) + count(drainage, :east, :east)
  ruler = count(drainage, :west, :west, top_width: 80, bottom_width: 80)
    + count(drainage, :east, :east, top_width: 80, bottom_width: 80)
  expect storm_score(tab) == right.with_commas()
  land = drainage.terrain.land_count()
  share = (F64(right * 1000 / land) / 10.0).to_fixed(1)
  expect tab.has_text(css("#score"), "of {land.with_commas()} cells on the correct side ({share}%)")
  expect tab.texts(css(".outcome dt"))[..2] == ["Claimed west, ran east", "Claimed east, ran west"]
  expect figures(tab) == [count(drainage, :west, :east), count(drainage, :east, :west), ruler]
}

test "the rank compares the misplaced cells with a straight line's, and both are shown" {
  set_time_limit(3m)
  tab = open_map()
  draw(tab, rough_line)
  expect storm_score(tab) == "13,706" and tab.texts(css("#score h2")) == ["Ridge walker"]
  expect tab.texts(css("#mistakes")) == ["You misplaced 541, and a straight line 1,347."]
}

test "one tap in the middle earns no rank, however well it scores" {
  set_time_limit(3m)
  tab = open_map("/?country=highlands&map=6961")
  tap_at(tab, 80.0, 60.0)
  expect storm_score(tab) == "13,793" and tab.texts(css("#score h2")) == ["Lost in the clouds"]
  expect tab.texts(css("#mistakes")) == ["You misplaced 540, and a straight line 540."]
}

test "the storm's own count ends at the score, and then the score is shown" {
  set_time_limit(3m)
  tab = open_map()
  tab.set_frame_rate(4)
  draw(tab, stepped_line)
  tab.click("Call the storm")
  wait(3s)
  expect figures(tab).all(figure => figure > 0)
  expect becomes_true(30s, () => figures(tab)[2] == 0)
  counted = figures(tab)
  wait(2s)
  expect tab.texts(css(".score")) == [counted[0].with_commas()]
  expect counted[1] == figures(tab)[0] + figures(tab)[1]
}

test "a late or doubled press on Skip can't throw the score away" {
  set_time_limit(3m)
  tab = open_map()
  draw(tab, stepped_line)
  tab.click("Call the storm")
  skip = tab.bounding_box("Skip to the score")
  tab.click("Skip to the score")
  expect not skip.overlaps(tab.bounding_box("Try again"))
}
