// Undo and Redo, and what makes the page forget their steps.
import test_tabs { wait }
import ../helpers/links { anns_link }
import ../helpers/player { draw, open_map, storm_score, tap_at, visit_map }
import ../helpers/samples {
  column_80, down_column_80, looped_line, past_the_bottom, rough_line, stepped_line,
}
import ../helpers/saved { open_with_line, save_unheard, saved_round }
import ../helpers/screen { tint_at }

with test_tabs

test "strokes and Clear can be undone and redone" {
  set_time_limit(3m)
  tab = open_map()
  draw(tab, past_the_bottom)
  draw(tab, [(80.0, 40.0), (110.0, 60.0), (80.0, 80.0)])
  tab.click("Clear")
  expect tint_at(tab, 100.0, 60.0) == "none"
  tab.click("Undo")
  expect tint_at(tab, 100.0, 60.0) == "west"
  tab.click("Undo")
  expect tint_at(tab, 100.0, 60.0) == "east"
  tab.click("Redo")
  expect tint_at(tab, 100.0, 60.0) == "west"
}

test "Undo's key does nothing once the storm has been" {
  set_time_limit(3m)
  tab = open_map()
  draw(tab, stepped_line)
  tab.click("Call the storm")
  tab.press("ctrl+z")
  expect tint_at(tab, 85.0, 30.0) == "west"
}

test "a cleared line can be brought back after playing another map in another tab" {
  set_time_limit(3m)
  (first, second) = (open_map(), open_map("/?country=lakeland&map=2"))
  draw(first, stepped_line)
  first.click("Clear")
  tap_at(second, 80.0, 50.0)
  expect first.is_enabled("Undo")
  first.click("Undo")
  expect tint_at(first, 85.0, 30.0) == "west"
}

type Move = draw | test_drop

test "Undo is lost just when another tab changes this map's line" {
  set_time_limit(3m)
  (first, same_map, other_map) = (open_map(), open_map(), open_map("/?map=2"))
  var losses = List<(Bool, Move)>()
  for is_same_map in [false, true] {
    second = if is_same_map { same_map } else { other_map }
    for move in Move.all {
      draw(first, stepped_line)
      first.click("Clear")
      second.click(if move == :draw { "Pencil" } else { "Test drop" })
      tap_at(second, 70.5, 50.5)
      if first.is_disabled("Undo") { losses.push((is_same_map, move)) }
    }
  }

  expect losses == [(true, :draw)]
}

test "after a reload, Undo goes back as far as the line that was saved" {
  set_time_limit(3m)
  tab = open_map()
  draw(tab, stepped_line)
  tab.reload()
  wait(1s)
  expect tab.is_disabled("Undo")
  draw(tab, down_column_80)
  tab.click("Undo")
  expect tab.is_disabled("Undo") and storm_score(tab) == "12,852"
}

type Action = stroke | undo | test_drop | link

test "Undo is lost too if another tab's line only comes in with this tab's next change" {
  set_time_limit(3m)
  tab = open_map("/?country=sierra&map=1")
  for change in Action.all {
    tab.click("Pencil")
    draw(tab, stepped_line)
    draw(tab, rough_line)
    save_unheard(tab, round => round.redraw(column_80))
    match change {
      :stroke => draw(tab, looped_line)
      :undo => tab.click("Undo")
      :test_drop => {
        tab.click("Test drop")
        tap_at(tab, 70.5, 50.5)
      }
      :link => {
        visit_map(tab, anns_link)
        tab.click("Undo")
        expect saved_round(tab).line == column_80
      }
    }

    expect tab.is_disabled("Undo") and tab.is_enabled("Redo") == (change == :link)
  }
}

test "a stroke that's too late for another tab's storm is no step of Undo" {
  set_time_limit(3m)
  tab = open_with_line(column_80)
  save_unheard(tab, round => round.call_storm())
  draw(tab, stepped_line)
  tab.click("Try again")
  expect tab.is_disabled("Undo") and storm_score(tab) == "12,900"
}
