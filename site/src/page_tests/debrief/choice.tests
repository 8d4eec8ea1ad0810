// Choosing a patch, and what clears the choice.
import test_tabs { BoundingBox, BrowserTab, css, wait }
import ../../land/atlas { MapId, sheet }
import ../../land/landscape { landscape }
import ../../rules/guess
import ../../rules/patch { patches }
import ../helpers/devices { touch_at }
import ../helpers/player {
  draw, open_debrief, open_map, point_to, skip_to_score, storm_score, tap_at,
}
import ../helpers/samples { column_80, down_column_80, first_map, looped_line }
import ../helpers/screen { entry, is_inside, spot_of, zoom_of }

with test_tabs

fn explained(tab: BrowserTab) -> List<Text> { tab.texts(css("#explanation :is(h3, p)")) }
fn chosen(tab: BrowserTab) -> List<Text> { tab.texts(css("#debrief [aria-pressed=true] .letter")) }

test "an entry is explained by its outlet and its pass" {
  set_time_limit(3m)
  tab = open_debrief("/", down_column_80)
  expect explained(tab) == [] and chosen(tab) == []
  tab.click(entry("A"))
  expect explained(tab) == [
    "Why A ran west",
    "Its outlet is at 793 m. The rain from 527 of its 686 cells leaves there, for the Western Sea.",
    "Its pass, the lowest way over the true divide, is at 2,506 m. Beyond it, rain runs east.",
  ]

  tab.click(entry("B"))
  expect chosen(tab) == ["B"]
  expect explained(tab) == [
    "Why B ran east",
    "Its outlet is at 941 m. The rain from 403 of its 516 cells leaves there, for the Eastern Sea.",
    "Its pass, the lowest way over the true divide, is at 2,542 m. Beyond it, rain runs west.",
  ]
}

test "a patch with a lake has a spill point, which may be outside it" {
  set_time_limit(3m)
  tab = open_debrief("/?country=lakeland&map=1", down_column_80)
  tab.click(entry("A"))
  expect explained(tab)[1..] == [
    "Its outlet is at 146 m. The rain from 797 of its 1,725 cells leaves there, for the Western Sea.",
    "Its pass, the lowest way over the true divide, is at 713 m. Beyond it, rain runs east.",
    "Its spill point, where its lake water overflows, is at 216 m.",
  ]

  tab.click(entry("B"))
  expect explained(tab)[1..] == [
    "Its outlet is at 462 m. The rain from 259 of its 628 cells leaves there, for the Eastern Sea.",
    "Its pass, the lowest way over the true divide, is at 587 m. Beyond it, rain runs west.",
    "Its spill point, where its lake water overflows, is at 462 m, outside the patch.",
  ]
}

test "a loop's patch doesn't reach the divide" {
  set_time_limit(3m)
  tab = open_debrief("/", looped_line)
  tab.click(entry("D"))
  expect explained(tab)[1..] == [
    "Its outlet is at 99 m. The rain from 74 of its 100 cells leaves there, for the Western Sea.",
    "It doesn't reach the divide, so it has no pass.",
  ]
}

fn is_in_view(tab: BrowserTab, column: Int, row: Int) -> Bool {
  (x, y) = spot_of(tab, column, row)
  is_inside(
    BoundingBox { x: x - 4.0, y: y - 4.0, width: 8.0, height: 8.0 },
    tab.bounding_box(css("#map")),
  )
}

test "the map zooms in on the whole of the chosen patch" {
  set_time_limit(3m)
  tab = open_debrief("/", down_column_80)
  found = patches(first_map(), guess.sides(sheet, column_80))
  for i, letter in ["A", "B", "C", "D"] {
    tab.click(entry(letter))
    expect 1.5 < zoom_of(tab) < 4.01
    (frame, relief) = (tab.bounding_box(css("#map")), tab.bounding_box(css("#relief")))
    size = relief.width / 160.0
    expect found[i].cells.all(cell => {
      (x, y) = (relief.x + F64(cell % 160) * size, relief.y + F64(cell / 160) * size)
      is_inside(BoundingBox { x, y, width: size, height: size }, frame)
    })
  }
}

test "a spill point that's outside the patch is in view too" {
  set_time_limit(3m)
  tab = open_debrief("/?country=lakeland&map=1", down_column_80)
  tab.click(entry("B"))
  expect zoom_of(tab) > 1.5 and is_in_view(tab, 100, 87)
}

test "the list works by keyboard, and pointing leaves the choice alone" {
  set_time_limit(3m)
  tab = open_debrief("/", down_column_80)
  for key in ["tab", "tab", "tab", "enter"] { tab.press(key) }
  expect chosen(tab) == ["A"]
  for (column, row) in [(90.0, 45.0), (40.0, 110.0)] {
    point_to(tab, column, row)
    expect chosen(tab) == ["A"] and tab.count(css(".followed")) == 1
  }

  for key in ["tab", "space"] { tab.press(key) }
  expect chosen(tab) == ["B"] and tab.is_focused(entry("B"))
}

test "a tap on a lettered patch chooses it, and the map stays put" {
  set_time_limit(3m)
  (width, height) = each((1280, 800), (375, 667))
  tab = open_map()
  tab.resize(width, height)
  draw(tab, down_column_80)
  expect storm_score(tab) == "12,900"
  before = tab.bounding_box(css("#relief"))
  tap_at(tab, 70.0, 100.0)
  expect chosen(tab) == ["B"] and explained(tab)[0] == "Why B ran east"
  window = BoundingBox { x: 0.0, y: 0.0, width: F64(width), height: F64(height) }
  expect is_inside(tab.bounding_box(css("#explanation")), window)

  // These are the same patch again, land that was rightly claimed, the sea, and a drag in A.
  for (column, row) in [(70.0, 100.0), (40.0, 60.0), (1.0, 60.0)] { tap_at(tab, column, row) }
  draw(tab, [(85.0, 35.0), (90.0, 50.0)])
  expect chosen(tab) == ["B"]
  touch_at(tab, 95.0, 45.0)
  tab.finger_up()
  expect chosen(tab) == ["A"] and tab.bounding_box(css("#relief")) == before
}

test "Enter on a lettered patch chooses it at any zoom, but not during the storm" {
  set_time_limit(3m)
  tab = open_map()
  tab.set_frame_rate(2)
  draw(tab, down_column_80)
  tab.click("Call the storm")
  tap_at(tab, 90.0, 45.0)
  tab.focus(css("#map"))
  for key in List.filled(9, "shift+down") + ["shift+right", "enter"] { tab.press(key) }
  tab.click("Skip to the score")
  expect chosen(tab) == []

  tab.focus(css("#map"))
  for key in List.filled(9, "shift+down") + ["shift+right", "+"] { tab.press(key) }
  before = tab.bounding_box(css("#relief"))
  expect chosen(tab) == []
  tab.press("enter")
  expect chosen(tab) == ["A"] and tab.bounding_box(css("#relief")) == before
}

test "a tap on a letter chooses its patch, and one on a patch with no letter does nothing" {
  set_time_limit(3m)
  tab = open_debrief("/?country=highlands&map=6961", down_column_80)
  drainage = landscape(MapId { country: :highlands, number: 6961 })
  sixth = patches(drainage, guess.sides(sheet, column_80))[5].cells[0]
  tap_at(tab, F64(sixth % 160) + 0.5, F64(sixth / 160) + 0.5)
  expect chosen(tab) == []

  // E is too small for its letter, which stands beside it.
  (frame, letter) = (tab.bounding_box(css("#map")), tab.bounding_boxes(css(".patch-letter"))[4])
  tab.point_at(css("#map"), letter.x + 9.0 - frame.x, letter.y + 9.0 - frame.y)
  tab.pointer_down()
  tab.pointer_up()
  expect chosen(tab) == ["E"]
}

test "Escape leaves the zoom alone if nothing is chosen, and the choice if it closes the help" {
  set_time_limit(3m)
  tab = open_debrief("/", down_column_80)
  tab.click("Zoom in")
  tab.press("escape")
  expect zoom_of(tab).is_near(2.0, 0.01)
  tab.click(entry("A"))
  tab.click("How to tell")
  tab.press("escape")
  expect chosen(tab) == ["A"] and tab.count(css("dialog")) == 0
}

type Ending =
  | escape
  | escape_on_map
  | same_entry
  | replay
  | reload
  | other_map
  | try_again
  | other_tab

fn traces(tab: BrowserTab) -> Int {
  tab.count(css("#debrief, #explanation *, .outline, .outlet-route, .callouts *"))
}

test "whatever clears the choice shows the whole map, and no debrief shows without the score" {
  set_time_limit(3m)
  (tab, other) = (open_debrief("/", down_column_80), open_map())
  tab.set_frame_rate(2)
  list = tab.texts(css("#debrief li"))
  for ending in Ending.all {
    tab.click(entry("A"))
    tab.click("Zoom in")
    expect chosen(tab) == ["A"] and traces(tab) > 1
    match ending {
      :escape => tab.press("escape")
      :escape_on_map => tab.press_in(css("#map"), "escape")
      :same_entry => tab.click(entry("A"))
      :replay => {
        tab.click("Replay")
        wait(1s)
        expect traces(tab) == 0
        tab.click("Skip to the score")
      }
      :reload => tab.reload()
      :other_map => {
        tab.click("Lakeland")
        wait(1s)
        expect traces(tab) == 0
        tab.back()
      }
      :try_again | :other_tab => {
        other.click(entry("B"))
        (if ending == :try_again { tab } else { other }).click("Try again")
        expect traces(tab) == 0 and traces(other) == 0
        expect zoom_of(tab).is_near(1.0, 0.01) and zoom_of(other).is_near(1.0, 0.01)
        skip_to_score(tab)
      }
    }

    wait(1s)
    expect chosen(tab) == [] and explained(tab) == [] and zoom_of(tab).is_near(1.0, 0.01)
    expect tab.texts(css("#debrief li")) == list
  }
}
