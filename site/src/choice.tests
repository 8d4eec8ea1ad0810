// Choosing a patch, and what clears the choice.
import test_tabs { BrowserTab, css, wait }
import ./app
import ./player { down_column_80, entry, looped_line, open_debrief, open_map, point_to, zoom_of }

with test_tabs

fn explained(tab: BrowserTab) -> List<Text> { tab.texts(css("#explanation :is(h3, p)")) }
fn chosen(tab: BrowserTab) -> List<Text> { tab.texts(css("#debrief [aria-pressed=true] .letter")) }

test "an entry is explained by its outlet and its pass" {
  set_time_limit(3m)
  tab = open_debrief("/", down_column_80)
  expect explained(tab) == [] and chosen(tab) == []
  tab.click(entry("A"))
  expect explained(tab) == [
    "Why A ran west",
    "Its outlet is at 793 m. The rain from 527 of its 686 cells leaves there, for the Western Sea.",
    "Its pass, the lowest way over the true divide, is at 2,506 m. Only beyond it does rain run east.",
  ]

  tab.click(entry("B"))
  expect chosen(tab) == ["B"]
  expect explained(tab) == [
    "Why B ran east",
    "Its outlet is at 941 m. The rain from 403 of its 516 cells leaves there, for the Eastern Sea.",
    "Its pass, the lowest way over the true divide, is at 2,542 m. Only beyond it does rain run west.",
  ]
}

test "a patch with a lake has a spill point, which may be outside it" {
  set_time_limit(3m)
  tab = open_debrief("/?country=lakeland&map=1", down_column_80)
  tab.click(entry("A"))
  expect explained(tab)[1..] == [
    "Its outlet is at 146 m. The rain from 797 of its 1,725 cells leaves there, for the Western Sea.",
    "Its pass, the lowest way over the true divide, is at 713 m. Only beyond it does rain run east.",
    "Its spill point, where its lake water overflows, is at 216 m.",
  ]

  tab.click(entry("B"))
  expect explained(tab)[1..] == [
    "Its outlet is at 462 m. The rain from 259 of its 628 cells leaves there, for the Eastern Sea.",
    "Its pass, the lowest way over the true divide, is at 587 m. Only beyond it does rain run west.",
    "Its spill point, where its lake water overflows, is at 462 m, outside the patch.",
  ]
}

test "a loop's patch doesn't reach the divide" {
  set_time_limit(3m)
  tab = open_debrief("/", looped_line)
  tab.click(entry("D"))
  expect explained(tab)[1..] == [
    "Its outlet is at 99 m. The rain from 74 of its 100 cells leaves there, for the Western Sea.",
    "It doesn't reach the divide, so it has no pass.",
  ]
}

test "the list works by keyboard, and pointing leaves the choice alone" {
  set_time_limit(3m)
  tab = open_debrief("/", down_column_80)
  for key in ["tab", "tab", "tab", "enter"] { tab.press(key) }
  expect chosen(tab) == ["A"]
  for (column, row) in [(90.0, 45.0), (40.0, 110.0)] {
    point_to(tab, column, row)
    expect chosen(tab) == ["A"] and tab.count(css(".followed")) == 1
  }

  for key in ["tab", "space"] { tab.press(key) }
  expect chosen(tab) == ["B"] and tab.is_focused(entry("B"))
}

test "Escape leaves the zoom alone if nothing is chosen, and the choice if it closes the help" {
  set_time_limit(3m)
  tab = open_debrief("/", down_column_80)
  tab.click("Zoom in")
  tab.press("escape")
  expect zoom_of(tab).is_near(2.0, 0.01)
  tab.click(entry("A"))
  tab.click("How to tell")
  tab.press("escape")
  expect chosen(tab) == ["A"] and tab.count(css("dialog")) == 0
}

type Ending =
  | escape
  | escape_on_map
  | same_entry
  | replay
  | reload
  | other_map
  | try_again
  | other_tab

fn traces(tab: BrowserTab) -> Int { tab.count(css("#debrief, #explanation *")) }

test "whatever clears the choice shows the whole map, and no debrief shows without the score" {
  set_time_limit(3m)
  (tab, other) = (open_debrief("/", down_column_80), open_map())
  tab.set_frame_rate(2)
  list = tab.texts(css("#debrief li"))
  for ending in Ending.all {
    tab.click(entry("A"))
    tab.click("Zoom in")
    expect chosen(tab) == ["A"] and traces(tab) > 1
    match ending {
      :escape => tab.press("escape")
      :escape_on_map => tab.press_in(css("#map"), "escape")
      :same_entry => tab.click(entry("A"))
      :replay => {
        tab.click("Replay")
        wait(1s)
        expect traces(tab) == 0
        tab.click("Skip to the score")
      }
      :reload => tab.reload()
      :other_map => {
        tab.click("Lakeland")
        wait(1s)
        expect traces(tab) == 0
        tab.back()
      }
      :try_again | :other_tab => {
        other.click(entry("B"))
        (if ending == :try_again { tab } else { other }).click("Try again")
        expect traces(tab) == 0 and traces(other) == 0
        expect zoom_of(tab).is_near(1.0, 0.01) and zoom_of(other).is_near(1.0, 0.01)
        tab.click("Call the storm")
        tab.click("Skip to the score")
      }
    }

    wait(1s)
    expect chosen(tab) == [] and explained(tab) == [] and zoom_of(tab).is_near(1.0, 0.01)
    expect tab.texts(css("#debrief li")) == list
  }
}
