// That the map's names and figures can be read, at any zoom and in the storm.
import colors
import test_tabs { BrowserTab, css }
import ../helpers/player { draw, open_map, point_to, storm_score, tap_at }
import ../helpers/samples { down_column_80, first_map }
import ../helpers/screen { zoom_of }

with test_tabs

test "the highest summit is marked with its height" {
  set_time_limit(3m)
  tab = open_map()
  top = first_map().terrain.heights[5 * 160..115 * 160].max() else 0
  expect tab.texts(css(".summit"))[0] == ((top + 500) / 1000).with_commas()
  expect tab.texts(css("text.sea")) == ["Western Sea", "Eastern Sea"]
}

fn name_brightness(tab: BrowserTab, selector: Str) -> Int {
  color = colors.parse(tab.attribute(css(selector), "fill") else "") else panic("it has a color")
  (Int(color.red()) + Int(color.green()) + Int(color.blue())) / 3
}

test "the seas' names are light and lie over the storm, and are dark again after it" {
  set_time_limit(3m)
  tab = open_map()
  tab.set_frame_rate(2)
  draw(tab, down_column_80)
  tab.click("Call the storm")
  for sea in ["west", "east"] {
    expect name_brightness(tab, ".night ~ #rain ~ svg .{sea}") > 190
  }

  tab.click("Skip to the score")
  for sea in ["west", "east"] { expect name_brightness(tab, "text.{sea}") < 90 }
}

// The heights of the summits' labels, the pin and the followed drop, and their routes' widths.
fn mark_sizes(tab: BrowserTab) -> List<F64> {
  pixels_per_unit = tab.bounding_box(css("#relief")).width / 2560.0
  heights =
    tab.bounding_boxes(css(".summit text, .pin path, .followed circle")).map(it => it.height)
  heights + [".test-drop .bank", ".test-drop .stream", ".followed .stream"].map(route => {
    (tab.attribute(css(route), "stroke-width")?.to_float() else 0.0) * pixels_per_unit
  })
}

test "summits' labels, pins and routes keep their size at any zoom, and the labels can be read" {
  set_time_limit(3m)
  tab = open_map()
  draw(tab, down_column_80)
  tab.click("Test drop")
  tap_at(tab, 80.5, 60.5)
  expect storm_score(tab) == "12,900"
  point_to(tab, 75.5, 55.5)
  for (width, height) in [(1280, 800), (900, 500), (600, 900), (375, 667), (320, 568)] {
    tab.resize(width, height)
    whole = mark_sizes(tab)
    expect whole.size == 13 and whole.all(size => size > 1.0) and whole[..8].all(it => it > 11.9)
    for zoom in [2.0, 4.0] {
      tab.click("Zoom in")
      expect zoom_of(tab).is_near(zoom, 0.01)
      for i, size in mark_sizes(tab) { expect size.is_near(whole[i], 0.1) }
    }

    tab.click("Show all")
  }
}

// How high the first contour figure's type is on screen. Its box can't say, since it's turned.
fn contour_pixels(tab: BrowserTab) -> F64 {
  figure = css("text.contour:first-child")
  (_, ending) = (tab.attribute(figure, "transform") else "").cut_text("scale(")
  scale = ending?.strip_suffix(")")?.to_float() else panic("it has a scale")
  font = tab.attribute(figure, "font-size")?.to_float() else panic("it has a size")
  font * scale * tab.bounding_box(css("#relief")).width / 2560.0
}

test "a contour figure stops growing short of a summit's label, which has 11 pixels or more" {
  set_time_limit(3m)
  tab = open_map("/?country=highlands&map=6961")
  for (width, sizes) in [(1280, [9.4, 9.4, 9.4]), (375, [3.7, 7.4, 9.3])] {
    tab.resize(width, 800)
    whole = tab.bounding_boxes(css("text.contour"))
    for step, size in sizes {
      if step > 0 { tab.click("Zoom in") }
      expect contour_pixels(tab).is_near(size, 0.2)
      for i, box in tab.bounding_boxes(css("text.contour")) {
        expect (box.height * sizes[0] / size).is_near(whole[i].height, 1.0)
      }
    }

    tab.click("Show all")
  }
}
