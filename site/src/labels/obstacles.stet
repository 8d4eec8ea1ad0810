// The room that's taken by things which the debrief's labels keep clear of, in screen pixels. The
// browser lays them out, so their sizes are copied here, and a page test checks the copies.
import ./placing { Area }

// views/map.css stands Stet's three zoom buttons in a column. These include the gap round them.
const zoom_buttons_width = 44
const zoom_buttons_height = 120

// views/lettering.stet draws a triangle on the summit, and a height such as "3,020" to its right.
const summit_label_width = 42
const summit_label_height = 12
const half_triangle = 5

pub fn zoom_buttons_in(frame: Area) -> Area {
  Area {
    x: frame.width - zoom_buttons_width,
    y: frame.height - zoom_buttons_height,
    width: zoom_buttons_width,
    height: zoom_buttons_height,
  }
}

pub fn summit_label_at(x: Int, y: Int) -> Area {
  Area {
    x: x - half_triangle,
    y: y - summit_label_height / 2,
    width: summit_label_width,
    height: summit_label_height,
  }
}
